// The commands that only read a store and print from it, apart from `find`.
import io
import ./audit
import ./grammar { Grammar, top }
import ./names
import ./notation
import ./proofs/contents { Contents, empty_store }
import ./proofs/meaning { ends_in }
import ./routines
import ./store { Range, Store }
import ./stretch { Stretch }
import ./tally { Tally }
import ./walk { Walk }

pub fn print_events(store: Store, range: Range, found: ProofOnly<Contents> = empty_store()) {
  proved require found.keeps_the_rules()

  // The one walk covers just what was asked for.
  claim Walk.new.calls.size <= 1
  claim before Walk.new(_, rule, stretch) {
    rule == top and stretch.from == range.from and stretch.count == (range.count else stretch.count)
  }

  claim if succeeds { print_stretch returned _ }
  claim before print_stretch(grammar, stretch, _) {
    if grammar.is_faithful() {
      grammar.is_whole()
        and identical(grammar.catalog, found.catalog)
        and stretch.of(grammar.contents().events()) == range.of(found.events())
    }
  }

  var grammar = store.open_to_read(found)
  wanted = range.within(edit grammar)
  io.with_stdout(print => print_stretch(edit grammar, wanted, print))
}

// If the tables read back what they were given, this prints each event in turn, and nothing else.
fn print_stretch(edit grammar: Grammar, stretch: Stretch, print: fn([u8]) fails io.Error) {
  spec contents = (old grammar).contents()
  spec events = stretch.of(contents.events())
  proved require if grammar.is_faithful() {
    grammar.is_whole() and stretch.is_inside(contents.events())
  }

  claim if succeeds and grammar.is_faithful() { print_line.calls.size == stretch.count }
  claim before print_line(line, reading, _) {
    if reading.is_faithful() {
      events.get(print_line.calls.size) is some(event)
        and line == contents.catalog.name_of(event) + ['\n']
    }
  }

  var walk = Walk(edit grammar, top, stretch), line = List<u8>()
  spec started = grammar
  while walk.next_event(edit grammar) is some(event) {
    invariant grammar.only_read_since(started)
    invariant if grammar.is_faithful() {
      walk.is_in(grammar) and ends_in(events, print_line.calls.size, walk.ahead(contents.meaning))
    }

    line.clear()
    names.add_name_to(edit grammar.tables, event, edit line)
    line.push('\n')
    print_line(line, grammar, print)
  }
}

// This is only here for the claims above to name.
inline fn print_line(line: [u8], _grammar: Grammar, print: fn([u8]) fails io.Error) { print(line) }

// Prints how often each kind of event occurs, with the commonest first.
pub fn print_counts(store: Store, range: Range) {
  var grammar = store.open_to_read(), rows = List<(Size, List<u8>)>()
  wanted = range.within(edit grammar)
  for event, times in Tally.of(edit grammar, wanted).events {
    rows.push((times, names.name_of(edit grammar.tables, event)))
  }

  rows.sort_by(((times, name)) => (-times, name[..]))
  io.with_stdout(print => for (times, name) in rows { print(concat(["{times}\t", name, "\n"])) })
}

pub fn print_count_of(store: Store, range: Range, name: [u8]) {
  var grammar = store.open_to_read()
  wanted = range.within(edit grammar)
  times = tally.count_named(edit grammar, wanted, name)
  io.with_stdout(print => print("{times}\n"))
}

// Which routines to list, and how many events to show of each.
pub data Listing { top: Size, min_length: Size, show: Size }

pub fn print_routines(store: Store, range: Range, listing: Listing) {
  var grammar = store.open_to_read()
  wanted = range.within(edit grammar)
  found = routines.find_all(edit grammar, wanted)
  io.with_stdout(print => {
    print("rule\ttimes\tlength\tfirst\tevents\n")
    for routine in routines.commonest(found, listing.min_length, listing.top) {
      print(notation.rule_label(routine.rule))
      print("\t{routine.times}\t{routine.length}\t{routine.first_at}\t")

      shown = Stretch { from: 0, count: min(routine.length, listing.show) }
      notation.print_labels(edit grammar, routine.rule, shown, print)
      if shown.count < routine.length {
        if shown.count > 0 { print(" ") }
        print(notation.ellipsis)
      }

      print("\n")
    }
  })
}

// Prints each rule's body, starting with the top one's.
pub fn print_rules(store: Store) {
  var grammar = store.open_to_read()
  io.with_stdout(
    print => for rule in grammar.rules() {
      print("{notation.rule_label(rule)} =")
      var link = grammar.first(rule)
      while link is :node(node) {
        symbol = grammar.symbol(node)
        print(" ")
        print(notation.symbol_label(edit grammar, symbol))
        link = grammar.next(node)
      }

      print("\n")
    }
  )
}

pub fn print_stats(store: Store) {
  var grammar = store.open_to_read()
  io.with_stdout(print => {
    print("events\t{grammar.event_count()}\n")
    print("kinds\t{names.count(edit grammar.tables)}\n")
    print("rules\t{grammar.count_rules()}\n")
    print("symbols\t{grammar.count_nodes()}\n")
    print("bytes\t{grammar.tables.bytes_on_disk()}\n")
  })
}

pub fn check(store: Store) {
  claim before io.with_stdout(_) { audit.verify returned _ }

  var grammar = store.open_to_read()
  audit.verify(edit grammar)
  io.with_stdout(print => print("ok\n"))
}
