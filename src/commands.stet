// What each command does with a store, and what it prints.
part proofs/query

import io
import system
import ./audit
import ./cache { Cache, Capacity }
import ./grammar { Grammar, Rule, top }
import ./lines { HalfALine }
import ./matches { Amount, Match, Matches, Selection, starts }
import ./names { Catalog, Event }
import ./notation
import ./page_file { PageFile }
import ./pattern { Pattern }
import ./proofs/contents { Contents, empty_store }
import ./proofs/matching { occurs_at }
import ./proofs/meaning { ends_in, neighbors }
import ./routines
import ./search { Search, Target }
import ./sequitur { Editor }
import ./stretch { Stretch }
import ./tables { Tables }
import ./tally { Tally }
import ./walk { Walk }

// The stretch that a command is asked about, which runs to the end if it has no count.
pub data Range { from: Size, count: Size? }

pub data Store { folder: Path, cache_pages: Capacity }

// `append --at` named a position that isn't the end of the store.
pub data NotTheEnd { event_count: Size }

fn Store.load(self, take file: PageFile, found: ProofOnly<Contents>) -> Grammar {
  proved require file.unwritten.is_empty()
  claim if succeeds { identical(result.contents(), found) }

  Grammar {
    tables: Tables.load(Cache(file, @cache_pages), proof_only(found.shadow)),
    graph: proof_only(found.graph),
    filing: proof_only(found.filing),
    spares: proof_only(found.spares),
    catalog: proof_only(found.catalog),
    meaning: proof_only(found.meaning),
  }
}

fn Store.open_to_read(self, found: ProofOnly<Contents> = empty_store()) -> Grammar {
  claim if succeeds { identical(result.contents(), found) }

  @load(page_file.open_to_read(@folder), found)
}

// The events that the range asks for.
spec fn Range.of(self, events: [Event]) -> [Event] {
  rest = events[min(@from, events.size)..]
  rest[..min(@count else rest.size, rest.size)]
}

fn Range.within(self, edit grammar: Grammar) -> Stretch {
  claim if succeeds { grammar.only_read_since(old grammar) }
  claim if succeeds {
    result.from == @from and result.count == (@count else result.count)
  }

  claim if succeeds and grammar.is_whole() {
    events = grammar.contents().events()
    result.is_inside(events) and result.of(events) == @of(events)
  }

  stretch.within(grammar.event_count(), @from, @count)
}

pub fn Store.init(self) { page_file.create(@folder) }

spec fn lines_read() -> [[u8]] {
  lines.next.calls.flat_map(call => if call.result is some(some(line)) { [line] } else { [] })
}

// Appends each line of the input as an event, in one commit.
pub fn Store.append(
  self,
  take input: io.Reader,
  at: Size?,
  found: ProofOnly<Contents> = empty_store(),
) {
  proved require found.keeps_the_rules()

  // If the tables read back what they were given, what's committed keeps the spec's rules, and
  // expands to the events that were there and then each line of the input.
  claim before Grammar.commit(grammar) {
    if grammar.is_faithful() {
      grammar.contents().keeps_the_rules()
        and grammar.contents().lines() == found.lines() + lines_read()
    }
  }

  // It makes no alias.
  claim before Grammar.commit(grammar) {
    if grammar.is_faithful() { grammar.graph.has_no_more_aliases_than(found.graph) }
  }

  // The input is read to its end.
  claim before Grammar.commit(_) { last lines.next returned none }

  // There's one commit, of events that all went in, and it comes before any word of success.
  claim Tables.commit.calls.size <= 1
  claim before Tables.commit(_) { Editor.append never failed and lines.next never failed }

  claim before print_total(_, _) { Tables.commit returned _ }
  claim if succeeds { Tables.commit returned _ }

  // Nothing fails after that, since a failure invites a retry that would store the events twice.
  claim if Grammar.commit returned _ { succeeds }

  // A backup needs the journal too in that case, so the user is told.
  claim after Tables.commit(_) returned :left_in_journal(_) { Log.line called }

  file = page_file.open_to_change(@folder)
  is_unversioned = not file.has_versions()
  var grammar = @load(file, found)
  start = grammar.event_count()
  if at is some(expected) and expected != start { fail NotTheEnd { event_count: start } }

  // Adding events converts an unversioned store, which would vouch for any out-of-date page that's
  // in it.
  if is_unversioned and input.fill(1) > 0 { audit.verify(edit grammar) }

  var editor = Editor(grammar), count = 0
  spec started = editor
  while lines.next(edit input) is some(name) {
    invariant editor.keeps_the_rules() and editor.overlooks_no_more_aliases_than(started)
    invariant if editor.is_faithful() { editor.contents().lines() == found.lines() + lines_read() }

    editor.append(name)
    count += 1
  }

  if editor.finish().commit() is :left_in_journal(why) {
    Log.line("reprise: the events are safe, but still in the journal: {system.unquoted_line(why)}")
  }

  print_total(count, start + count)
}

fn print_total(count: Size, total: Size) {
  io.write_stdout("appended {in_words(count)}, for a total of {total}\n") catch e {
    Log.line("reprise: the events are safe, but the output was lost: {e}")
  }
}

fn in_words(count: Size) -> Text {
  if count == 1 { "1 event" } else { "{count} events" }
}

// Why a rename is refused.
pub table NoRename | reason: Str {
  unknown          | "no event has that name"
  line_feed        | "a name can't have a line feed"
}

// Gives every event that's named `from` the name `to`, in one commit.
pub fn Store.rename(self, from: [u8], to: [u8], found: ProofOnly<Contents> = empty_store()) {
  proved require found.keeps_the_rules()

  // If the tables read back what they were given, what's committed keeps the spec's rules, and
  // expands to the events that were there, changed only by this rename.
  claim before Grammar.commit(grammar) {
    if grammar.is_faithful() {
      grammar.contents().keeps_the_rules() and grammar.contents().renames(found, from, to)
    }
  }

  // It makes no alias.
  claim before Grammar.commit(grammar) {
    if grammar.is_faithful() { grammar.graph.has_no_more_aliases_than(found.graph) }
  }

  // No event comes to be read as two.
  claim before Grammar.commit(_) { not to.has('\n') }

  // There's one commit, of a rename that's finished, and it comes before any word of success.
  claim Tables.commit.calls.size <= 1
  claim before Tables.commit(_) { Editor.rename returned _ }
  claim before print_renamed(count) {
    any Grammar.commit(grammar) returned _ {
      not grammar.is_faithful() or count == found.lines().count_of(from)
    }
  }

  claim if succeeds { Tables.commit returned _ }

  // Nothing fails after that, since a failure says that the store is as it was.
  claim if Grammar.commit returned _ { succeeds }
  claim after Tables.commit(_) returned :left_in_journal(_) { Log.line called }

  if to.has('\n') { fail NoRename.line_feed }

  file = page_file.open_to_change(@folder)
  is_unversioned = not file.has_versions()
  var grammar = @load(file, found)

  // This converts an unversioned store, as an append does.
  if is_unversioned { audit.verify(edit grammar) }

  event = names.find(edit grammar.tables, from, grammar.catalog) else fail NoRename.unknown
  everything = Range { from: 0, count: none }.within(edit grammar)
  count = tally.count_named(edit grammar, everything, from)

  var editor = Editor(grammar)
  editor.rename(event, to)
  if editor.finish().commit() is :left_in_journal(why) {
    Log.line("reprise: the rename is safe, but still in the journal: {system.unquoted_line(why)}")
  }

  print_renamed(count)
}

fn print_renamed(count: Size) {
  io.write_stdout("renamed {in_words(count)}\n") catch e {
    Log.line("reprise: the rename is safe, but the output was lost: {e}")
  }
}

pub fn Store.print_events(self, range: Range, found: ProofOnly<Contents> = empty_store()) {
  proved require found.keeps_the_rules()

  // The one walk covers just what was asked for.
  claim Walk.new.calls.size <= 1
  claim before Walk.new(_, rule, stretch) {
    rule == top and stretch.from == range.from and stretch.count == (range.count else stretch.count)
  }

  claim if succeeds { print_stretch returned _ }
  claim before print_stretch(grammar, stretch, _) {
    if grammar.is_faithful() {
      grammar.is_whole()
        and identical(grammar.catalog, found.catalog)
        and stretch.of(grammar.contents().events()) == range.of(found.events())
    }
  }

  var grammar = @open_to_read(found)
  wanted = range.within(edit grammar)
  io.with_stdout(print => print_stretch(edit grammar, wanted, print))
}

// If the tables read back what they were given, this prints each event in turn, and nothing else.
fn print_stretch(edit grammar: Grammar, stretch: Stretch, print: fn([u8]) fails io.Error) {
  spec contents = (old grammar).contents()
  spec events = stretch.of(contents.events())
  proved require if grammar.is_faithful() {
    grammar.is_whole() and stretch.is_inside(contents.events())
  }

  claim if succeeds and grammar.is_faithful() { print_line.calls.size == stretch.count }
  claim before print_line(line, reading, _) {
    if reading.is_faithful() {
      events.get(print_line.calls.size) is some(event)
        and line == contents.catalog.name_of(event) + ['\n']
    }
  }

  var walk = Walk(edit grammar, top, stretch), line = List<u8>()
  spec started = grammar
  while walk.next_event(edit grammar) is some(event) {
    invariant grammar.only_read_since(started)
    invariant if grammar.is_faithful() {
      walk.is_in(grammar) and ends_in(events, print_line.calls.size, walk.ahead(contents.meaning))
    }

    line.clear()
    names.add_name_to(edit grammar.tables, event, edit line)
    line.push('\n')
    print_line(line, grammar, print)
  }
}

// This is only here for the claims above to name.
inline fn print_line(line: [u8], _grammar: Grammar, print: fn([u8]) fails io.Error) { print(line) }

// Prints how often each kind of event occurs, with the commonest first.
pub fn Store.print_counts(self, range: Range) {
  var grammar = @open_to_read(), rows = List<(Size, List<u8>)>()
  wanted = range.within(edit grammar)
  for event, times in Tally.of(edit grammar, wanted).events {
    rows.push((times, names.name_of(edit grammar.tables, event)))
  }

  rows.sort_by(((times, name)) => (-times, name[..]))
  io.with_stdout(print => for (times, name) in rows { print(concat(["{times}\t", name, "\n"])) })
}

pub fn Store.print_count_of(self, range: Range, name: [u8]) {
  var grammar = @open_to_read()
  wanted = range.within(edit grammar)
  times = tally.count_named(edit grammar, wanted, name)
  io.with_stdout(print => print("{times}\n"))
}

// Why `find` can't take its input as a run.
pub table NoRun | reason: Str {
  empty         | "the input is empty"
  half_a_line   | "the last line has no line feed"
}

// Returns the names of a run that has an event on each line.
pub fn read_run(take input: io.Reader) -> List<List<u8>> {
  var run = List<List<u8>>()
  while (lines.next(edit input) catch HalfALine(_) { fail NoRun.half_a_line }) is some(name) {
    run.push(name)
  }

  if run.is_empty() { fail NoRun.empty }
  run
}

// What `find` is asked.
pub data Query { range: Range, run: List<List<u8>>, marker: List<u8>?, selection: Selection }

// Returns none if the run has a name that the store doesn't.
fn Query.matches(self, edit grammar: Grammar) -> Matches? {
  spec contents = (old grammar).contents()
  claim if succeeds { grammar.only_read_since(old grammar) }
  claim if succeeds and grammar.is_whole() {
    match result {
      some(matches) => matches.is_right(contents.graph, contents.meaning)
        and matches.ahead(contents.events()) == @positions(contents.lines())
        and @counts_like(matches.target(), contents)
      none => @positions(contents.lines()) == []
    }
  }

  wanted = @range.within(edit grammar)
  var events = List<Event>()
  for at, name in @run {
    invariant grammar.only_read_since(old grammar) and events.size == at
    invariant if grammar.is_whole() { are_named(events, @run, contents.catalog) }

    event = names.find(edit grammar.tables, name, grammar.catalog) else {
      proof if grammar.is_whole() { an_unknown_name_never_occurs(contents, @run, at) }
      return none
    }

    events.push(event)
  }

  marker = if @marker is some(name) {
    names.find(edit grammar.tables, name, grammar.catalog)
  } else {
    none
  }

  proof if grammar.is_whole() {
    names_occur_as_their_events(
      contents,
      events,
      @run,
      wanted.from,
      wanted.from + wanted.count - events.size + 1,
    )
    a_marker_counts_as_its_event(self, Target { run: events, marker }, contents)
  }

  search = Search(edit grammar, Pattern(events), marker)
  Matches(edit grammar, search, wanted, @selection)
}

fn Query.total(self, edit grammar: Grammar) -> Size {
  claim if succeeds { grammar.only_read_since(old grammar) }
  claim if succeeds and grammar.is_whole() {
    result == @positions((old grammar).contents().lines()).size
  }

  matches = @matches(edit grammar) else return 0
  matches.total()
}

pub fn Store.print_match_count(self, query: Query) {
  claim never uses page_file.open_to_change

  var grammar = @open_to_read()
  total = query.total(edit grammar)
  io.with_stdout(print => print("{total}\n"))
}

pub fn Store.print_matches(self, query: Query, context: Amount?) {
  claim never uses page_file.open_to_change

  var grammar = @open_to_read()
  io.with_stdout(print => query.print_all(edit grammar, context, print))
}

// If the tables read back what they were given, this prints each position in turn, and no other.
fn Query.print_all(self, edit grammar: Grammar, context: Amount?, print: fn([u8]) fails io.Error) {
  spec contents = (old grammar).contents()
  spec stored = contents.lines()
  spec positions = @positions(stored)
  claim if succeeds { grammar.only_read_since(old grammar) }
  claim if succeeds and grammar.is_whole() { Query.print_match.calls.size == positions.size }
  claim before Query.print_match(_, reading, found, _, _) {
    if reading.is_faithful() and contents.is_whole() {
      positions.get(Query.print_match.calls.size) == Int(found.position)
        and found.position < stored.size
        and found.markers == @markers_in(stored[..found.position + 1])
    }
  }

  var matches = @matches(edit grammar) else return
  while matches.next(edit grammar) is some(found) {
    invariant grammar.only_read_since(old grammar)
    invariant if grammar.is_whole() {
      matches.is_right(contents.graph, contents.meaning)
        and @counts_like(matches.target(), contents)
        and Query.print_match.calls.size <= positions.size
        and positions[Query.print_match.calls.size..] == matches.ahead(contents.events())
    }

    @print_match(edit grammar, found, context, print)
  }
}

fn Query.print_match(
  self,
  edit grammar: Grammar,
  found: Match,
  context: Amount?,
  print: fn([u8]) fails io.Error,
) {
  claim if succeeds { grammar.only_read_since(old grammar) }

  print("{found.position}")
  if @marker is not none { print("\t{found.markers}") }
  if context is some(count) {
    occurrence = Stretch { from: found.position, count: @run.size }
    for side in [occurrence.before(count), occurrence.after(count, grammar.event_count())] {
      print("\t")
      print_labels(edit grammar, top, side, print)
    }
  }

  print("\n")
}

// Prints a stretch of a rule's events, with spaces between them.
pub fn print_labels(
  edit grammar: Grammar,
  rule: Rule,
  stretch: Stretch,
  print: fn([u8]) fails io.Error,
) {
  claim if succeeds { grammar.only_read_since(old grammar) }

  var walk = Walk(edit grammar, rule, stretch), separator = ""
  while walk.next_event(edit grammar) is some(event) {
    print(separator)
    print(notation.symbol_label(edit grammar, :event(event)))
    separator = " "
  }
}

// Which routines to list, and how many events to show of each.
pub data Listing { top: Size, min_length: Size, show: Size }

pub fn Store.print_routines(self, range: Range, listing: Listing) {
  var grammar = @open_to_read()
  wanted = range.within(edit grammar)
  found = routines.find_all(edit grammar, wanted)
  io.with_stdout(print => {
    print("rule\ttimes\tlength\tfirst\tevents\n")
    for routine in routines.commonest(found, listing.min_length, listing.top) {
      print(notation.rule_label(routine.rule))
      print("\t{routine.times}\t{routine.length}\t{routine.first_at}\t")

      shown = Stretch { from: 0, count: min(routine.length, listing.show) }
      print_labels(edit grammar, routine.rule, shown, print)
      if shown.count < routine.length {
        if shown.count > 0 { print(" ") }
        print(notation.ellipsis)
      }

      print("\n")
    }
  })
}

// Prints each rule's body, starting with the top one's.
pub fn Store.print_rules(self) {
  var grammar = @open_to_read()
  io.with_stdout(
    print => for rule in grammar.rules() {
      print("{notation.rule_label(rule)} =")
      var link = grammar.first(rule)
      while link is :node(node) {
        symbol = grammar.symbol(node)
        print(" ")
        print(notation.symbol_label(edit grammar, symbol))
        link = grammar.next(node)
      }

      print("\n")
    }
  )
}

pub fn Store.print_stats(self) {
  var grammar = @open_to_read()
  io.with_stdout(print => {
    print("events\t{grammar.event_count()}\n")
    print("kinds\t{names.count(edit grammar.tables)}\n")
    print("rules\t{grammar.count_rules()}\n")
    print("symbols\t{grammar.count_nodes()}\n")
    print("bytes\t{grammar.tables.bytes_on_disk()}\n")
  })
}

pub fn Store.check(self) {
  claim before io.with_stdout(_) { audit.verify returned _ }

  var grammar = @open_to_read()
  audit.verify(edit grammar)
  io.with_stdout(print => print("ok\n"))
}
