// The command `find`: what it's asked, and how it prints the answer.
part proofs/query

import io
import ./grammar { Grammar, top }
import ./lines { HalfALine }
import ./matches { Amount, Match, Matches, Selection, starts }
import ./names { Catalog, Event }
import ./notation
import ./page_file
import ./pattern { Pattern }
import ./proofs/contents { Contents }
import ./proofs/matching { occurs_at }
import ./search { Search, Target }
import ./store { Range, Store }
import ./stretch { Stretch }

// Why `find` can't take its input as a run.
pub table NoRun | reason: Str {
  empty         | "the input is empty"
  half_a_line   | "the last line has no line feed"
}

// Returns the names of a run that has an event on each line.
pub fn read_run(take input: io.Reader) -> List<List<u8>> {
  var run = List<List<u8>>()
  while (lines.next(edit input) catch HalfALine(_) { fail NoRun.half_a_line }) is some(name) {
    run.push(name)
  }

  if run.is_empty() { fail NoRun.empty }
  run
}

// What `find` is asked.
pub data Query { range: Range, run: List<List<u8>>, marker: List<u8>?, selection: Selection }

// Returns none if the run has a name that the store doesn't.
fn Query.matches(self, edit grammar: Grammar) -> Matches? {
  spec contents = (old grammar).contents()
  claim if succeeds { grammar.only_read_since(old grammar) }
  claim if succeeds and grammar.is_whole() {
    match result {
      some(matches) => matches.is_right(contents.graph, contents.meaning)
        and matches.ahead(contents.events()) == @positions(contents.lines())
        and @counts_like(matches.target(), contents)
      none => @positions(contents.lines()) == []
    }
  }

  wanted = @range.within(edit grammar)
  var events = List<Event>()
  for at, name in @run {
    invariant grammar.only_read_since(old grammar) and events.size == at
    invariant if grammar.is_whole() { are_named(events, @run, contents.catalog) }

    event = names.find(edit grammar.tables, name, grammar.catalog) else {
      proof if grammar.is_whole() { an_unknown_name_never_occurs(contents, @run, at) }
      return none
    }

    events.push(event)
  }

  marker = if @marker is some(name) {
    names.find(edit grammar.tables, name, grammar.catalog)
  } else {
    none
  }

  proof if grammar.is_whole() {
    names_occur_as_their_events(
      contents,
      events,
      @run,
      wanted.from,
      wanted.from + wanted.count - events.size + 1,
    )
    a_marker_counts_as_its_event(self, Target { run: events, marker }, contents)
  }

  search = Search(edit grammar, Pattern(events), marker)
  Matches(edit grammar, search, wanted, @selection)
}

fn Query.total(self, edit grammar: Grammar) -> Size {
  claim if succeeds { grammar.only_read_since(old grammar) }
  claim if succeeds and grammar.is_whole() {
    result == @positions((old grammar).contents().lines()).size
  }

  matches = @matches(edit grammar) else return 0
  matches.total()
}

pub fn print_match_count(store: Store, query: Query) {
  claim never uses page_file.open_to_change

  var grammar = store.open_to_read()
  total = query.total(edit grammar)
  io.with_stdout(print => print("{total}\n"))
}

pub fn print_matches(store: Store, query: Query, context: Amount?) {
  claim never uses page_file.open_to_change

  var grammar = store.open_to_read()
  io.with_stdout(print => query.print_all(edit grammar, context, print))
}

// If the tables read back what they were given, this prints each position in turn, and no other.
fn Query.print_all(self, edit grammar: Grammar, context: Amount?, print: fn([u8]) fails io.Error) {
  spec contents = (old grammar).contents()
  spec stored = contents.lines()
  spec positions = @positions(stored)
  claim if succeeds { grammar.only_read_since(old grammar) }
  claim if succeeds and grammar.is_whole() { Query.print_match.calls.size == positions.size }
  claim before Query.print_match(_, reading, found, _, _) {
    if reading.is_faithful() and contents.is_whole() {
      positions.get(Query.print_match.calls.size) == Int(found.position)
        and found.position < stored.size
        and found.markers == @markers_in(stored[..found.position + 1])
    }
  }

  var matches = @matches(edit grammar) else return
  while matches.next(edit grammar) is some(found) {
    invariant grammar.only_read_since(old grammar)
    invariant if grammar.is_whole() {
      matches.is_right(contents.graph, contents.meaning)
        and @counts_like(matches.target(), contents)
        and Query.print_match.calls.size <= positions.size
        and positions[Query.print_match.calls.size..] == matches.ahead(contents.events())
    }

    @print_match(edit grammar, found, context, print)
  }
}

fn Query.print_match(
  self,
  edit grammar: Grammar,
  found: Match,
  context: Amount?,
  print: fn([u8]) fails io.Error,
) {
  claim if succeeds { grammar.only_read_since(old grammar) }

  print("{found.position}")
  if @marker is not none { print("\t{found.markers}") }
  if context is some(count) {
    occurrence = Stretch { from: found.position, count: @run.size }
    for side in [occurrence.before(count), occurrence.after(count, grammar.event_count())] {
      print("\t")
      notation.print_labels(edit grammar, top, side, print)
    }
  }

  print("\n")
}
