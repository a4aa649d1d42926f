// What each command does with a store, and what it prints.
import io
import system
import ./cache { Cache, Capacity }
import ./grammar { Grammar, top }
import ./names
import ./page_file { PageFile }
import ./sequitur { Appender }
import ./stretch { Stretch }
import ./tables { Tables }
import ./tally { Tally }
import ./walk { Walk }

// The stretch that a command is asked about, which runs to the end if it has no count.
pub data Range { from: Size, count: Size? }

pub data Store { folder: Path, cache_pages: Capacity }

// `append --at` named a position that isn't the end of the store.
pub data NotTheEnd { event_count: Size }

fn Store.load(self, take file: PageFile) -> Grammar {
  Grammar { tables: Tables.load(Cache(file, @cache_pages)) }
}

fn Store.open_to_read(self) -> Grammar { @load(page_file.open_to_read(@folder)) }

fn Range.within(self, edit grammar: Grammar) -> Stretch {
  stretch.within(grammar.event_count(), @from, @count)
}

pub fn Store.init(self) { page_file.create(@folder) }

// Appends each line of the input as an event, in one commit.
pub fn Store.append(self, take input: io.Reader, at: Size?) {
  // There's one commit, of events that all went in, and it comes before any word of success.
  claim Tables.commit.calls.size <= 1
  claim before Tables.commit(_) {
    Appender.append never failed and io.Reader.read_until never failed
  }

  claim before Console.print(_) { Tables.commit returned _ }
  claim if succeeds { Tables.commit returned _ }

  var grammar = @load(page_file.open_to_change(@folder))
  start = grammar.event_count()
  if at is some(expected) and expected != start { fail NotTheEnd { event_count: start } }

  var appender = Appender(grammar), count = 0
  while input.read_until('\n') is some(name) {
    appender.append(name)
    count += 1
  }

  if appender.finish().tables.commit() is :left_in_journal(why) {
    Log.line("reprise: the events are safe, but still in the journal: {system.unquoted_line(why)}")
  }

  Console.print("appended {count.with_noun("event", "events")}, for a total of {start + count}")
}

pub fn Store.print_events(self, range: Range) {
  var grammar = @open_to_read()
  wanted = range.within(edit grammar)
  var walk = Walk(edit grammar, top, wanted), line = List<u8>()
  io.with_stdout(print => {
    while walk.next_event(edit grammar) is some(event) {
      line.clear()
      names.add_name_to(edit grammar.tables, event, edit line)
      line.push('\n')
      print(line)
    }
  })
}

// Prints how often each kind of event occurs, with the commonest first.
pub fn Store.print_counts(self, range: Range) {
  var grammar = @open_to_read(), rows = List<(Size, List<u8>)>()
  wanted = range.within(edit grammar)
  for event, times in Tally.of(edit grammar, wanted).events {
    rows.push((times, names.name_of(edit grammar.tables, event)))
  }

  rows.sort_by(((times, name)) => (-times, name[..]))
  io.with_stdout(print => for (times, name) in rows { print(concat(["{times}\t", name, "\n"])) })
}

pub fn Store.print_count_of(self, range: Range, name: [u8]) {
  var grammar = @open_to_read(), times = 0
  wanted = range.within(edit grammar)
  if names.find(edit grammar.tables, name) is some(event) {
    times = Tally.of(edit grammar, wanted).events.get(event) else 0
  }

  Console.print("{times}")
}
