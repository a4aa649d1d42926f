// The command line, and the message and exit code for each failure.
import cli
import io
import system
import ./cache { Cache, Capacity }
import ./changes { CommitFailed, NoRename, NotTheEnd }
import ./failure { StoreError }
import ./find { NoRun, Query }
import ./grammar { Grammar }
import ./journal { Journal }
import ./lines { HalfALine }
import ./matches { Amount, Selection }
import ./notation
import ./page_file { PageFile }
import ./reports { Listing }
import ./search
import ./store { Range, Store }
import ./stretch { PastTheEnd }
import ./turn
import ./walk { Walk }

// Nothing is committed but a grammar that's proved to keep the rules.
claim never uses PageFile.commit except [Grammar.commit]

// Between opening a store and that commit, only the draft is written, so a cascade that's cut short
// has touched nothing else.
claim never uses files except [
  files.read,
  page_file.create,
  page_file.open_to_read,
  page_file.open_to_change,
  turn.abandon_draft,
  Journal.write_page,
  PageFile.commit,
]

// Events are gone through one at a time only to print them, or where a search enters a rule.
claim never uses Walk.next_event except [reports.print_events, notation.print_labels, search.enter]

// Console can't say that output was lost, and sets an exit code of its own when it is.
claim never uses Console except [cli.read, cli.report, io.with_stdout, io.write_stdout]

// Stores a repetitive stream of events as nested rules. A store is a folder.
data Options {
  cache_pages: Capacity = 16_384,  // how many 4 KB pages to keep in memory
  command: Command,
}

type Command =
  | init(store: cli.File)                             // make an empty store
  | append(store: cli.File, file: cli.File?, Append)  // commit each line of input as an event
  | rename(store: cli.File, old: Text, new: Text)     // give every event of one name another
  | read(store: cli.File, Read)                       // print events, one on each line
  | count(store: cli.File, Count)                     // count each kind of event
  | find(store: cli.File, event: List<Text>, Find)    // print where a run of events occurs
  | routines(store: cli.File, Routines)               // list the commonest routines
  | rules(store: cli.File)                            // print every rule as it's stored
  | stats(store: cli.File)                            // print the store's sizes
  | check(store: cli.File)                            // verify every page, rule and index

data Append {
  at: Size?,  // refuse unless the store has exactly this many events, so that a retry is safe
}

data Read {
  from: Size = 0,  // the first position, counting from 0
  count: Size?,    // how many events, if not all the rest
}

data Count {
  from: Size = 0,  // the first position, counting from 0
  count: Size?,    // how many events, if not all the rest
  event: Text?,    // print just the number of events with this name
}

data Find {
  from: Size = 0,    // the first position, counting from 0
  count: Size?,      // how many events, if not all the rest
  backward: Bool,    // give the latest first
  skip: Amount?,     // leave out this many occurrences
  limit: Amount?,    // print at most this many of the rest
  marker: Text?,     // add the number of events with this name up to each position
  context: Amount?,  // add this many events before each occurrence, and after it
  total: Bool,       // print just the number of occurrences
}
  where not total
      or (not backward and skip is none and limit is none and marker is none and context is none),
    "--total can't go with --backward, --skip, --limit, --marker or --context"

data Routines {
  from: Size = 0,        // the first position, counting from 0
  count: Size?,          // how many events, if not all the rest
  top: Size = 10,        // how many routines to list
  min_length: Size = 2,  // leave out routines with fewer events than this
  show: Size = 12,       // how many events to show of each
}

Count is cli.Cli { event as "--event NAME" }
Find is cli.Cli { marker as "--marker NAME" }
Options is cli.Cli { command as "COMMAND" }

fn Options.store(self, folder: cli.File) -> Store {
  Store { folder: folder.path(), cache_pages: @cache_pages }
}

fn run(options: Options) {
  // Every command keeps to `--cache-pages`.
  claim before Cache.new(_, capacity) { capacity == options.cache_pages }
  claim Cache.new.calls.size <= 1

  match options.command {
    :init(folder) => options.store(folder).init()
    :append(folder, file, append) =>
      changes.append(options.store(folder), io.reader_or_stdin(file?.path()), append.at)
    :rename(folder, from, to) =>
      changes.rename(options.store(folder), system.raw_name_bytes(from), system.raw_name_bytes(to))
    :read(folder, Read { from, count }) =>
      reports.print_events(options.store(folder), Range { from, count })
    :count(folder, Count { from, count, event: none }) =>
      reports.print_counts(options.store(folder), Range { from, count })
    :count(folder, Count { from, count, event: some(name) }) => reports.print_count_of(
      options.store(folder),
      Range { from, count },
      system.raw_name_bytes(name),
    )
    :find(folder, events, asked) => run_find(options.store(folder), events, asked)
    :routines(folder, Routines { from, count, top, min_length, show }) => reports.print_routines(
      options.store(folder),
      Range { from, count },
      Listing { top, min_length, show },
    )
    :rules(folder) => reports.print_rules(options.store(folder))
    :stats(folder) => reports.print_stats(options.store(folder))
    :check(folder) => reports.check(options.store(folder))
  }
}

fn run_find(store: Store, events: [Text], options: Find) {
  // The input is read before the store is opened, so that a slow pipe can't hold an append up.
  run = if events.is_empty() {
    find.read_run(io.stdin())
  } else {
    events.map(event => system.raw_name_bytes(event))
  }

  query = Query {
    range: Range { from: options.from, count: options.count },
    run,
    marker: options.marker.map(name => system.raw_name_bytes(name)),
    selection: Selection {
      is_backward: options.backward,
      skip: options.skip else 0,
      limit: options.limit,
    },
  }

  if options.total {
    find.print_match_count(store, query)
  } else {
    find.print_matches(store, query, options.context)
  }
}

// 2 is for a wrong command line.
table Exit    | code: u8 {
  unchanged   | 1  // the command was refused, or the disk failed, and the events are as they were
  damaged     | 3
  unconfirmed | 4
}

fn explain(failure: StoreError) -> (Exit, Text) {
  match failure {
    :no_store => (:unchanged, "there's no store in that folder, but `reprise init` makes one")
    :already_exists => (:unchanged, "there's already a store in that folder")
    :unknown_format => (:damaged, "that isn't a store that this version can read")
    :full => (:unchanged, "the store can't hold any more symbols")
    :damaged(problem) => (:damaged, "the store is damaged: {problem}")
  }
}

fn explain_commit(failure: CommitFailed) -> (Exit, Text) {
  change = failure.change
  match failure.reason {
    :replaced => (:unchanged, "nothing was {change.done}, since the pages were replaced meanwhile")
    :unconfirmed(why) =>
      (:unconfirmed, "{change.subject} may or may not have been committed: {why}")
  }
}

fn main() -> u8 {
  options = cli.read<Options>("reprise") catch e { return cli.report(e) }
  run(options) catch e {
    (exit, message): (Exit, Text) = match e {
      StoreError(failure) => explain(failure)
      CommitFailed(failure) => explain_commit(failure)
      io.Error(failure) => (:unchanged, "{failure}")
      PastTheEnd(end) => (:unchanged, "that goes past the end, which is at {end.event_count}")
      NotTheEnd(end) => (:unchanged, "nothing was appended, since the end is at {end.event_count}")
      HalfALine(_) => (:unchanged, "nothing was appended, since the last line has no line feed")
      NoRename(why) => (:unchanged, "nothing was renamed, since {why.reason}")
      NoRun(why) => (:unchanged, "nothing was looked for, since {why.reason}")
    }

    return io.report(exit.code, "reprise: {system.unquoted_line(message)}")
  }

  0
}
