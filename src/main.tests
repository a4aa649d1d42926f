// These tests run the real main on a simulated machine. Those here are about all of the commands,
// and those in end_to_end/ have a file for each subject.
import io
import system { FakeDisk }
import tasks
import server/scenarios {
  CommandResult, check_all_or_nothing, check_concurrent, main_host, read_file_bytes, run_command,
  set_disk_fault, start_command, wait, write_file,
}
import ./end_to_end/helpers {
  append_to_journal, as_lines, failure, output, saved_pages, state, trip,
}
import ./grammar { Grammar }
import ./page
import ./plain { expect_grammar_of, parse_rules }
import ./samples { Piece, appended, double, new_tables, pick_stretch, stream_of }

// Runs a test's commands on a machine that has an empty store named s.
pub fn with_store(scene: fn()) {
  scenarios.run(main, autostart: false, files: [("trip", trip)], () => {
    expect run_command("init s") == CommandResult {}
    scene()
  })
}

// The same, with these lines already in the store.
pub fn with_events(log: Str, scene: fn()) {
  with_store(() => {
    count = log.count("\n")
    expect output("append s", log) == "appended {count} events, for a total of {count}\n"
    scene()
  })
}

test "events are appended from a file or from standard input, and read back" with scenarios {
  with_store(() => {
    expect output("read s") == ""
    expect output("append s trip") == "appended 5 events, for a total of 5\n"
    expect output("append s", trip) == "appended 5 events, for a total of 10\n"
    expect output("append s", "") == "appended 0 events, for a total of 10\n"
    expect output("append s", "alarm\n") == "appended 1 event, for a total of 11\n"
    expect output("read s") == "{trip}{trip}alarm\n"
    expect output("read s --from 4 --count 2") == "door-open\ndoor-close\n"
    expect output("read s --from 11") == ""
  })
}

test "events are counted, with the commonest first and ties by name" with scenarios {
  with_store(() => {
    expect output("count s") == ""
    _ = output("append s", "{trip.repeat(3)}brake-on\n")
    expect output("count s") == "4\tbrake-on\n3\tbell\n3\tbrake-off\n3\tdoor-close\n3\tdoor-open\n"
    expect output("count s --from 4 --count 2") == "1\tdoor-close\n1\tdoor-open\n"
    expect output("count s --event bell --from 2") == "2\n"
    expect output("count s --event whistle") == "0\n"
  })
}

test "routines are listed, and the rules behind them" with scenarios {
  heading = "rule\ttimes\tlength\tfirst\tevents\n"
  with_store(() => {
    expect output("rules s") == "#0 =\n" and output("routines s") == heading

    _ = output("append s", "a\nb\nc\nd d\nb\nc\na\nb\nc\nd d\n")
    expect output("rules s") == "#0 = #3 #1 #3\n#1 = b c\n#3 = a #1 \"d d\"\n"

    (short, long) = ("#1\t3\t2\t1\tb c\n", "#3\t2\t4\t0\ta b c \"d d\"\n")
    expect output("routines s") == heading + short + long
    expect output("routines s --top 1") == heading + short
    expect output("routines s --min-length 3") == heading + long
    expect output("routines s --min-length 3 --show 2") == "{heading}#3\t2\t4\t0\ta b ...\n"
    expect output("routines s --min-length 3 --show 0") == "{heading}#3\t2\t4\t0\t...\n"
    expect output("routines s --from 2 --count 7") == "{heading}#1\t2\t2\t4\tb c\n"
  })
}

test "a name with a space and a name like a rule's go through every command" with scenarios {
  with_store(() => {
    log = "new-day\ndoor open\nbell\ngo\ndoor open\nbell\n#1\nnew-day\ndoor open\nbell\ngo\n"
    expect output("append s", log) == "appended 11 events, for a total of 11\n"
    expect run_command("append s --at 10", "stop\n")
      == failure(1, "nothing was appended, since the end is at 11")

    expect output("rules s") == """
      #0 = #3 #1 "#1" #3
      #1 = "door open" bell
      #3 = new-day #1 go

      """
    expect output("routines s --from 1 --show 3") == """
      rule\ttimes\tlength\tfirst\tevents
      #1\t3\t2\t1\t"door open" bell
      #3\t1\t4\t7\tnew-day "door open" bell ...

      """
    expect output("count s --event 'door open' --from 2 --count 7") == "2\n"
    expect run_command("read s --from 9 --count 3")
      == failure(1, "that goes past the end, which is at 11")
    expect output("check s") == "ok\n"
  })
}

test "stats gives the sizes" with scenarios {
  with_store(() => {
    expect output("stats s") == "events\t0\nkinds\t0\nrules\t0\nsymbols\t0\nbytes\t4096\n"
    _ = output("append s", trip + trip)
    bytes = saved_pages().size
    expect output("stats s") == "events\t10\nkinds\t5\nrules\t1\nsymbols\t7\nbytes\t{bytes}\n"
  })
}

test "every byte of a line is kept" with scenarios {
  odd = "\u{feff}a\r\n\n \n\t\u{0}é\n{"x".repeat(10_000)}\n"
  with_store(() => {
    _ = output("append s", odd + odd)
    expect output("read s") == odd + odd
    expect output("find s", odd) == "0\n5\n" and output("find s", "\n") == "1\n6\n"
    expect output("find s", "a\r\n") == "" and output("find s", "\u{feff}a\n") == ""
  })
}

test "an input that ends in half a line is refused whole" with scenarios {
  refusal = failure(1, "nothing was appended, since the last line has no line feed")
  with_store(() => {
    expect output("append s", "door\nbell\n") == "appended 2 events, for a total of 2\n"
    expect run_command("append s", "brake\ngo\ndoor-cl") == refusal

    write_file("log", "brake\r")
    expect run_command("append s log --at 2") == refusal

    expect output("append s --at 2", "") == "appended 0 events, for a total of 2\n"
    expect output("append s --at 2", "brake\ndoor-close\n\n")
      == "appended 3 events, for a total of 5\n"
    expect output("read s") == "door\nbell\nbrake\ndoor-close\n\n"
    expect output("count s") == "1\t\n1\tbell\n1\tbrake\n1\tdoor\n1\tdoor-close\n"
  })
}

// The long piece makes lines that cross the reader's chunks, or end exactly where one does.
table LogPiece    | text: Str | times: Int {
  line_feed       | "\n"      | 1
  carriage_return | "\r"      | 1
  letter          | "a"       | 1
  long_word       | "b"       | 4095
}

test "wherever a log is cut, an append adds exactly its bytes or changes nothing" (
  pieces: List<LogPiece>,
  is_file: Bool,
  is_cramped: Bool,
) with scenarios {
  log = pieces.map(piece => piece.text.repeat(piece.times)).join("")
  append = if is_cramped { "--cache-pages 1 append s" } else { "append s" }
  with_store(() => {
    _ = output("append s trip")
    before = saved_pages()
    write_file("log", log)
    result = if is_file { run_command("{append} log") } else { run_command(append, log) }

    if log.is_empty() or log.ends_with("\n") {
      expect result.exit_code == 0 and output("read s") == trip + log
    } else {
      expect result.exit_code == 1 and result.stdout == ""
      expect saved_pages() == before
    }

    expect read_file_bytes("s/journal") is none and read_file_bytes("s/journal.draft") is none
  })
}

test "the commands agree with a plain list" (
  first: List<Piece>,
  rest: List<Piece>,
  from: u16,
  count: u16,
) with scenarios {
  events = stream_of(first + rest)
  cut = stream_of(first).size
  picked = pick_stretch(events.size, from, count)
  range = "--from {picked.from} --count {picked.count}"
  wanted = events[picked.from..picked.from + picked.count]
  with_store(() => {
    _ = output("append s", as_lines(events[..cut]))
    _ = output("append s", as_lines(events[cut..]))
    expect_grammar_of(parse_rules(output("rules s")), events)
    expect output("check s") == "ok\n"
    expect output("read s") == as_lines(events)
    expect output("read s {range}") == as_lines(wanted)
    expect output("count s {range} --event b") == "{wanted.count(event => event == "b")}\n"
  })
}

// Returns the pages of a store with 2^38 trips, which no test could append or expand.
fn pages_of_endless_trips() -> List<u8> {
  with Fs, Disk, FileInfo, FileControl = FakeDisk.new() {
    var grammar =
      appended(Grammar { tables: new_tables() }, (trip + trip).lines().map(name => "{name}"))
    for _ in 0..37 { double(edit grammar) }
    _ = grammar.tables.commit()
    io.read("store/pages")
  }
}

test "no command expands more than it prints" with scenarios {
  pages = pages_of_endless_trips()
  (trips, total) = (1 << 38, 5 << 38)
  with_store(() => {
    write_file("s/pages", pages)
    expect output("check s") == "ok\n"
    expect output("stats s").starts_with("events\t{total}\n")
    expect output("rules s").lines().size == 39

    expect output("read s --count 5") == trip
    expect output("read s --from {total / 2 - 1} --count 2") == "door-open\ndoor-close\n"
    expect output("read s --from {total - 5}") == trip

    expect output("count s --from 1").ends_with("{trips}\tdoor-open\n{trips - 1}\tdoor-close\n")
    expect output("count s --event bell") == "{trips}\n"
    expect output("count s --event bell --from 2 --count {total - 6}") == "{trips - 2}\n"
    expect output("routines s --top 1 --show 1").ends_with("\t{trips}\t5\t0\tdoor-close ...\n")
    expect output("routines s --min-length {total / 2} --show 2")
      .ends_with("\t2\t{total / 2}\t0\tdoor-close bell ...\n")

    expect output("find s door-open door-close --total") == "{trips - 1}\n"
    expect output("find s --total --from 1", trip.repeat(1000)) == "{trips - 1000}\n"
    expect output("find s bell bell") == "" and output("find s", trip.repeat(1000) + "bell\n") == ""
    expect output("find s bell --skip 9000000000 --limit 2") == "45000000001\n45000000006\n"
    expect output("find s door-open --backward --limit 1 --marker bell --context 1")
      == "{total - 1}\t{trips}\tbrake-on\t\n"

    expect output("append s trip") == "appended 5 events, for a total of {total + 5}\n"
    expect output("read s --from {total - 5}") == trip + trip

    expect output("rename s bell ding") == "renamed {trips + 1} events\n"
    expect output("rename s brake-off ding") == "renamed {trips + 1} events\n"
    expect output("read s --from {total}") == "door-close\nding\nding\nbrake-on\ndoor-open\n"
    expect output("find s ding ding --total") == "{trips + 1}\n" and output("check s") == "ok\n"
  })
}

test "an append that names its position can be repeated safely" with scenarios {
  with_store(() => {
    _ = output("append s trip --at 0")
    expect run_command("append s trip --at 0")
      == failure(1, "nothing was appended, since the end is at 5")
    expect output("read s") == trip
  })
}

test "each refusal has its message and exit code" with scenarios {
  with_store(() => {
    _ = output("append s trip")
    no_store = failure(1, "there's no store in that folder, but `reprise init` makes one")
    expect run_command("read t") == no_store and run_command("append t trip") == no_store
    expect run_command("init s") == failure(1, "there's already a store in that folder")
    expect run_command("append s x") == failure(1, "\"x\": no such file or folder")

    past_the_end = failure(1, "that goes past the end, which is at 5")
    expect run_command("read s --from 6") == past_the_end
    expect run_command("read s --from 3 --count 3") == past_the_end
    expect run_command("count s --count 6 --event whistle") == past_the_end
    expect run_command("read s --from -1").exit_code == 2
    expect run_command("--cache-pages 0 read s").exit_code == 2
    expect output("read s") == trip

    write_file("s/pages", "Chapter one, in which a funicular is built")
    expect run_command("read s") == failure(3, "that isn't a store that this version can read")
  })
}

test "a reader that goes away ends the tool with 141" with scenarios {
  with_store(() => {
    _ = output("append s trip")
    process = start_command("read s")
    process.close_output()
    expect process.wait_for_exit(1m) == 141
  })
}

test "whatever fails, a store is made whole or not at all" with scenarios {
  scenarios.run(main, autostart: false, () => check_all_or_nothing("init s", reads: state))
}

test "whatever fails, the first append happens whole or not at all" with scenarios {
  with_store(() => check_all_or_nothing("append s trip", reads: state))
}

test "whatever fails, a later append happens whole or not at all" with scenarios {
  with_store(() => {
    _ = output("append s", trip + trip)
    check_all_or_nothing("append s", input: "bell\nalarm\n{trip}", reads: state)
  })
}

test "an append that exits with 1 has changed nothing" with scenarios {
  with_store(() => {
    var exit_code = 0
    simulate(() => exit_code = run_command("append s trip").exit_code)
    if exit_code == 0 { expect output("read s") == trip }
    if exit_code == 1 { expect output("read s") == "" }
  })
}

// Gives an append one event, and counts its writes before the end of its input lets it commit.
fn early_writes(arguments: Str, event: Str) -> Int {
  process = start_command(arguments)
  wait(1s)
  before = main_host().edit_disk(disk => disk.changes_tried)
  process.type_text("{event}\n")
  wait(1s)
  writes = main_host().edit_disk(disk => disk.changes_tried) - before

  process.signal(:kill)
  expect process.wait_for_exit(1s) is not none
  writes
}

// The event d makes a rule, and then dissolves another. With so small a cache, pages are written
// between the steps of that cascade, so the faults fall inside it.
test "a kill during a cascade leaves no dangling rule" with scenarios {
  set_time_limit(120s)
  with_store(() => {
    _ = output("append s", "a\nb\nc\nd\nb\nc\na\nb\nc\n")

    // The event c starts no cascade, so the extra writes for d are made during one.
    cramped = "--cache-pages 2 append s"
    expect early_writes(cramped, "d") > early_writes(cramped, "c") + 10
    expect early_writes("append s", "d") == 0

    check_all_or_nothing(cramped, input: "d\n", reads: state)
  })
}

table Concurrent | arguments: Str {
  append         | "append s trip"
  append_once    | "append s --at 5 trip"
  rename         | "rename s bell brake-on"
  read           | "read s"
  find           | "find s bell --marker door-open --context 9"
  check          | "check s"
}

test "two commands at once act as if one ran after the other" with scenarios {
  set_time_limit(120s)
  (first, second) = (each(Concurrent.all), each(Concurrent.all))
  with_store(() => {
    _ = output("append s trip")
    check_concurrent(first.arguments, second.arguments, reads: state)
  })
}

test "appends at the same time each go in whole" with scenarios {
  with_store(() => {
    simulate(only: [], () => {
      _ = tasks.map_index(3, i => output("append s", "{i}\n{trip}"))
    })

    batches = output("read s").split_text(trip).list().sorted()
    expect batches == ["", "0\n", "1\n", "2\n"]
    expect output("check s") == "ok\n"
  })
}

test "an append to a full disk says so, and leaves nothing behind" with scenarios {
  with_store(() => {
    _ = output("append s trip")
    set_disk_fault(:full)
    result = run_command("append s trip")
    expect result.exit_code == 1 and result.stderr.contains("full")
    expect output("read s") == trip and read_file_bytes("s/journal.draft") is none
    set_disk_fault(:ok)
  })
}

test "an append whose events stay in the journal warns, and succeeds" with scenarios {
  with_store(() => {
    // There's room for the journal of ten pages, but not for a second copy of them.
    main_host().edit_disk(disk => disk.free_bytes = 12 * page.size)
    result = run_command("append s trip")
    expect result.exit_code == 0 and result.stdout == "appended 5 events, for a total of 5\n"
    expect result.stderr.starts_with("reprise: the events are safe, but still in the journal: ")
    expect result.stderr.contains("full") and result.stderr.lines().size == 1
    expect read_file_bytes("s/journal") is not none
    expect output("read s") == trip and output("check s") == "ok\n"

    main_host().edit_disk(disk => disk.free_bytes = 100 * page.size)
    _ = output("append s trip")
    expect read_file_bytes("s/journal") is none and output("read s") == trip + trip
  })
}

test "whatever fails, an append that finds a journal happens whole or not at all" with scenarios {
  with_store(() => {
    append_to_journal(trip)
    check_all_or_nothing("append s trip", reads: state)
  })
}

test "an append that finds a journal can run beside any other command" with scenarios {
  set_time_limit(120s)
  other = each(Concurrent.all)
  with_store(() => {
    append_to_journal(trip)
    check_concurrent(other.arguments, "append s trip", reads: state)
  })
}
