// These tests run the real main on a simulated machine. Those here are about `init`, or about all
// of the commands. The rest are in end_to_end/, which has a file for each subject.
import io
import system { FakeDisk }
import server/scenarios {
  CommandResult, check_all_or_nothing, run_command, start_command, write_file,
}
import ./end_to_end/helpers { as_lines, failure, output, state, trip }
import ./grammar { Grammar }
import ./plain { expect_grammar_of, parse_rules }
import ./samples { Piece, appended, double, new_tables, pick_stretch, stream_of }

// Runs a test's commands on a machine that has an empty store named s.
pub fn with_store(scene: fn()) {
  scenarios.run(main, autostart: false, files: [("trip", trip)], () => {
    expect run_command("init s") == CommandResult {}
    scene()
  })
}

// The same, with these lines already in the store.
pub fn with_events(log: Str, scene: fn()) {
  with_store(() => {
    count = log.count("\n")
    expect output("append s", log) == "appended {count} events, for a total of {count}\n"
    scene()
  })
}

test "a name with a space and a name like a rule's go through every command" with scenarios {
  with_store(() => {
    log = "new-day\ndoor open\nbell\ngo\ndoor open\nbell\n#1\nnew-day\ndoor open\nbell\ngo\n"
    expect output("append s", log) == "appended 11 events, for a total of 11\n"
    expect run_command("append s --at 10", "stop\n")
      == failure(1, "nothing was appended, since the end is at 11")

    expect output("rules s") == """
      #0 = #3 #1 "#1" #3
      #1 = "door open" bell
      #3 = new-day #1 go

      """
    expect output("routines s --from 1 --show 3") == """
      rule\ttimes\tlength\tfirst\tevents
      #1\t3\t2\t1\t"door open" bell
      #3\t1\t4\t7\tnew-day "door open" bell ...

      """
    expect output("count s --event 'door open' --from 2 --count 7") == "2\n"
    expect run_command("read s --from 9 --count 3")
      == failure(1, "that goes past the end, which is at 11")
    expect output("check s") == "ok\n"
  })
}

test "the commands agree with a plain list" (
  first: List<Piece>,
  rest: List<Piece>,
  from: u16,
  count: u16,
) with scenarios {
  events = stream_of(first + rest)
  cut = stream_of(first).size
  picked = pick_stretch(events.size, from, count)
  range = "--from {picked.from} --count {picked.count}"
  wanted = events[picked.from..picked.from + picked.count]
  with_store(() => {
    _ = output("append s", as_lines(events[..cut]))
    _ = output("append s", as_lines(events[cut..]))
    expect_grammar_of(parse_rules(output("rules s")), events)
    expect output("check s") == "ok\n"
    expect output("read s") == as_lines(events)
    expect output("read s {range}") == as_lines(wanted)
    expect output("count s {range} --event b") == "{wanted.count(event => event == "b")}\n"
  })
}

// Returns the pages of a store with 2^38 trips, which no test could append or expand.
fn pages_of_endless_trips() -> List<u8> {
  with Fs, Disk, FileInfo, FileControl = FakeDisk.new() {
    var grammar =
      appended(Grammar { tables: new_tables() }, (trip + trip).lines().map(name => "{name}"))
    for _ in 0..37 { double(edit grammar) }
    _ = grammar.tables.commit()
    io.read("store/pages")
  }
}

test "no command expands more than it prints" with scenarios {
  pages = pages_of_endless_trips()
  (trips, total) = (1 << 38, 5 << 38)
  with_store(() => {
    write_file("s/pages", pages)
    expect output("check s") == "ok\n"
    expect output("stats s").starts_with("events\t{total}\n")
    expect output("rules s").lines().size == 39

    expect output("read s --count 5") == trip
    expect output("read s --from {total / 2 - 1} --count 2") == "door-open\ndoor-close\n"
    expect output("read s --from {total - 5}") == trip

    expect output("count s --from 1").ends_with("{trips}\tdoor-open\n{trips - 1}\tdoor-close\n")
    expect output("count s --event bell") == "{trips}\n"
    expect output("count s --event bell --from 2 --count {total - 6}") == "{trips - 2}\n"
    expect output("routines s --top 1 --show 1").ends_with("\t{trips}\t5\t0\tdoor-close ...\n")
    expect output("routines s --min-length {total / 2} --show 2")
      .ends_with("\t2\t{total / 2}\t0\tdoor-close bell ...\n")

    expect output("find s door-open door-close --total") == "{trips - 1}\n"
    expect output("find s --total --from 1", trip.repeat(1000)) == "{trips - 1000}\n"
    expect output("find s bell bell") == "" and output("find s", trip.repeat(1000) + "bell\n") == ""
    expect output("find s bell --skip 9000000000 --limit 2") == "45000000001\n45000000006\n"
    expect output("find s door-open --backward --limit 1 --marker bell --context 1")
      == "{total - 1}\t{trips}\tbrake-on\t\n"

    expect output("append s trip") == "appended 5 events, for a total of {total + 5}\n"
    expect output("read s --from {total - 5}") == trip + trip

    expect output("rename s bell ding") == "renamed {trips + 1} events\n"
    expect output("rename s brake-off ding") == "renamed {trips + 1} events\n"
    expect output("read s --from {total}") == "door-close\nding\nding\nbrake-on\ndoor-open\n"
    expect output("find s ding ding --total") == "{trips + 1}\n" and output("check s") == "ok\n"
  })
}

test "each refusal has its message and exit code" with scenarios {
  with_store(() => {
    _ = output("append s trip")
    no_store = failure(1, "there's no store in that folder, but `reprise init` makes one")
    expect run_command("read t") == no_store and run_command("append t trip") == no_store
    expect run_command("init s") == failure(1, "there's already a store in that folder")
    expect run_command("append s x") == failure(1, "\"x\": no such file or folder")

    past_the_end = failure(1, "that goes past the end, which is at 5")
    expect run_command("read s --from 6") == past_the_end
    expect run_command("read s --from 3 --count 3") == past_the_end
    expect run_command("count s --count 6 --event whistle") == past_the_end
    expect run_command("read s --from -1").exit_code == 2
    expect run_command("--cache-pages 0 read s").exit_code == 2
    expect output("read s") == trip

    write_file("s/pages", "Chapter one, in which a funicular is built")
    expect run_command("read s") == failure(3, "that isn't a store that this version can read")
  })
}

test "a reader that goes away ends the tool with 141" with scenarios {
  with_store(() => {
    _ = output("append s trip")
    process = start_command("read s")
    process.close_output()
    expect process.wait_for_exit(1m) == 141
  })
}

test "whatever fails, a store is made whole or not at all" with scenarios {
  scenarios.run(main, autostart: false, () => check_all_or_nothing("init s", reads: state))
}
