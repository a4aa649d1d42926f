// The command `rename`, including under faults and beside an append.
import server/scenarios {
  CommandResult, check_all_or_nothing, main_host, read_file_bytes, run_command, start_command, wait,
}
import ../golden { merged_trips }
import ../main { with_events, with_store }
import ../page
import ../plain { expect_grammar_of, parse_rules }
import ./helpers { failure, output, saved_pages, state, trip, unknown_name }

const two_days = "new-day\nr3\nbell\nr3\nbell\nfault-5\nnew-day\nr3\nbell\ngo\n"

test "renamed events keep their places, and their old name is forgotten" with scenarios {
  with_events(two_days, () => {
    expect output("rename s r3 'door open'") == "renamed 3 events\n"
    expect output("rename s fault-5 hot") == "renamed 1 event\n"
    expect run_command("rename s r3 door") == failure(1, unknown_name)
    expect output("append s", "door open\nr3\n") == "appended 2 events, for a total of 12\n"
    expect output("count s") == "4\tdoor open\n3\tbell\n2\tnew-day\n1\tgo\n1\thot\n1\tr3\n"
    expect output("read s")
      == "new-day\ndoor open\nbell\ndoor open\nbell\nhot\nnew-day\ndoor open\nbell\ngo\ndoor open\nr3\n"
    expect output("find s 'door open' bell") == "1\n3\n7\n" and output("find s r3") == "11\n"
    expect output("rules s").contains(`"door open" bell`) and output("check s") == "ok\n"
  })
}

test "a new name may be anything that a line may, even the name that it replaces" with scenarios {
  name = each("", " ", "r3", "r", "-x", "#1", "\"a\"\r", "é".repeat(5000))
  with_events(two_days, () => {
    expect output("rename s -- r3 '{name}'") == "renamed 3 events\n"
    expect output("read s") == two_days.replace("r3", name) and output("check s") == "ok\n"
    expect output("rename s -- '{name}' r3") == "renamed 3 events\n"
    expect output("read s") == two_days and output("check s") == "ok\n"
  })
}

test "a rename that's refused says why, and leaves the store as it was" with scenarios {
  with_events(two_days, () => {
    before = saved_pages()
    for names in ["r door", "'' door", "R3 bell", "door door", "'r3\nbell' door"] {
      expect run_command("rename s {names}") == failure(1, unknown_name)
    }

    for name in ["door\nopen", "door\n", "\n"] {
      expect run_command("rename s r3 '{name}'")
        == failure(1, "nothing was renamed, since a name can't have a line feed")
    }

    expect run_command("rename t r3 door")
      == failure(1, "there's no store in that folder, but `reprise init` makes one")
    for names in ["", "r3", "r3 door open"] {
      expect run_command("rename s {names}").exit_code == 2
    }

    expect saved_pages() == before
    expect read_file_bytes("s/journal") is none and read_file_bytes("s/journal.draft") is none
  })
}

test "a rename to a name that's in use merges the two kinds" with scenarios {
  with_events(two_days, () => {
    _ = output("append s", "new-day\ndoor\nbell\ngo\n")
    expect output("rename s r3 door") == "renamed 3 events\n"
    expect output("count s") == "4\tbell\n4\tdoor\n3\tnew-day\n2\tgo\n1\tfault-5\n"
    expect output("find s new-day door bell") == "0\n6\n10\n"
    expect output("stats s").contains("kinds\t5\n") and output("check s") == "ok\n"
    expect run_command("rename s r3 door") == failure(1, unknown_name)

    _ = output("append s", "r3\ndoor\n")
    events = two_days.replace("r3", "door") + "new-day\ndoor\nbell\ngo\nr3\ndoor\n"
    expect output("read s") == events
    expect_grammar_of(parse_rules(output("rules s")), events.lines().map(name => "{name}"))
  })
}

test "an append after a merge leaves no alias" with scenarios {
  with_store(() => {
    expect output("append s", "door\nr3\nbell\ndoor\nr3\nr3\ndoor\nbell\nr3\ndoor\n")
      == "appended 10 events, for a total of 10\n"
    expect output("rename s r3 bell") == "renamed 4 events\n"
    expect output("append s", "bell\n") == "appended 1 event, for a total of 11\n"

    expect output("stats s") == "events\t11\nkinds\t2\nrules\t2\nsymbols\t8\nbytes\t40960\n"
    rows = output("routines s --min-length 3").lines().map(row => "{row}")
    expect rows.size == 2 and rows[1].ends_with("\t3\t3\t2\tbell door bell")
    expect output("find s bell door bell") == "2\n5\n8\n" and output("read s") == merged_trips
  })
}

test "an append after a merge leaves no alias in a run of one kind" with scenarios {
  with_store(() => {
    _ = output("append s", "{"a\n".repeat(7)}b\n{"a\n".repeat(3)}")
    _ = output("rename s b a")
    _ = output("append s", "a\n")
    expect parse_rules(output("rules s")).all((_, body) => body.size >= 2)
    expect output("read s") == "a\n".repeat(12) and output("check s") == "ok\n"
  })
}

// Merging x with a makes two rules the same, and gives the last name another number.
const twin_routines = "x\nb\nc\nx\nb\na\nb\nd\na\nb\n"

test "whatever fails, a rename happens whole or not at all" with scenarios {
  set_time_limit(120s)
  rename = each("rename s x longer", "rename s x a", "--cache-pages 4 rename s x a")
  with_store(() => {
    _ = output("append s", twin_routines)
    check_all_or_nothing(rename, reads: state)
  })
}

test "a rename's exit code says what became of it" with scenarios {
  with_store(() => {
    _ = output("append s", twin_routines)
    var result = CommandResult {}
    simulate(() => result = run_command("rename s x a"))
    if result.exit_code == 0 { expect output("read s") == twin_routines.replace("x", "a") }
    if result.exit_code == 1 {
      expect output("read s") == twin_routines and result.stdout == ""
    }

    if result.exit_code == 4 {
      expect result.stderr.starts_with("reprise: the rename may or may not have been committed: ")
    }
  })
}

test "a rename that stays in the journal warns, and succeeds" with scenarios {
  with_store(() => {
    _ = output("append s trip")
    name = "x".repeat(10 * page.size)
    main_host().edit_disk(disk => disk.free_bytes = 20 * page.size)
    result = run_command("rename s bell {name}")
    expect result.exit_code == 0 and result.stdout == "renamed 1 event\n"
    expect result.stderr.starts_with("reprise: the rename is safe, but still in the journal: ")
    expect output("read s") == trip.replace("bell", name) and output("check s") == "ok\n"

    main_host().edit_disk(disk => disk.free_bytes = 100 * page.size)
    expect output("rename s {name} bell") == "renamed 1 event\n"
    expect read_file_bytes("s/journal") is none and output("read s") == trip
  })
}

test "a rename waits for an append, and renames its events too" with scenarios {
  with_store(() => {
    _ = output("append s trip")
    append = start_command("append s")
    append.type_text("bell\n")
    wait(1s)
    rename = start_command("rename s bell ding")
    wait(1s)
    expect output("read s") == trip

    append.close_input()
    expect append.wait_for_exit(1m) == 0 and rename.wait_for_exit(1m) == 0
    expect rename.stdout() == "renamed 2 events\n"
    expect output("read s") == "{trip}bell\n".replace("bell", "ding")
  })
}
