// The command `append` under kills, power cuts, and failing or full disks.
import server/scenarios {
  check_all_or_nothing, main_host, read_file_bytes, run_command, set_disk_fault, start_command,
  wait,
}
import ../main { with_store }
import ../page
import ./helpers { append_to_journal, output, state, trip }

// Gives an append one event, and counts its writes before the end of its input lets it commit.
fn early_writes(arguments: Str, event: Str) -> Int {
  process = start_command(arguments)
  wait(1s)
  before = main_host().edit_disk(disk => disk.changes_tried)
  process.type_text("{event}\n")
  wait(1s)
  writes = main_host().edit_disk(disk => disk.changes_tried) - before

  process.signal(:kill)
  expect process.wait_for_exit(1s) is not none
  writes
}

test "whatever fails, the first append happens whole or not at all" with scenarios {
  with_store(() => check_all_or_nothing("append s trip", reads: state))
}

test "whatever fails, a later append happens whole or not at all" with scenarios {
  with_store(() => {
    _ = output("append s", trip + trip)
    check_all_or_nothing("append s", input: "bell\nalarm\n{trip}", reads: state)
  })
}

test "whatever fails, an append that finds a journal happens whole or not at all" with scenarios {
  with_store(() => {
    append_to_journal(trip)
    check_all_or_nothing("append s trip", reads: state)
  })
}

test "an append that exits with 1 has changed nothing" with scenarios {
  with_store(() => {
    var exit_code = 0
    simulate(() => exit_code = run_command("append s trip").exit_code)
    if exit_code == 0 { expect output("read s") == trip }
    if exit_code == 1 { expect output("read s") == "" }
  })
}

// The event d makes a rule, and then dissolves another. With so small a cache, pages are written
// between the steps of that cascade, so the faults fall inside it.
test "a kill during a cascade leaves no dangling rule" with scenarios {
  set_time_limit(120s)
  with_store(() => {
    _ = output("append s", "a\nb\nc\nd\nb\nc\na\nb\nc\n")

    // The event c starts no cascade, so the extra writes for d are made during one.
    cramped = "--cache-pages 2 append s"
    expect early_writes(cramped, "d") > early_writes(cramped, "c") + 10
    expect early_writes("append s", "d") == 0

    check_all_or_nothing(cramped, input: "d\n", reads: state)
  })
}

test "an append to a full disk says so, and leaves nothing behind" with scenarios {
  with_store(() => {
    _ = output("append s trip")
    set_disk_fault(:full)
    result = run_command("append s trip")
    expect result.exit_code == 1 and result.stderr.contains("full")
    expect output("read s") == trip and read_file_bytes("s/journal.draft") is none
    set_disk_fault(:ok)
  })
}

test "an append whose events stay in the journal warns, and succeeds" with scenarios {
  with_store(() => {
    // There's room for the journal of ten pages, but not for a second copy of them.
    main_host().edit_disk(disk => disk.free_bytes = 12 * page.size)
    result = run_command("append s trip")
    expect result.exit_code == 0 and result.stdout == "appended 5 events, for a total of 5\n"
    expect result.stderr.starts_with("reprise: the events are safe, but still in the journal: ")
    expect result.stderr.contains("full") and result.stderr.lines().size == 1
    expect read_file_bytes("s/journal") is not none
    expect output("read s") == trip and output("check s") == "ok\n"

    main_host().edit_disk(disk => disk.free_bytes = 100 * page.size)
    _ = output("append s trip")
    expect read_file_bytes("s/journal") is none and output("read s") == trip + trip
  })
}
