// Pages and journals that are damaged, out of date or restored from a backup.
import server/scenarios { CommandResult, remove_file, run_command, start_command, wait, write_file }
import ../main { with_events, with_store }
import ../page
import ../samples { Piece, stream_of }
import ./helpers {
  append_to_journal, as_lines, expect_journal_to_be_refused, failure, is_true_to, output,
  reports_damage, saved_pages, trip,
}
import ./mixtures { Snapshot, Swap, expect_no_mixed_answer, mixture, snapshot, with_page_from }

test "a damaged page is reported, and never read as events" with scenarios {
  with_store(() => {
    _ = output("append s", trip + trip)
    whole = saved_pages()
    for number in 0..whole.size / page.size {
      var bytes = copy whole
      bytes[number * page.size + 20] ^= 1
      write_file("s/pages", bytes)

      reported = failure(3, "the store is damaged: page {number} of s/pages fails its checksum")
      expect run_command("check s") == reported

      // Reading doesn't need the indexes.
      printed = run_command("read s")
      expect printed == reported or printed == CommandResult { stdout: trip + trip }

      expect is_true_to(
        run_command("find s bell --context 1"),
        "1\tdoor-close\tbrake-off\n6\tdoor-close\tbrake-off\n",
      )
    }
  })
}

test "a page that an append failed to write is reported, and never read as events" with scenarios {
  (first, second) = ("door\nbell\nbrake\ngo\n", "bell\nbrake\nstop\n")
  with_store(() => {
    _ = output("append s", first)
    earlier = saved_pages()
    _ = output("append s", second)
    later = saved_pages()

    for number in 0..later.size / page.size {
      mixed = with_page_from(later, earlier, number)
      if mixed == later { continue }

      write_file("s/pages", mixed)
      expect is_true_to(run_command("read s"), first + second)
      expect is_true_to(run_command("count s"), "2\tbell\n2\tbrake\n1\tdoor\n1\tgo\n1\tstop\n")
      expect reports_damage(run_command("check s"))
    }
  })
}

test "no command answers from a mixture of commits, and check reports every one" (
  batches: [List<Piece>; 3],
  base: u8,
  swaps: List<Swap>,
) with scenarios {
  set_time_limit(120s)
  with_store(() => {
    var history: List<Snapshot> = [snapshot()]
    for number, batch in batches {
      _ = output("append s", "day {number}\n{as_lines(stream_of(batch))}")
      history.push(snapshot())
    }

    expect_no_mixed_answer(mixture(history, base, swaps), history)
  })
}

test "an append beside a journal that can't be read reports it" with scenarios {
  with_events(trip, () => {
    write_file("s/journal", "not a journal\n")
    expect run_command("append s", "go\n")
      == failure(3, "the store is damaged: s/journal has a broken list of pages")
  })
}

test "a journal is refused beside pages that were restored from a backup" with scenarios {
  with_store(() => {
    _ = output("append s", "door\nbell\n")
    backup = saved_pages()
    _ = output("append s", "stop\nalarm\n")
    append_to_journal(List.filled_by(400, i => "{i}\n").join(""))
    write_file("s/pages", backup)

    expect_journal_to_be_refused()
    remove_file("s/journal")
    expect output("read s") == "door\nbell\n"
  })
}

test "an append is refused if a backup is restored while it runs" with scenarios {
  with_store(() => {
    _ = output("append s", "door\nbell\n")
    backup = saved_pages()
    _ = output("append s", "stop\nalarm\n")

    process = start_command("append s")
    process.type_text("door\n")
    wait(1s)
    write_file("s/pages", backup)
    process.close_input()
    expect process.wait_for_exit(1m) == 1
    expect process.stderr()
      == "reprise: nothing was appended, since the pages were replaced meanwhile\n"
    expect output("read s") == "door\nbell\n"
  })
}
