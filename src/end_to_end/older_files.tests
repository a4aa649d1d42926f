// Each kind of older file is read, changed and judged. "Older files" in README.md names them.
import server/scenarios {
  CommandResult, check_all_or_nothing, read_file_bytes, remove_file, run_command, write_file,
}
import ../golden {
  SharingCommit, merged_trips, pages_before_sharing, pages_with_alias, unstamped_pages,
  unversioned_events, unversioned_journal, unversioned_pages,
}
import ../header { Header }
import ../main { with_store }
import ../page
import ../samples { Piece, stream_of }
import ./helpers {
  as_lines, expect_journal_to_be_refused, failure, output, reports_damage, saved_pages, state, trip,
  unknown_name,
}
import ./mixtures {
  Snapshot, Swap, expect_no_mixed_answer, mixture, page_of, snapshot, with_page_from,
}

fn with_unversioned_store(scene: fn()) {
  with_store(() => {
    write_file("s/pages", unversioned_pages)
    write_file("s/journal", unversioned_journal)
    scene()
  })
}

fn is_converted() -> Bool { not saved_pages().starts_with("reprise store 1\n") }

fn header_of(pages: [u8]) -> Header { header.decode(pages[..page.size], "pages") }

// Returns the pages as an unversioned store would have had them.
fn without_versions(pages: [u8]) -> List<u8> {
  found = header_of(pages)
  var unversioned = Header { ..found, list_version: page.unversioned }.encode()
  for number in 1..found.page_count {
    var bytes = copy (page_of(pages, Int(number)) else panic("the header counts this page"))
    page.seal(number, page.unversioned, edit bytes)
    unversioned.append(bytes)
  }

  unversioned
}

// Returns the pages once those of the journal's that `is_copied` picks by number are in place.
fn with_pages_of(take pages: List<u8>, journal: [u8], is_copied: fn(Int) -> Bool) -> List<u8> {
  // A journal's pages are followed by their numbers, and at last by their count and a checksum.
  count = Int(journal.load_le32(journal.size - 8))
  for place in 0..count {
    number = Int(journal.load_le32(count * page.size + place * 4))
    if not is_copied(number) { continue }

    pages[number * page.size..(number + 1) * page.size].copy_from(
      journal[place * page.size..(place + 1) * page.size]
    )
  }

  pages
}

fn expect_journal_to_be_finished(events: Str) {
  expect output("read s") == events and output("check s") == "ok\n"
  _ = output("append s trip")
  expect read_file_bytes("s/journal") is none
  expect output("read s") == events + trip and output("check s") == "ok\n"
}

// The layout and the hashes are written by hand, so only this notices a change to them.
test "an unstamped store can be read and added to" with scenarios {
  numbers = List.filled_by(200, i => "{i}\n").join("")
  with_store(() => {
    write_file("s/pages", unstamped_pages)
    expect run_command("check s") == CommandResult { stdout: "ok\n" }
    _ = output("append s", numbers)
    expect output("read s") == "{numbers}{numbers}7\n8\n{numbers}"
    expect output("check s") == "ok\n"
  })
}

test "an unversioned store and its journal are read, and converted only by adding events"
    with scenarios {
  with_unversioned_store(() => {
    expect output("read s") == unversioned_events and output("check s") == "ok\n"
    expect output("stats s").ends_with("bytes\t{unversioned_pages.size}\n")
    expect output("find s bell brake --marker go --context 1") == "1\t0\tdoor\tgo\n4\t1\tgo\tstop\n"
    expect saved_pages() == unversioned_pages
      and read_file_bytes("s/journal") == unversioned_journal

    expect output("append s", "") == "appended 0 events, for a total of 7\n"
    expect run_command("append s", "door\ndoor-cl").exit_code == 1
    expect output("read s") == unversioned_events and not is_converted()

    _ = output("append s trip")
    expect output("read s") == unversioned_events + trip
      and output("check s") == "ok\n"
      and is_converted()
  })
}

test "a rename converts an unversioned store, unless it's refused" with scenarios {
  name = each("ding", "go", "bell")
  with_unversioned_store(() => {
    expect run_command("rename s whistle ding") == failure(1, unknown_name)
    expect run_command("rename s bell 'a\nb'").exit_code == 1
    expect output("read s") == unversioned_events and not is_converted()

    expect output("rename s bell {name}") == "renamed 2 events\n"
    expect output("read s") == unversioned_events.replace("bell", name)
    expect output("check s") == "ok\n" and is_converted()
  })
}

test "whatever fails, an unversioned store is converted whole or not at all" with scenarios {
  set_time_limit(120s)
  has_journal = each(true, false)
  with_unversioned_store(() => {
    if not has_journal { _ = output("append s", "") }
    check_all_or_nothing("append s", input: "go\n", reads: state)
  })
}

test "whatever fails, a rename in an unversioned store happens whole or not at all" with scenarios {
  set_time_limit(120s)
  with_unversioned_store(() => check_all_or_nothing("rename s stop go", reads: state))
}

test "once a store is converted, no page from before that is read" (
  batches: [List<Piece>; 3],
  base: u8,
  swaps: List<Swap>,
) with scenarios {
  set_time_limit(120s)
  with_store(() => {
    var history = List<Snapshot>()
    for number, batch in batches {
      _ = output("append s", "day {number}\n{as_lines(stream_of(batch))}")
      write_file("s/pages", without_versions(saved_pages()))
      history.push(snapshot())
    }

    // An event that's already known leaves most of the pages with the contents that they had.
    _ = output("append s", "day 0\n")
    history.push(snapshot())
    expect_no_mixed_answer(mixture(history, 3, swaps), history)

    // The file may have kept its old length too.
    two = [history[Int(base) % 3], history[3]]
    expect_no_mixed_answer(mixture(two, 0, swaps), two)
  })
}

test "an unversioned store that's already a mixture isn't converted, or added to" with scenarios {
  with_unversioned_store(() => {
    _ = output("append s", "")
    later = saved_pages()

    // The two headers differ only in their stamps, on which no answer depends.
    for number in 1..later.size / page.size {
      mixed = with_page_from(later, unversioned_pages, number)
      if mixed == later { continue }

      write_file("s/pages", mixed)
      expect reports_damage(run_command("append s", "go\n"))
      expect reports_damage(run_command("rename s stop halt"))
      expect saved_pages() == mixed and read_file_bytes("s/journal") is none
    }
  })
}

test "an unversioned journal is refused beside later unversioned pages" with scenarios {
  with_unversioned_store(() => {
    _ = output("append s", "")
    stamps = header_of(saved_pages()).stamps
    _ = output("append s", "go\n")

    // The later commit would have shared the journal's stamps, had it carried that over.
    var later = saved_pages()
    later[..page.size].copy_from(Header { ..header_of(later), stamps }.encode())
    write_file("s/pages", without_versions(later))
    write_file("s/journal", unversioned_journal)
    expect_journal_to_be_refused()

    remove_file("s/journal")
    expect output("read s") == "{unversioned_events}go\n"
  })
}

test "a journal with shared stamps is refused beside the pages of a later commit" with scenarios {
  (left, copied) = (each(SharingCommit.all), each(SharingCommit.all))
  with_store(() => {
    write_file("s/pages", with_pages_of(pages_before_sharing, copied.journal, _ => true))
    write_file("s/journal", left.journal)

    // Nothing tells which way round a plain rename went, so it's the pages that are kept.
    if Int(left) < Int(copied) or (left == :rename and copied == :merge) {
      expect_journal_to_be_refused()
      remove_file("s/journal")
      expect output("read s") == copied.events and output("check s") == "ok\n"
    } else {
      expect_journal_to_be_finished(left.events)
    }
  })
}

test "a journal with shared stamps is finished wherever a copying was cut short" with scenarios {
  (left, copied) = (each(SharingCommit.all), each(SharingCommit.all))
  if Int(left) < Int(copied) { return }

  with_store(() => {
    for cut in 1..pages_before_sharing.size / page.size {
      // A kill leaves the first pages copied, but a power cut may leave just the last.
      for is_first in [true, false] {
        pages = with_pages_of(pages_before_sharing, copied.journal, at => (at < cut) == is_first)
        write_file("s/pages", pages)
        write_file("s/journal", left.journal)
        expect_journal_to_be_finished(left.events)
      }
    }
  })
}

test "a store that already has an alias is read and changed" with scenarios {
  more = each("", "go\n", "bell\ndoor\nbell\n", merged_trips)
  name = each("ding", "door")
  with_store(() => {
    write_file("s/pages", pages_with_alias)
    expect output("rules s").ends_with("#3 = #2\n")
    expect output("read s") == merged_trips and output("check s") == "ok\n"

    _ = output("append s", more)
    expect output("read s") == merged_trips + more and output("check s") == "ok\n"
    _ = output("rename s bell {name}")
    expect output("read s") == (merged_trips + more).replace("bell", name)
    expect output("check s") == "ok\n"
  })
}
