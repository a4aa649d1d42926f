// The command `find`.
import server/scenarios { CommandResult, read_file_bytes, run_command, start_command, wait }
import ../main { with_events, with_store }
import ../plain { positions_of }
import ../samples { Letter, Piece, RunChoice, pick_run, pick_stretch, stream_of }
import ./helpers { as_lines, failure, output, saved_pages }

const three_days = """
  new-day\ndoor\nbell\nbell\nbell\ngo
  new-day\ndoor\nbell\nbell\ngo\nfault 7
  new-day\ndoor\nbell\nbell

  """

test "a run is found wherever it begins, even where two overlap" with scenarios {
  with_events(three_days, () => {
    expect output("find s bell bell") == "2\n3\n8\n14\n"
    expect output("find s", "fault 7\nnew-day\n") == "11\n"
    expect output("find s", three_days) == "0\n"
    expect output("find s go", "half a li") == "5\n10\n"

    expect output("find s bell bell --from 3 --count 12") == "3\n8\n"
    expect output("find s bell bell --from 3 --count 12 --total") == "2\n"
    expect output("find s bell bell --backward --skip 1 --limit 2") == "8\n3\n"
    expect output("find s bell bell --skip 3 --limit {Int.max_value()}") == "14\n"
  })
}

test "markers are counted from the start of the store up to each position" with scenarios {
  with_events(three_days, () => {
    expect output("find s --backward --skip 1 --limit 1 --marker new-day", "new-day\ndoor\n")
      == "6\t2\n"
    expect output("find s go new-day --marker new-day") == "5\t1\n"
    expect output("find s bell bell --from 3 --marker bell") == "3\t2\n8\t4\n14\t6\n"
    expect output("find s go --marker whistle") == "5\t0\n10\t0\n"
  })
}

test "the context is quoted, may be outside the stretch, and ends with the store" with scenarios {
  with_events(three_days, () => {
    expect output("find s door bell bell --from 1 --marker new-day --context 2")
      == "1\t1\tnew-day\tbell go\n7\t2\tgo new-day\tgo \"fault 7\"\n13\t3\t\"fault 7\" new-day\t\n"
    expect output("find s go --context 0") == "5\t\t\n10\t\t\n"
    expect output("find s --context {Int.max_value()}", three_days) == "0\t\t\n"
  })
}

test "finding nothing is no failure, and changes nothing" with scenarios {
  with_events(three_days, () => {
    before = saved_pages()
    for nowhere in ["go fault", "go go", "bell --from 16", "bell bell --from 2 --count 1"] {
      expect output("find s {nowhere}") == "" and output("find s {nowhere} --total") == "0\n"
    }

    expect output("find s", three_days + "bell\n") == ""
    expect output("find s bell --limit 0") == ""
    expect output("find s bell --backward --skip {Int.max_value()}") == ""
    expect saved_pages() == before and read_file_bytes("s/journal") is none

    expect run_command("init t") == CommandResult {}
    expect output("find t bell") == "" and output("find t bell --total") == "0\n"
  })
}

test "find refuses half a line, no run, a stretch past the end and a total in order"
    with scenarios {
  with_events(three_days, () => {
    expect run_command("find s", "door\nbell")
      == failure(1, "nothing was looked for, since the last line has no line feed")
    expect run_command("find s --total", "")
      == failure(1, "nothing was looked for, since the input is empty")

    for past in ["bell --from 17", "whistle --count 17 --total", "bell --count 17 --limit 0"] {
      expect run_command("find s {past}") == failure(1, "that goes past the end, which is at 16")
    }

    for option in ["--backward", "--skip 0", "--limit 9", "--marker go", "--context 0"] {
      refused = run_command("find s bell --total {option}")
      expect refused.exit_code == 2 and refused.stdout == ""
    }

    for option in ["--from", "--count", "--skip", "--limit", "--context"] {
      expect run_command("find s bell {option} -1").exit_code == 2
    }
  })
}

test "a find that's waiting for its run holds up no append" with scenarios {
  with_store(() => {
    process = start_command("find s")
    process.type_text("bell\n")
    wait(1s)
    _ = output("append s trip")
    expect read_file_bytes("s/journal") is none

    process.close_input()
    expect process.wait_for_exit(1m) == 0 and process.stdout() == "1\n"
  })
}

// Options for `find`, with numbers that are small enough to matter.
type Few = Int where 0 <= it <= 6
type FindOptions { is_backward: Bool, skip: Few?, limit: Few?, marker: Letter?, context: Few? }

fn FindOptions.text(self) -> Text {
  var text = if @is_backward { "--backward" } else { "" }
  if @skip is some(skip) { text.add(" --skip {skip}") }
  if @limit is some(limit) { text.add(" --limit {limit}") }
  if @marker is some(marker) { text.add(" --marker {marker.name}") }
  if @context is some(context) { text.add(" --context {context}") }
  text
}

fn FindOptions.plain_answer(self, events: [Text], run: [Text], positions: [Int]) -> Text {
  var answer = ""
  for index, at in if @is_backward { positions.reversed() } else { copy positions } {
    rank = index - (@skip else 0)
    if rank < 0 or rank >= (@limit else positions.size) { continue }

    answer.add("{at}")
    if @marker is some(marker) {
      answer.add("\t{events[..at + 1].count(event => event == marker.name)}")
    }

    if @context is some(context) {
      answer.add("\t{events[..at].last_items(context).join(" ")}")
      answer.add("\t{events[at + run.size..].first_items(context).join(" ")}")
    }

    answer.add("\n")
  }

  answer
}

test "find agrees with a plain list, whatever its options" (
  first: List<Piece>,
  rest: List<Piece>,
  choice: RunChoice,
  from: u16,
  count: u16,
  options: FindOptions,
) with scenarios {
  events = stream_of(first + rest)
  cut = stream_of(first).size
  run = pick_run(events, choice)
  with_store(() => {
    _ = output("append s", as_lines(events[..cut]))
    _ = output("append s", as_lines(events[cut..]))
    for picked in [
      pick_stretch(events.size, from, count),
      pick_stretch(events.size, 0, u16(events.size)),
    ] {
      find = "find s --from {picked.from} --count {picked.count}"
      inside = events[picked.from..picked.from + picked.count]
      positions = positions_of(run, inside).map(at => picked.from + at)
      expect output("{find} --total {run.join(" ")}") == "{positions.size}\n"
      expect output("{find} {options.text()}", as_lines(run))
        == options.plain_answer(events, run, positions)
    }
  })
}
