// The command `append`, when nothing goes wrong with the machine.
import server/scenarios { read_file_bytes, run_command, write_file }
import ../main { with_store }
import ./helpers { failure, output, saved_pages, trip }

test "events are appended from a file or from standard input, and read back" with scenarios {
  with_store(() => {
    expect output("read s") == ""
    expect output("append s trip") == "appended 5 events, for a total of 5\n"
    expect output("append s", trip) == "appended 5 events, for a total of 10\n"
    expect output("append s", "") == "appended 0 events, for a total of 10\n"
    expect output("append s", "alarm\n") == "appended 1 event, for a total of 11\n"
    expect output("read s") == "{trip}{trip}alarm\n"
    expect output("read s --from 4 --count 2") == "door-open\ndoor-close\n"
    expect output("read s --from 11") == ""
  })
}

test "every byte of a line is kept" with scenarios {
  odd = "\u{feff}a\r\n\n \n\t\u{0}é\n{"x".repeat(10_000)}\n"
  with_store(() => {
    _ = output("append s", odd + odd)
    expect output("read s") == odd + odd
    expect output("find s", odd) == "0\n5\n" and output("find s", "\n") == "1\n6\n"
    expect output("find s", "a\r\n") == "" and output("find s", "\u{feff}a\n") == ""
  })
}

test "an input that ends in half a line is refused whole" with scenarios {
  refusal = failure(1, "nothing was appended, since the last line has no line feed")
  with_store(() => {
    expect output("append s", "door\nbell\n") == "appended 2 events, for a total of 2\n"
    expect run_command("append s", "brake\ngo\ndoor-cl") == refusal

    write_file("log", "brake\r")
    expect run_command("append s log --at 2") == refusal

    expect output("append s --at 2", "") == "appended 0 events, for a total of 2\n"
    expect output("append s --at 2", "brake\ndoor-close\n\n")
      == "appended 3 events, for a total of 5\n"
    expect output("read s") == "door\nbell\nbrake\ndoor-close\n\n"
    expect output("count s") == "1\t\n1\tbell\n1\tbrake\n1\tdoor\n1\tdoor-close\n"
  })
}

// The long piece makes lines that cross the reader's chunks, or end exactly where one does.
table LogPiece    | text: Str | times: Int {
  line_feed       | "\n"      | 1
  carriage_return | "\r"      | 1
  letter          | "a"       | 1
  long_word       | "b"       | 4095
}

test "wherever a log is cut, an append adds exactly its bytes or changes nothing" (
  pieces: List<LogPiece>,
  is_file: Bool,
  is_cramped: Bool,
) with scenarios {
  log = pieces.map(piece => piece.text.repeat(piece.times)).join("")
  append = if is_cramped { "--cache-pages 1 append s" } else { "append s" }
  with_store(() => {
    _ = output("append s trip")
    before = saved_pages()
    write_file("log", log)
    result = if is_file { run_command("{append} log") } else { run_command(append, log) }

    if log.is_empty() or log.ends_with("\n") {
      expect result.exit_code == 0 and output("read s") == trip + log
    } else {
      expect result.exit_code == 1 and result.stdout == ""
      expect saved_pages() == before
    }

    expect read_file_bytes("s/journal") is none and read_file_bytes("s/journal.draft") is none
  })
}

test "an append that names its position can be repeated safely" with scenarios {
  with_store(() => {
    _ = output("append s trip --at 0")
    expect run_command("append s trip --at 0")
      == failure(1, "nothing was appended, since the end is at 5")
    expect output("read s") == trip
  })
}
