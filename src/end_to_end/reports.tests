// The commands `count`, `routines`, `rules` and `stats`.
import server/scenarios
import ../main { with_store }
import ./helpers { output, saved_pages, trip }

test "events are counted, with the commonest first and ties by name" with scenarios {
  with_store(() => {
    expect output("count s") == ""
    _ = output("append s", "{trip.repeat(3)}brake-on\n")
    expect output("count s") == "4\tbrake-on\n3\tbell\n3\tbrake-off\n3\tdoor-close\n3\tdoor-open\n"
    expect output("count s --from 4 --count 2") == "1\tdoor-close\n1\tdoor-open\n"
    expect output("count s --event bell --from 2") == "2\n"
    expect output("count s --event whistle") == "0\n"
  })
}

test "routines are listed, and the rules behind them" with scenarios {
  heading = "rule\ttimes\tlength\tfirst\tevents\n"
  with_store(() => {
    expect output("rules s") == "#0 =\n" and output("routines s") == heading

    _ = output("append s", "a\nb\nc\nd d\nb\nc\na\nb\nc\nd d\n")
    expect output("rules s") == "#0 = #3 #1 #3\n#1 = b c\n#3 = a #1 \"d d\"\n"

    (short, long) = ("#1\t3\t2\t1\tb c\n", "#3\t2\t4\t0\ta b c \"d d\"\n")
    expect output("routines s") == heading + short + long
    expect output("routines s --top 1") == heading + short
    expect output("routines s --min-length 3") == heading + long
    expect output("routines s --min-length 3 --show 2") == "{heading}#3\t2\t4\t0\ta b ...\n"
    expect output("routines s --min-length 3 --show 0") == "{heading}#3\t2\t4\t0\t...\n"
    expect output("routines s --from 2 --count 7") == "{heading}#1\t2\t2\t4\tb c\n"
  })
}

test "stats gives the sizes" with scenarios {
  with_store(() => {
    expect output("stats s") == "events\t0\nkinds\t0\nrules\t0\nsymbols\t0\nbytes\t4096\n"
    _ = output("append s", trip + trip)
    bytes = saved_pages().size
    expect output("stats s") == "events\t10\nkinds\t5\nrules\t1\nsymbols\t7\nbytes\t{bytes}\n"
  })
}
