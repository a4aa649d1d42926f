// Commands that run at the same time.
import tasks
import server/scenarios { check_concurrent }
import ../main { with_store }
import ./helpers { append_to_journal, output, state, trip }

table Concurrent | arguments: Str {
  append         | "append s trip"
  append_once    | "append s --at 5 trip"
  rename         | "rename s bell brake-on"
  read           | "read s"
  find           | "find s bell --marker door-open --context 9"
  check          | "check s"
}

test "two commands at once act as if one ran after the other" with scenarios {
  set_time_limit(120s)
  (first, second) = (each(Concurrent.all), each(Concurrent.all))
  with_store(() => {
    _ = output("append s trip")
    check_concurrent(first.arguments, second.arguments, reads: state)
  })
}

test "appends at the same time each go in whole" with scenarios {
  with_store(() => {
    simulate(only: [], () => {
      _ = tasks.map_index(3, i => output("append s", "{i}\n{trip}"))
    })

    batches = output("read s").split_text(trip).list().sorted()
    expect batches == ["", "0\n", "1\n", "2\n"]
    expect output("check s") == "ok\n"
  })
}

test "an append that finds a journal can run beside any other command" with scenarios {
  set_time_limit(120s)
  other = each(Concurrent.all)
  with_store(() => {
    append_to_journal(trip)
    check_concurrent(other.arguments, "append s trip", reads: state)
  })
}
