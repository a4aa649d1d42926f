# Functions that the scripts share. This has no #! line, so it isn't run as a test.

# Runs a command that has to exit with the code that's given first.
expect_exit() {
  wanted=$1
  shift
  note_exit "$@"
  test $code = "$wanted"
}

# Runs a command that may fail, and leaves its exit code in $code.
note_exit() {
  code=0
  "$@" || code=$?
}

# Waits up to 30 seconds for a test to pass, such as `-f FILE`.
wait_until() {
  for _ in $(seq 300); do
    if test "$@"; then return; fi
    sleep 0.1
  done

  echo "gave up waiting for: test $*" >&2
  return 1
}

# Kills the latest background command after this many milliseconds, unless it has ended by then.
# Leaves 0 in $code if it succeeded, and 137 if it was killed.
kill_after() {
  sleep "$(printf '0.%03d' "$1")"
  kill -KILL $! 2> /dev/null || true
  note_exit wait $! 2> /dev/null
  test $code = 0 || test $code = 137
}
