#!/bin/sh
# Tries the built program, $PROGRAM, on real files. It runs in an empty folder.
set -eu
. "$(dirname "$0")/helpers.sh"

"$PROGRAM" init store
printf 'door\nbell\n\377 not UTF-8\r\ndoor\nbell\n' > events
"$PROGRAM" append store events
"$PROGRAM" read store | cmp - events

# A name is only bytes to find, and never a file or, after --, an option.
test "$("$PROGRAM" find store bell "$(printf '\377 not UTF-8\r')" --marker "$(printf '\377')")" = "$(printf '1\t0')"
for name in '' / .. - --total "$(printf 'door\nbell')"; do
  test "$("$PROGRAM" find store --total -- "$name")" = 0
done

# So it is to rename.
for name in '' / .. - --total events "$(printf '\376')"; do
  test "$("$PROGRAM" rename store -- bell "$name")" = 'renamed 2 events'
  test "$("$PROGRAM" read store --from 4)" = "$name"
  "$PROGRAM" rename store -- "$name" bell
done

# A store can be fed from itself.
"$PROGRAM" read store | "$PROGRAM" append store
cat events events > twice
"$PROGRAM" read store | cmp - twice
test "$(ls store)" = pages

# The exit code says what became of the events, even if there's no room for the output.
"$PROGRAM" append store events > /dev/full 2> warning
grep -q 'the events are safe' warning
"$PROGRAM" append store events > /dev/full 2>&1
cat twice twice > expected
"$PROGRAM" read store | cmp - expected
for command in read count 'count --event bell' routines rules stats check; do
  expect_exit 1 "$PROGRAM" $command store > /dev/full 2> /dev/null
done

expect_exit 1 "$PROGRAM" find store bell > /dev/full 2> /dev/null

"$PROGRAM" rename store bell ding > /dev/full 2> warning
grep -q 'the rename is safe' warning
test "$("$PROGRAM" count store --event ding)" = 8
