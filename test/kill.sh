#!/bin/sh
# Kills real appends at different moments. Each has to happen whole or not at all.
set -eu
. "$(dirname "$0")/helpers.sh"

awk -v days=5 -f "$(dirname "$0")/funicular.awk" > batch
"$PROGRAM" init store
: > expected

# This kill is sure to come after pages have been written, since the input never ends.
mkfifo input
"$PROGRAM" --cache-pages 8 append store < input &
exec 3> input
cat batch >&3
wait_until -s store/journal.draft
kill -KILL $!
wait $! 2> /dev/null || test $? = 137
exec 3>&-
test -s store/journal.draft
"$PROGRAM" check store > /dev/null
"$PROGRAM" read store | cmp - expected

for delay in $(seq 1 3 120); do
  # With so small a cache, pages are written in the middle of cascades.
  "$PROGRAM" --cache-pages 8 append store batch > /dev/null &
  kill_after "$delay"

  "$PROGRAM" check store > /dev/null
  "$PROGRAM" read store > found
  if [ $code = 0 ] || ! cmp -s found expected; then cat batch >> expected; fi
  cmp found expected
done

"$PROGRAM" append store batch
cat batch >> expected
"$PROGRAM" read store | cmp - expected
test "$(ls store)" = pages
