#!/bin/sh
# Merges an old code into its new name, and kills real merges at different moments.
set -eu
. "$(dirname "$0")/helpers.sh"
export LC_ALL=C

# The logger wrote r3 for door-open in the first of two years.
awk -v days=730 -f "$(dirname "$0")/funicular.awk" > events
sed '1,1600000s/^door-open$/r3/' events > logged
"$PROGRAM" init store
"$PROGRAM" append store logged

state() { "$PROGRAM" count "$1" && "$PROGRAM" rules "$1"; }
state store > before
cp -r store merged
test "$("$PROGRAM" rename merged r3 door-open)" = "renamed $(grep -cx r3 logged) events"
"$PROGRAM" read merged | cmp - events
test "$("$PROGRAM" rules merged | awk 'NF < 4')" = ''
state merged > after

for delay in $(seq 1 5 150); do
  rm -r merged
  cp -r store merged

  # With so small a cache, pages are written in the middle of the merge.
  "$PROGRAM" --cache-pages 8 rename merged r3 door-open > /dev/null &
  kill_after "$delay"

  "$PROGRAM" check merged > /dev/null
  state merged > found
  if [ $code = 0 ] || ! cmp -s found before; then cmp found after; fi
done
