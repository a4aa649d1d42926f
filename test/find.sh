#!/bin/sh
# Compares what find prints for ten years of trips with the answers of ordinary tools.
set -eu
export LC_ALL=C

awk -v days=3650 -f "$(dirname "$0")/funicular.awk" > events
"$PROGRAM" init store
"$PROGRAM" append store events

# Each place where a fault occurs, with its day and the events on either side.
awk '
  waiting { print waiting "\t" $0; waiting = "" }
  $0 == "power-on" { day++ }
  $0 == "fault-5" { waiting = NR - 1 "\t" day "\t" previous }
  { previous = $0 }' events > faults
"$PROGRAM" find store fault-5 --marker power-on --context 1 | cmp - faults

# Millions of positions, in both orders.
grep -nx bell events | awk -F : '{ print $1 - 1 }' > expected
"$PROGRAM" find store bell | cmp - expected
"$PROGRAM" find store bell --backward | tac | cmp - expected

# A trip that the rules split in several ways, and a run of thousands of events.
"$PROGRAM" read store --from 55366 --count 21 > trip
test "$("$PROGRAM" find store --total < trip)" = 108796
test "$("$PROGRAM" find store --limit 1 < trip)" = 45
test "$("$PROGRAM" read store --from 8000000 --count 20000 | "$PROGRAM" find store)" = 8000000
