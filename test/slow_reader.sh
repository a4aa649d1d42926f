#!/bin/sh
# A reader that's stuck on a full pipe mustn't hang an append, since the append may be what has to
# empty that pipe.
set -eu

seq 100000 > numbers
"$PROGRAM" init store
"$PROGRAM" append store numbers

# The first append commits while the reader is stuck, and the second starts while it still is.
"$PROGRAM" read store | {
  read -r _
  echo bell | timeout 40 "$PROGRAM" append store
  test -f store/journal
  timeout 40 "$PROGRAM" append store
}

{ cat numbers; echo bell; tail -n +2 numbers; } > expected
"$PROGRAM" read store | cmp - expected
"$PROGRAM" check store
