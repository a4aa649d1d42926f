#!/bin/sh
# A reader that's stuck on a full pipe mustn't hang an append, since the append may be what has to
# empty that pipe.
set -eu

seq 100000 > numbers
"$PROGRAM" init store
"$PROGRAM" append store numbers

# The first append commits while the reader is stuck, and the second starts while it still is.
"$PROGRAM" read store | {
  read -r _
  echo bell | timeout 40 "$PROGRAM" append store
  test -f store/journal
  timeout 40 "$PROGRAM" append store
}

{ cat numbers; echo bell; tail -n +2 numbers; } > expected
"$PROGRAM" read store | cmp - expected
"$PROGRAM" check store

# A search that's stuck part way goes on with the commit that it opened.
yes bell | head -n 100000 > bells
"$PROGRAM" init bells-store
"$PROGRAM" append bells-store bells
"$PROGRAM" --cache-pages 1 find bells-store bell bell | {
  read -r first
  timeout 40 "$PROGRAM" append bells-store bells > /dev/null
  echo "$first"
  cat
} > found
seq 0 99998 | cmp - found
