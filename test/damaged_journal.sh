#!/bin/sh
# A byte of a journal goes bad while it waits to be copied.
set -eu
. "$(dirname "$0")/helpers.sh"

yes bell | head -n 200000 > bells
"$PROGRAM" init s
"$PROGRAM" append s bells

# The lock stands for a slow reader.
echo go | flock -s s/pages "$PROGRAM" append s
printf X | dd of=s/journal bs=1 seek=5000 conv=notrunc 2> /dev/null
cp -r s before

for command in 'append s' 'rename s bell ding'; do
  expect_exit 3 "$PROGRAM" $command < /dev/null
  diff -r before s
done

rm s/journal
"$PROGRAM" read s | cmp - bells
