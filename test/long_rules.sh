#!/bin/sh
# Noise doesn't compress, so it makes a very long top rule, and repeating it moves all of those
# symbols to another rule. The store is several times the size of the cache.
set -eu

awk 'BEGIN { s = 1; for (i = 0; i < 1000000; i++) { s = s * 16807 % 2147483647; print s % 5000 } }' > noise
"$PROGRAM" init store
for round in 0 1; do
  "$PROGRAM" --cache-pages 2048 append store noise
  "$PROGRAM" check store
  for offset in 0 1 333333 999990; do
    tail -n +$((offset + 1)) noise | head -n 10 > expected
    "$PROGRAM" read store --from $((round * 1000000 + offset)) --count 10 | cmp - expected
  done
done

cat noise noise > expected
"$PROGRAM" read store | cmp - expected

grep -nx 77 expected | awk -F : '{ print $1 - 1 }' > positions
"$PROGRAM" --cache-pages 64 find store 77 | cmp - positions
"$PROGRAM" read store --from 999000 --count 5000 | "$PROGRAM" find store | grep -qx 999000
