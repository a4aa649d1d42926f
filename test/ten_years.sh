#!/bin/sh
# Stores ten years of trips, and compares each command's answer with that of ordinary tools.
set -eu
. "$(dirname "$0")/helpers.sh"
export LC_ALL=C

awk -v days=3650 -f "$(dirname "$0")/funicular.awk" > events
total=$(($(wc -l < events)))

"$PROGRAM" init store
split -l 2000000 events part-
for part in part-*; do
  cp store/pages earlier
  "$PROGRAM" append store "$part"
done

"$PROGRAM" check store
"$PROGRAM" read store | cmp - events
test $(($(wc -c < store/pages) * 10)) -lt $(($(wc -c < events)))

count_lines() {
  awk '{ times[$0]++ } END { for (name in times) print times[name] "\t" name }' | sort -k1,1nr -k2
}

"$PROGRAM" count store > counts
count_lines < events | cmp - counts

for from in 0 1234567 $((total - 100000)); do
  tail -n +$((from + 1)) events | head -n 100000 > expected
  "$PROGRAM" read store --from $from --count 100000 | cmp - expected
  "$PROGRAM" count store --from $from --count 100000 > counts
  count_lines < expected | cmp - counts
done

# Pages from before the last append are put back, one at a time, as if their writes were dropped.
mkdir mixed
head -n 100000 events > expected
for page in $(seq 0 37 $(($(wc -c < earlier) / 4096 - 1))); do
  cp store/pages mixed/pages
  dd if=earlier of=mixed/pages bs=4096 skip=$page seek=$page count=1 conv=notrunc 2> /dev/null
  if cmp -s store/pages mixed/pages; then continue; fi

  expect_exit 3 "$PROGRAM" check mixed 2> /dev/null

  note_exit "$PROGRAM" read mixed --count 100000 > found 2> /dev/null
  if [ $code = 0 ]; then
    cmp found expected
  else
    test $code = 3
    head -c $(($(wc -c < found))) expected | cmp - found
  fi
done

# A routine is where the listing says that it first occurs.
"$PROGRAM" routines store --top 1 --min-length 40 --show 1000 | tail -n 1 > routine
cut -f 5 routine | tr ' ' '\n' > expected
"$PROGRAM" read store --from "$(cut -f 4 routine)" --count "$(cut -f 3 routine)" | cmp - expected

# The spec's two rules about the grammar, without the program's own audit.
"$PROGRAM" rules store | awk '
  {
    defined[$1] = 1
    for (i = 3; i <= NF; i++) {
      if ($i ~ /^#/) uses[$i]++
      if (i == NF) continue
      pair = $i " " $(i + 1)
      if (!(pair in first)) first[pair] = $1 " " i
      else if (first[pair] != $1 " " (i - 1)) { print "repeated: " pair; failed = 1 }
    }
  }
  END {
    for (rule in defined) if (rule != "#0" && uses[rule] < 2) { print "underused: " rule; failed = 1 }
    for (rule in uses) if (!(rule in defined)) { print "dangling: " rule; failed = 1 }
    exit failed
  }'

# A rename and a merge each take a tenth of a second, where appending the events again takes ten.
test "$(timeout 5 "$PROGRAM" rename store fault-5 brake-hot)" = 'renamed 1304 events'
test "$(timeout 5 "$PROGRAM" rename store motor-up motor-down)" = 'renamed 365000 events'
"$PROGRAM" check store
sed 's/^fault-5$/brake-hot/; s/^motor-up$/motor-down/' events > expected
"$PROGRAM" read store | cmp - expected
