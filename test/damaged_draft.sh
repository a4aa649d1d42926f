#!/bin/sh
# A faulty drive loses a page of an append's draft before the input ends.
set -eu
. "$(dirname "$0")/helpers.sh"

awk -v days=50 -f "$(dirname "$0")/funicular.awk" | head -n 210000 > events
head -n 200000 events > first
tail -n 10000 events > rest
"$PROGRAM" init s
"$PROGRAM" append s first

append_on_faulty_drive() {
  {
    cat rest
    sleep 2
    dd if=/dev/zero of=s/journal.draft bs=4096 seek=18 count=1 conv=notrunc 2> /dev/null
  } | "$PROGRAM" --cache-pages 16 append s
}

note_exit append_on_faulty_drive

# The append may have had that page in its cache, and written it again.
if [ $code != 0 ]; then
  test $code = 3
  test "$(ls s)" = pages
  "$PROGRAM" read s | cmp - first
  "$PROGRAM" append s rest
fi

"$PROGRAM" check s
"$PROGRAM" read s | cmp - events
