#!/bin/sh
# Tries the built program, $PROGRAM, on real files. It runs in an empty folder.
set -eu

"$PROGRAM" init store
printf 'door\nbell\n\377 not UTF-8\r\ndoor\nbell\n' > events
"$PROGRAM" append store events
"$PROGRAM" read store | cmp - events

# An append only keeps readers out at its end, so a store can be fed from itself.
"$PROGRAM" read store | "$PROGRAM" append store
cat events events > twice
"$PROGRAM" read store | cmp - twice
test "$(ls store)" = pages
