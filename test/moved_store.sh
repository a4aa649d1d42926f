#!/bin/sh
# A store is set aside while an append is running, and a new one is started under its name.
set -eu
. "$(dirname "$0")/helpers.sh"

"$PROGRAM" init store
mkfifo early late
"$PROGRAM" append store < early &
first=$!
exec 3> early
wait_until -f store/journal.draft

mv store last-year
"$PROGRAM" init store
"$PROGRAM" append store < late 3>&- &
second=$!
exec 4> late
wait_until -f store/journal.draft

echo door >&3
exec 3>&-
wait $first
echo bell >&4
exec 4>&-
wait $second

test "$("$PROGRAM" read last-year)" = door
test "$("$PROGRAM" read store)" = bell
