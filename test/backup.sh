#!/bin/sh
# Runs the backup command just as README.md shows it, so the folders are named STORE and BACKUP.
set -eu

shown=$(grep 'flock STORE' "$(dirname "$0")/../README.md" | sed 's/.*`\(.*flock[^`]*\)`.*/\1/')
back_up() { sh -c "$shown"; }

"$PROGRAM" init real
printf 'door\nbell\n' | "$PROGRAM" append real
ln -s real STORE
back_up

# A later merge doesn't reach the backup.
"$PROGRAM" rename STORE bell door
test "$("$PROGRAM" read BACKUP)" = "$(printf 'door\nbell')"

# Nor does another backup, which says so.
cp -r BACKUP before
if back_up 2> message; then exit 1; fi
test -s message
diff -r before BACKUP
