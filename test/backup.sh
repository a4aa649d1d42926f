#!/bin/sh
# Runs the backup command just as README.md shows it, so the folders are named STORE and BACKUP.
set -eu
. "$(dirname "$0")/helpers.sh"

shown=$(grep 'flock STORE' "$(dirname "$0")/../README.md")
back_up() { sh -c "$shown"; }
listing() { ls -liR --full-time BACKUP elsewhere; }

# The last commit is still in the journal, since the lock stands for a slow reader.
"$PROGRAM" init sample
echo door | "$PROGRAM" append sample
echo bell | flock -s sample/pages "$PROGRAM" append sample

for store in folder link; do
  for backup in nothing store empty-folder file link broken-link; do
    mkdir $store-$backup
    cd $store-$backup
    case $store in
      folder) cp -r ../sample STORE ;;
      link) cp -r ../sample real && ln -s real STORE ;;
    esac

    mkdir elsewhere
    case $backup in
      store) "$PROGRAM" init BACKUP ;;
      empty-folder) mkdir BACKUP ;;
      file) echo notes > BACKUP ;;
      link) ln -s elsewhere BACKUP ;;
      broken-link) ln -s nowhere BACKUP ;;
    esac

    if [ $backup = nothing ]; then
      # It's a copy of the last commit, which a later merge doesn't reach.
      back_up
      "$PROGRAM" rename STORE bell door
      test "$("$PROGRAM" read BACKUP)" = "$(printf 'door\nbell')"
    else
      listing > before
      if back_up 2> message; then exit 1; fi
      test -s message
      listing | cmp - before
    fi

    cd ..
  done
done

# It waits for an append that's running.
"$PROGRAM" init real
ln -s real STORE
mkfifo input
"$PROGRAM" append STORE < input &
exec 3> input
wait_until -f real/journal.draft
{ sleep 1; printf 'door\nbell\n'; } >&3 &
exec 3>&-
back_up
wait
test "$("$PROGRAM" read BACKUP)" = "$(printf 'door\nbell')"

# A store that isn't there is a failure too, and isn't made.
rm -r STORE BACKUP
if back_up 2> message; then exit 1; fi
test ! -e STORE
