#!/bin/sh
# A copy that's refreshed in place gets the newest pages, and keeps a journal that's out of date.
set -eu
. "$(dirname "$0")/helpers.sh"

yes bell | head -n 200000 > bells
"$PROGRAM" init s
"$PROGRAM" append s bells

# The reader is stuck on its pipe until the second append has committed, and is waiting for it.
"$PROGRAM" read s | {
  read -r _
  echo go | "$PROGRAM" append s
  flock s cp -r s/. copy
  echo stop | "$PROGRAM" append s &
  while cmp -s s/journal copy/journal; do sleep 0.1; done
  cat > /dev/null
  wait $!
}

"$PROGRAM" append s < /dev/null
flock s cp -r s/. copy
cp -r copy before

for command in 'check copy' 'read copy' 'append copy' 'rename copy go halt'; do
  echo door | expect_exit 3 "$PROGRAM" $command 2> message
  grep -q 'copy/journal .* remove it' message
  diff -r before copy
done

rm copy/journal
test "$("$PROGRAM" read copy --from 200000)" = "$(printf 'go\nstop')"
