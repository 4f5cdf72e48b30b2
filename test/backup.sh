#!/bin/sh
# Backs up a store as README.md says: not while it's in use, and whole once it has stopped.
set -eu

command -v flock > /dev/null || { echo "there's no flock" > "$SKIP_FILE"; exit 0; }

"$PROGRAM" create store --pages 2 --log-blocks 4
mkfifo requests replies
"$PROGRAM" run store < requests > replies &
exec 3> requests 4< replies
read -r reply <&4
test "$reply" = "kept 0"
if flock -n store cp -r store backup || test -e backup; then
  echo "a store was copied while it was in use"
  exit 1
fi

printf 'put 0 a\nput 1 b\ncommit durable\ncrash\n' >&3
wait $!
flock -n store cp -r store backup
test "$("$PROGRAM" dump backup)" = "$(printf 'kept 1\n0: a\n1: b')"

# No command starts during the copying.
status=0
flock -n store "$PROGRAM" recover store 2> message || status=$?
test $status -eq 3
grep -q busy message
