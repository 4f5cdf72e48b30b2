#!/bin/sh
# Crashes the built program, $PROGRAM, both ways: by its own `crash` request, and with SIGKILL.
set -eu

# Prints transactions $1 to $2. Each puts its own number in pages 0 and 1, and every 50th is durable.
transactions() {
  awk -v first="$1" -v last="$2" 'BEGIN {
    for (n = first; n <= last; n++)
      printf "set 0 %d\nset 1 %d\ncommit%s\n", n, n, (n % 50 ? "" : " durable")
  }'
}

# Recovers the store, sets $kept, and checks it against the replies of the run that crashed.
check_recovery() {
  confirmed=$(awk -v n="$kept" '$1 == "durable" { n = $2 } END { print n }' replies)
  "$PROGRAM" dump store > found
  kept=$(sed -n 's/^kept //p' found)
  printf 'kept %s\n0: %s\n1: %s\n' "$kept" "$kept" "$kept" | diff - found
  test "$kept" -ge "$confirmed" || { echo "kept $kept, but $confirmed was durable"; exit 1; }
}

"$PROGRAM" create store --pages 8 --log-blocks 64
test "$(wc -c < store/drive)" -eq $((75 * 4096))
printf 'add 1\nadd 1\ncommit\n' | "$PROGRAM" run store > replies
kept=1

losses=0
for seed in $(seq 20); do
  last=$((kept + 7 * seed))
  { transactions $((kept + 1)) $last; echo crash; } |
    "$PROGRAM" run store --cache 8 --seed "$seed" > replies
  check_recovery
  test "$kept" -le $last
  if [ "$kept" -lt $last ]; then losses=$((losses + 1)); fi
done

# If no crash lost anything, the drive wasn't holding any writes back.
test $losses -gt 0

for delay in 0.05 0.1 0.15 0.2 0.3; do
  transactions $((kept + 1)) $((kept + 10000000)) | "$PROGRAM" run store --cache 8 > replies &
  sleep $delay
  kill -KILL $!
  wait
  check_recovery
done
