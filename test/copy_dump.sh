#!/bin/sh
# Copies a dump of 16,384 full pages, spread over a larger store, by one transaction of puts. The log
# is the smallest that takes as many adds.
set -eu

awk 'BEGIN {
  for (i = 0; i < 4072; i++) filler = filler "x"
  print "kept 1"
  for (n = 0; n < 16384; n++) printf "%d: %08d%s\n", 5 * n + 4, n, filler
}' > original

"$PROGRAM" create by_add --pages 81920 --log-blocks 60
{ sed '1d; s/^[0-9]*:/add/' original; echo commit; } | "$PROGRAM" run by_add > replies
test "$(tail -n 1 replies)" = "durable 1"

"$PROGRAM" create by_put --pages 81920 --log-blocks 60
{ sed '1d; s/^\([0-9]*\):/put \1/' original; printf 'commit durable\ncrash\n'; } |
  "$PROGRAM" run by_put > replies
printf 'kept 0\ndurable 1\n' | diff - replies
"$PROGRAM" dump by_put | cmp - original
