#!/bin/sh
# Tests the output and exit codes of the built program, $PROGRAM. It runs in an empty folder.
set -eu

"$PROGRAM" create store --pages 8 --log-blocks 8
test "$(wc -c < store/drive)" -eq $((19 * 4096))
