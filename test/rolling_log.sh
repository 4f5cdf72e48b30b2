#!/bin/sh
# Logs 40,000 full pages to a store of the default size, keeping the latest 16,000. That takes the
# log around its ring many times, and uses each page more than once.
set -eu

"$PROGRAM" create store

python3 - <<'END'
import collections, os, subprocess

program = os.environ["PROGRAM"]
run = subprocess.Popen([program, "run", "store"], stdin=subprocess.PIPE, stdout=subprocess.PIPE)

def ask(request):
    run.stdin.write(request + b"\n")
    run.stdin.flush()
    return run.stdout.readline().split()

assert run.stdout.readline() == b"kept 0\n"
latest = collections.deque()
for number in range(1, 40_001):
    contents = (b"%08d" % number) * 510
    latest.append((int(ask(b"add " + contents)[1]), contents))
    free = b"free %d\n" % latest.popleft()[0] if len(latest) > 16_000 else b""
    assert ask(free + b"commit") == [b"ordered", b"%d" % number]

assert run.communicate()[0] == b"durable 40000\n" and run.returncode == 0
expected = b"kept 40000\n" + b"".join(b"%d: %s\n" % page for page in sorted(latest))
assert subprocess.check_output([program, "dump", "store"]) == expected
END
