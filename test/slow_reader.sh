#!/bin/sh
# Commits, and then stops reading the replies. The transaction still has to land by itself.
set -eu

python3 - <<'END'
import os, pty, shutil, socket, subprocess, time

program = os.environ["PROGRAM"]
contents = b"x" * 4080
with open("requests", "wb") as requests:
    requests.write(b"add " + contents + b"\ncommit\n" + b"get 0\n" * 1000)

def socket_pair():
    return [end.detach() for end in socket.socketpair()]

def start(store, connect):
    subprocess.check_call([program, "create", store, "--pages", "1", "--log-blocks", "16"])
    reader, writer = connect()
    run = subprocess.Popen([program, "run", store], stdin=open("requests"), stdout=writer)
    os.close(writer)
    return run, open(reader, "rb")

# A copy of the store has what would be left if the run were killed now.
def has_landed(store):
    shutil.copytree(store, "copy", dirs_exist_ok=True)
    return subprocess.run([program, "recover", "copy"], capture_output=True).stdout == b"kept 1\n"

for store, connect in [("pipe", os.pipe), ("socket", socket_pair), ("terminal", pty.openpty)]:
    run, replies = start(store, connect)
    try:
        deadline = time.monotonic() + 10
        while not has_landed(store):
            assert time.monotonic() < deadline, f"nothing landed while the {store} was full"
            time.sleep(0.1)

        # The run is still held up, and none of its replies is lost or cut.
        assert run.poll() is None
        pages = [b"0: " + contents] * 1000
        expected = [b"kept 0", b"page 0", b"ordered 1", *pages, b"durable 1"]
        assert [replies.readline().rstrip() for _ in expected] == expected
        assert run.wait() == 0
    finally:
        run.kill()
END
