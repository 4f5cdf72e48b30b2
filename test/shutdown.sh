#!/bin/sh
# Sends the built program SIGTERM and SIGINT while its input floods, and while its replies go unread.
set -eu

python3 - <<'END'
import contextlib, itertools, os, pty, signal, socket, subprocess, time

program = os.environ["PROGRAM"]
stores = (f"store{n}" for n in itertools.count())

@contextlib.contextmanager
def running(stdin, stdout):
    store = next(stores)
    subprocess.check_call([program, "create", store, "--pages", "1"])
    run = subprocess.Popen([program, "run", store], stdin=stdin, stdout=stdout, stderr=subprocess.PIPE)
    try:
        yield run
    finally:
        run.kill()

def check_ending(run, sent, expected, may_cut_reply=False):
    assert run.wait(30) == -sent, run.returncode
    complaint = run.stderr.read()
    cut_reply = b"The program couldn't write its standard output.\n"
    assert complaint == b"" or (may_cut_reply and complaint == cut_reply), complaint
    assert subprocess.check_output([program, "dump", run.args[2]]) == expected

# Each transaction puts its own number in the page.
def flood(sent):
    script = 'BEGIN { print "add 1"; for (n = 2; n < 1e7; n++) print "commit\\nset 0 " n }'
    with subprocess.Popen(["awk", script], stdout=subprocess.PIPE) as source:
        with running(source.stdout, subprocess.PIPE) as run:
            replies = [run.stdout.readline() for _ in range(1000)]
            run.send_signal(sent)
            word, last = (replies + run.stdout.readlines())[-1].split()
            assert word == b"ordered"
            check_ending(run, sent, b"kept %s\n0: %s\n" % (last, last))

def socket_pair():
    return [end.detach() for end in socket.socketpair()]

# The run has already read the last two requests when it's held up, but mustn't start them.
def stall(sent, connect, reader_leaves):
    contents = b"x" * 4080
    with open("requests", "wb") as requests:
        requests.write(b"add %s\ncommit\n%sfree 0\ncommit\n" % (contents, b"get 0\n" * 1000))

    reader, writer = connect()
    with running(open("requests"), writer) as run, open(reader, "rb", buffering=0) as replies:
        os.close(writer)
        assert [replies.readline().rstrip() for _ in range(3)] == [b"kept 0", b"page 0", b"ordered 1"]
        time.sleep(0.1)
        run.send_signal(sent)
        if reader_leaves:
            replies.close()

        # A terminal may have taken part of a reply, and the runtime then reports that.
        check_ending(run, sent, b"kept 1\n0: %s\n" % contents, may_cut_reply=connect is pty.openpty)

for sent in [signal.SIGTERM, signal.SIGINT]:
    flood(sent)
    for connect in [os.pipe, socket_pair, pty.openpty]:
        for reader_leaves in [False, True]:
            stall(sent, connect, reader_leaves)
END
