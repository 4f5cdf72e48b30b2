#!/bin/sh
# Takes records around a room of $ROOM bytes, 64 MiB unless that's set, and reads them back: whole,
# in little memory, and behind a slow or stalled reader while a signal comes.
set -eu

python3 - <<'END'
import os, signal, subprocess, time

program = os.environ["PROGRAM"]
room = int(os.environ.get("ROOM", 64 << 20))
held = room // 1008
last = held * 5 // 4
first = last - held + 1

def line(number):
    return b"record %d: %01000d\n" % (number, number)

def start(stdin=subprocess.PIPE):
    pipe = subprocess.PIPE
    return subprocess.Popen([program, "run", "store"], stdin=stdin, stdout=pipe, stderr=pipe)

def send(run, requests):
    run.stdin.write(requests)
    run.stdin.flush()

def figure(run, file, name):
    with open(f"/proc/{run.pid}/{file}") as lines:
        return next(int(each.split()[1]) for each in lines if each.startswith(name))

subprocess.check_call([program, "create", "plain", "--pages", "1"])
subprocess.check_call([program, "create", "store", "--pages", "1", "--record-bytes", str(room)])
assert os.path.getsize("store/drive") - os.path.getsize("plain/drive") <= room * 1.1 + 65536

script = 'BEGIN { for (n = 1; n <= %d; n++) printf "append %%01000d\\n%%s", n, n %% 10 ? "" : "commit\\n"; print "commit" }'
with subprocess.Popen(["awk", script % last], stdout=subprocess.PIPE) as source:
    subprocess.check_call([program, "run", "store"], stdin=source.stdout, stdout=subprocess.DEVNULL)

with start() as run:
    run.stdout.readline()
    send(run, b"records\nread %d 1\n" % held)
    assert run.stdout.readline() == b"first %d, next %d, durable %d\n" % (first, last + 1, last)
    assert run.stdout.readline() == line(held) and run.stdout.readline() == b"end\n"

    # Opening goes over the log's 8 MiB twice, and little else has been read.
    assert figure(run, "io", "rchar") < 20 << 20
    kib_before = figure(run, "status", "VmHWM")
    send(run, b"read 0\n")
    assert all(run.stdout.readline() == line(number) for number in range(first, last + 1))
    assert run.stdout.readline() == b"end\n"
    assert figure(run, "status", "VmHWM") - kib_before < 8 << 10

with subprocess.Popen([program, "dump", "store"], stdout=subprocess.PIPE) as dump:
    dump.stdout.readline()
    assert all(dump.stdout.readline() == line(number) for number in range(first, last + 1))
    assert dump.stdout.read() == b"" and dump.wait() == 0

# A signal stops a long read after a whole line, and the commit before it is kept.
for reader_stalls in [False, True]:
    with start() as run:
        last += 1
        first += 1
        run.stdout.readline()
        send(run, b"append %01000d\ncommit\nread 0\n" % last)
        assert run.stdout.readline() == b"record %d\n" % last
        ordered = run.stdout.readline()
        assert run.stdout.readline() == line(first)
        time.sleep(0.05)
        run.send_signal(signal.SIGTERM)
        if reader_stalls:
            run.wait(30)

        rest = run.stdout.readlines()
        assert len(rest) < held // 2 and rest == [line(first + 1 + n) for n in range(len(rest))]
        assert run.wait(30) == -signal.SIGTERM and run.stderr.read() == b""
        assert subprocess.check_output([program, "recover", "store"]) == ordered.replace(b"ordered", b"kept")
END
