# cabinet

A journaled store of pages that stays consistent without waiting for its drive to flush. A commit
returns at once, and a power cut can only lose the last few transactions, never one that was
confirmed as durable. The drive is simulated on a file: it lands writes in a random order, and
announces later which are safe.

Build it with `stet build`, which writes `tmp/main`. That's called `cabinet` below.

    $ cabinet create demo
    $ cabinet run demo --seed 3 <<END
    add door open
    commit durable
    set 0 door closed
    add fan on
    commit
    crash
    END
    kept 0
    page 0
    durable 1
    page 1
    ordered 2
    $ cabinet dump demo
    kept 1
    0: door open

Another seed may keep transaction 2 as well, but never half of it.

## Commands
| Command | What it does |
|-|-|
| `create STORE [--pages N] [--log-blocks N]` | Makes an empty store in that folder. The defaults are 16,384 pages and 2,048 blocks of log, at 4 KiB each |
| `recover STORE` | Recovers the store, and prints `kept N`, the last transaction kept |
| `dump STORE` | Does the same, and prints every page that's in use |
| `run STORE [--cache N] [--seed N]` | Recovers the store, and reads requests from standard input. The options are for the simulated drive: how many writes it may hold, and its luck |

| Request | Reply | |
|-|-|-|
| `add TEXT` | `page N` | Puts up to 4,080 bytes in an unused page |
| `set N TEXT`, `free N` | | Replaces or frees a page |
| `get N` | `N: TEXT` or `N is unused` | Sees the open transaction's edits too |
| `commit` | `ordered N` | Ends the transaction. It will be kept whole and in order, or not at all |
| `commit durable` | `durable N` | Also waits for the drive's notices |
| `sync` | `durable N` | Waits for every committed transaction, as the end of the input does |
| `abort` | | Drops the open transaction |
| `status` | `committed N, durable N, …` | |
| `crash` | | Cuts the drive's power and exits. Each pending write lands, tears or is lost |

The exit code is 1 for a refused request, 2 for a wrong command line, and 3 if the store or a stream
fails.

## How it works
- **Commit** (src/journal.stet) sends a checksummed entry to the log, and new pages straight to their
  places. The entry holds the new pages' checksums, and the contents of replaced pages.
- **Notices** (src/outbox.stet) make a transaction durable once they cover all of its writes and
  every earlier write.
- **A checkpoint** overwrites the pages that durable transactions replaced, and then saves its two
  copies, each stage after the notices for the last. Only then are the log's blocks and the freed
  pages (src/space.stet) used again.
- **Recovery** (src/recovery.stet) follows the log from the checkpoint, and keeps the longest prefix
  whose entries and new pages all pass their checksums.

The engine (src/engine.stet) reaches the drive only through the port in src/drive.stet. The simulated
drive syncs its own file before each batch of notices, so `durable` is true of the real disk too.

## What's proved and what's tested
Proved:
- Only opening a store flushes the drive, once, and before recovery reads it.
- A write only counts as safe if the drive has announced it. A transaction only counts as durable,
  and its overwrites are only sent, once every write up to the end of its commit is safe. Those that
  recovery keeps count as safe because of the flush.
- Apart from those overwrites, the only pages written are new ones, and a page is only given out
  while it's vacant. Releasing the freed pages up to a transaction leaves every page that has data
  then or later.
- A commit never writes over an entry that's still in the log. Each stage of a checkpoint waits for
  the notices of the one before, and it only shortens the log after the last.
- Recovery keeps consecutive transactions of one run, and the longest prefix of the entries it found
  that needs no page it found to be lost.

Only tested:
- That those parts add up to the promise: after any power cut, the pages are exactly those of some
  prefix, with every durable transaction. The engine runs beside a plain model, and the power is cut
  at every write, during recovery too, and in one short run with every mix of lost, landed and torn
  writes. The same tests check each write to a page, and so that freed pages are released in time
  with the checkpoints.
- Checksums and formats, reading what was last written, the simulated drive, and the command, which
  also runs on a failing disk, beside another run, and under SIGKILL.

Not covered: the checksums have 64 bits, so garbage could in principle pass. Decay of a log entry or
a new page that had landed, before a checkpoint covers it, looks like a lost write, and ends the prefix
there. If the real disk fails a sync and the program is also killed before it has written those
blocks again, the next run may trust blocks that the system never saves.
