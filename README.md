# cabinet

A journaled store of pages and numbered records that stays consistent without waiting for its drive
to flush. A commit returns at once, and a power cut can only lose the last few transactions, never
one that was confirmed as durable. The drive is simulated on a file: it lands writes in a random
order, and announces later which are safe.

Build it with `stet build`, which writes `tmp/main`. That's called `cabinet` below.

    $ cabinet create demo
    $ cabinet run demo --seed 3 <<END
    add door open
    commit durable
    set 0 door closed
    add fan on
    commit
    crash
    END
    kept 0
    page 0
    durable 1
    page 1
    ordered 2
    $ cabinet dump demo
    kept 1
    0: door open

Another seed may keep transaction 2 as well, but never half of it.

## Commands
| Command | What it does |
|-|-|
| `create STORE [--pages N] [--log-blocks N] [--record-bytes N]` | Makes an empty store in that folder. The defaults are 16,384 pages and 2,048 blocks of log, at 4 KiB each, and no room for records |
| `recover STORE [--accept-loss]` | Recovers the store, and prints `kept N`, the last transaction kept. The option is for a damaged store (see below) |
| `dump STORE` | Recovers the store, and prints `kept N`, every page that's in use, and the records. It names each damaged one on standard error, goes on, and exits with 3 |
| `run STORE [--cache N] [--seed N]` | Recovers the store, and reads requests from standard input. The options are for the simulated drive: how many writes it may hold, and its luck |

| Request | Reply | |
|-|-|-|
| `add TEXT` | `page N` | Puts up to 4,080 bytes in an unused page |
| `set N TEXT`, `free N` | | Replaces or frees a page |
| `put N TEXT` | | Makes TEXT the contents of page N, whether or not it's in use. N goes from 0 to one less than `--pages` |
| `get N` | `N: TEXT` or `N is unused` | Sees the open transaction's edits too |
| `append TEXT` | `record N` | Adds a record of up to 4,080 bytes |
| `read FROM [COUNT]` | `record N: TEXT` for each, then `end` | The records numbered FROM or higher, oldest first, and COUNT at most |
| `records` | `first F, next N, durable D` | The oldest record held (or N if there's none), the next number, and the last record that's known to be durable (or 0). It's safe to forward up to D |
| `commit` | `ordered N` | Ends the transaction. It will be kept whole and in order, or not at all |
| `commit durable` | `durable N` | Also waits for the drive's notices |
| `sync` | `durable N` | Waits for every committed transaction, as the end of the input does |
| `abort` | | Drops the open transaction |
| `status` | `committed N, durable N, …` | |
| `crash` | | Cuts the drive's power and exits. Each pending write lands, tears or is lost |

The exit code is 1 for a refused request, 2 for a wrong command line, and 3 if the store or a stream
fails.

Filling a new store by `put` sends no more blocks than filling it by `add`, and takes no more of the
log, however high the pages' numbers are. A `put` to a page that's in use costs what a `set` does,
and one to a page that was freed lately may wait for a checkpoint.

## Records
`--record-bytes` gives a store room for a rolling history, beside its pages. It goes up to
1,073,741,824, and can't be changed later. The store grows by 1.6% more than that, plus 12 KiB at
most.

Records are numbered from 1, and only an aborted or lost record's number is used again. An append is
an edit of the open transaction, so it's kept or dropped along with the page edits. `read`, F and N
see it at once.

A record costs its length plus 8 bytes. When an append takes the total over the room, the fewest
oldest records that make it fit are dropped. An abort, or a power cut that loses the transaction,
brings them back. An append is refused if the open transaction's own records would cost more than the
room.

**In the log,** each record takes its length plus 1 to 3 bytes, and a transaction that has any takes
about 40 bytes more, and 65 at most. Dropping records takes nothing. The whole transaction has to fit
in the log, or its commit is refused, however large the room is.

## Stopping a run
On SIGTERM or SIGINT (Ctrl-C), `run` starts no further request. It drops the open transaction, makes
every committed one durable, and ends by that signal, with no closing `durable` line. If the drive
fails meanwhile, it says so and exits with 3.

## A damaged store
If a spoiled block costs a durable transaction, `run`, `recover` and `dump` print nothing, leave the
drive's bytes alone and exit with 3, saying `durable transaction N is damaged`. N is the first that
can't be kept. They can tell if a checkpoint had begun to overwrite pages for it, or if the log has
whole the entry of some transaction that was committed after it was known to be durable (see Limits).
So after a power cut and one spoiled block, a store that opens never shows half a transaction: each
page and record reads as of `kept N`, or is reported as damaged.

To go on, `recover STORE --accept-loss` keeps the transactions before N, and drops the rest for
good. **Their overwrites may already have reached a page,** so a page that's kept may hold what a
dropped transaction put there, or be damaged. The oldest records may be damaged in the same way, but
none reads under another's number, and appending goes on. Copy the store first if you may want to
look into it.

In a store that was closed normally, one spoiled block, other than the label, costs only the records
that have bytes in it. `read` prints `record N is damaged` in each one's place, counts it toward
COUNT and goes on. Damaged records may roll off together once they're the oldest.

**A block that can't be read,** such as a bad sector, counts as spoiled. But the next read may work,
so if it may hold part of a transaction that would otherwise be kept, the commands print nothing,
change nothing and exit with 3, saying `block N can't be read`. Try again, or else go on without that
transaction and any later ones by `recover STORE --accept-loss`. The block where the log's next entry
would start always counts as one that may, even in a store that was closed normally, where accepting
loses nothing. Opening writes over the log's unreadable blocks, which mends them on most drives.

## Backing up
Only copy a store while no command has it. Stop the run, and then:

    flock -n STORE cp -r STORE BACKUP

That takes the store's own lock, so it copies nothing and fails if the store is in use, and no command
can start until it's done. The store needn't have been closed normally. The copy is a store too, and
`cabinet dump BACKUP` checks it and syncs it to its disk.

## How it works
- **Commit** (src/journal.stet) sends a checksummed entry to the log, and new pages straight to their
  places. The entry holds the new pages' checksums, the contents of replaced pages, any records,
  and the number of the last transaction that's known to be durable. After a `put`, it lists the new
  pages more compactly if that saves a block (src/entry_bytes.stet).
- **Notices** (src/outbox.stet) make a transaction durable once they cover all of its writes and
  every earlier write.
- **A checkpoint** (src/checkpoints.stet) notes in one copy of the last checkpoint which transactions
  are durable, overwrites the pages that those replaced, and then saves its two copies, each stage
  after the notices for the last. Only then are the log's blocks and the freed pages (src/space.stet)
  used again. The note nearly always takes one block, but a whole copy when recovering from a crash.
- **Records** (src/records.stet) lie end to end in a stream, which is cut into segments of a block
  each. A checkpoint writes the full ones to a ring, over records that durable transactions have
  dropped, and carries the unfinished one itself. Until then they're in the log and in memory
  (src/backlog.stet). Each segment says where a record starts and what its number is, so a read
  (src/reader.stet) finds its place by a binary search, and can go on past damage.
- **Recovery** (src/recovery.stet) follows the log from the later copy of the checkpoint, and keeps
  the longest prefix whose entries and new pages all pass their checksums. It then looks for a note,
  or an entry anywhere in the log, which says that more than that was durable.

The engine (src/engine.stet) reaches the drive only through the port in src/drive.stet. The simulated
drive syncs its own file before each batch of notices, so `durable` is true of the real disk too. The
request that fills a batch waits for that sync, even if it's an ordered commit.

## What's proved and what's tested
**The main promise** is proved for a power cut at any moment while the store is open
(src/survival.stet):
- Recovery finds a checkpoint and the transactions after it, with none skipped. Every durable
  transaction is in that checkpoint, or follows it exactly as it was committed.
- Each page that this run wrote, up to that checkpoint, has the last contents that it was given by
  then, unless a kept transaction changes it again.
- Reading all that can only fail if the drive does, or over an entry that comes after the durable ones.
- The power cut is never taken for the loss of a durable transaction.
- The records are those of the last transaction kept, with no gap, and each reads as the text that it
  was given (src/record_survival.stet).

Where the proofs stop:
- **The main promise assumes that no block is spoiled or unreadable,** as does all that's proved about
  what's read back. The drive keeps each write that it has announced, and each block that this run
  hasn't written. A pending write may leave anything in its block.
- **They trust the checksums.** A new page's contents are only known by their checksum. A half-written
  checkpoint is assumed to fail its checksum, or read as the old or the new one. An entry of this run
  that passes its checksum is assumed to be one that the run sent, so it's on trust that any
  transactions kept beyond the durable ones are the ones that were committed.
- **They're about one run,** and assume that earlier runs left their records whole. The main promise
  ends where recovery has returned what it found. Power cuts during opening, and what's carried from
  one run to the next, are only tested.

Also proved, about requests:
- The reply `durable N` waits for every committed transaction. They're all durable too once a run has
  closed the store without a failure, at a signal or the end of its input.
- A commit gets the next number, and logs just the open transaction's edits and records.
- A page that this run has written reads as it was last written, landed or not, provided that the
  drive returns what it was last sent.
- A `put` is refused just if the store has no such page, and otherwise only a failing drive can make
  it fail. Its commit can still be refused, if the transaction doesn't fit in the log.
- After a `put`, the page reads as its text. No other page gains or loses an edit, or goes in or out
  of use, and the committed transactions and the records stay as they were. If the page was unused as
  of the last commit, its text stays out of the log.
- `add` never gives a page that's in use as of the last commit, or that the open transaction has
  edited, whether by `put` or otherwise.
- An append gets the next number, and leaves the records within the room. A text that isn't too long
  is refused just if the transaction's own records wouldn't fit the room.
- On a drive with no damage, a transaction only drops a record if that wouldn't fit along with the
  newer ones, and a record reads as it was appended, whether or not it has been committed or landed.

About what's sent to the drive:
- Only opening a store flushes the drive, once, and before recovery reads it. The simulated drive
  still syncs its own file during a run, as above.
- A write only counts as safe if the drive has announced it. A transaction only counts as durable,
  and its overwrites are only sent, once every write up to the end of its commit is safe. Those that
  recovery keeps count as safe because of the flush.
- Within a run, a block never has two writes waiting for their notices.
- A commit never writes over an entry that's still in the log, or over a page that a power cut could
  bring back, even a freed one. Nor does mending the log's unreadable blocks.
- A checkpoint describes the store as of one transaction. It overwrites just the pages that its
  transactions replaced and didn't then free, with their latest contents. Its note lands before those
  are sent, they land before its first copy is sent, and the first before the second. The log is only
  shortened once both have landed.
- The ring is only sent the records of durable transactions, and never over a record that a power cut
  could bring back.

About opening a store:
- The label (the store's sizes), a checkpoint, a page, or an entry in either form reads back as it was
  written, if its blocks are whole.
- Of the entries that it finds, recovery keeps the longest prefix whose new pages are in place. It
  doesn't look for a page that the prefix changes again.
- A loss is only reported if the checkpoint or a whole entry of its run shows it, and the report names
  the first transaction that wasn't kept. Neither is missed, provided that an entry's first block has
  its run's name, which is only tested. Nothing is written until the log has been searched for a loss,
  unless that's accepted.
- Once recovery has found that an unreadable block may have cost a transaction, the store is refused
  until that's accepted. Finding that out is only tested.

Checked as it runs: that a checkpoint, an entry or a segment fits in its place, that the drive
returns whole blocks, that the recovered entries make sense for the pages in use, and that each
transaction's records follow on from the last's.

Only tested:
- The whole promise, across runs: after any power cut, the pages and records are exactly those of
  some prefix, with every durable transaction. The engine runs beside a plain model, and the power
  is cut at every write, during recovery too. A pending write is lost, lands, is garbled, or is torn
  into old and new sectors, and one short run tries every mix of lost, landed and damaged writes.
  The tests also reopen a store whose drive still holds a killed run's writes, and cut the power
  under a checkpoint of three blocks.
- A spoiled block, from start to finish: each block but the label is spoiled after a power cut at
  each moment of random runs and of their recoveries, and no half of a transaction shows, then or in a
  later run. Also that dropped transactions never return.
- An unreadable block, in the same way, and a read that fails just once.
- That older stores open, and that an older version's type of checkpoint can't read this one's.
- Damaged records: which ones a spoiled block costs, how they roll off, and that none reads under
  another's number once a loss is accepted.
- That an append sends the drive fewer blocks than an add, that opening and short reads don't read
  all the records, and that a long read takes little memory.
- That puts take no more blocks than as many adds, how a `put`'s line is read, and that pages from
  earlier runs read the same after one.
- What `read`, `records` and `dump` print, including which records a `read` lists.
- That a signal is noticed, and no request starts after it. It's sent at every byte of an input, in
  a flood, behind a stalled reader and before a failed sync.
- That waits end, that valid requests are accepted, that `add`, `set` and `free` make the right edits,
  that `abort` undoes them, and that the checksum notices damage.
- Creating a store, backing it up, the simulated drive, and the command, which also runs on a disk
  that fails in one run after another, beside another run or somebody's own `unsaved`, behind a
  stalled reader, and under SIGKILL.

The proofs' terms are in src/history.stet (the transactions so far), src/image.stet (a drive's
blocks), src/tape.stet (the records' texts), src/safety.stet and src/ring_safety.stet (the journal's
rules) and src/promise.stet (what recovery needs). None of that is built into the program.

## Limits
- The checksums have 64 bits, so garbage could in principle pass, and contents can be crafted to.
- Damage to a log entry or a new page that no checkpoint has noted can look like a lost write. It ends
  the prefix there without a word, even at a durable transaction, unless a whole entry was committed
  after that one was known to be durable. So the last transactions before a crash aren't protected,
  and nor are those logged by a version that has no `--accept-loss`.
- If a store crashed under an older version, a spoiled block can still leave a page with what a
  dropped transaction put there, with no warning.
- **A whole block that's out of date or misplaced is believed,** since it passes its checksum. If a
  disk loses or misdirects a write that it has synced, a page can read as its old text or as another
  page's, and half of a transaction can show, with no warning.
- **A copy made during a run can hold half of a transaction,** and open as healthy. See Backing up.
- A store can't be opened, even with `--accept-loss`, if its label is spoiled or unreadable, or if one
  copy of its checkpoint is and a power cut tore the other.
- If the block where the log's next entry would go can't be read, the store is refused until a loss is
  accepted. That's so even if it was closed normally and nothing is lost, since nothing on the drive
  says that it was closed.
- There's no going back. Once this version has made or opened a store, every older one always refuses
  it: it says that the label or both copies of the checkpoint are damaged, changes nothing and exits
  with 3. This version still opens it, as it does the older ones' stores.
- If the real disk fails a sync, and the program is killed before it has written those blocks again
  or left a warning, or it can do neither, the next run may trust blocks that the system never saves.
- A store that's named as `.`, or by a path that ends in `..`, doesn't have its folder's own name
  synced. If you've just copied or moved the folder, open it once by its name.
