# cabinet

`cabinet` stores readings and settings on a slow drive that may lose its power at any time, such as
the one in a village's network cabinet. It doesn't make you wait while the drive saves each change.
In return, a power cut may cost you the last few changes. But a power cut never leaves half of a
change, and never takes one that you were told is safe.

The drive is simulated on a file. Like a real drive, it holds writes in a cache, saves them in any
order, and says later which ones are safe.

## Logging readings, and reading them back after a crash
Build the program, and create a *store*, which is a folder for your data. This one has room for a
million bytes of readings.

    stet build
    tmp/main create tmp/demo --record-bytes 1000000

Now log four readings, and cut the drive's power.

    tmp/main run tmp/demo --seed 1 <<END
    append 08:00 21.5 C
    append 08:01 21.7 C
    commit durable
    append 08:02 21.6 C
    commit
    append 08:03 22.0 C
    commit
    crash
    END

It prints these replies:

    kept 0
    record 1
    record 2
    durable 1
    record 3
    ordered 2
    record 4
    ordered 3

Each `append` adds a numbered *record*. Each `commit` ends a *transaction*, which is a group of
changes that is kept whole or not at all. `commit durable` waits until the transaction is *durable*,
which means that no power cut can take it. A plain `commit` doesn't wait, so its transaction is only
*ordered*: it may be lost, but it's never kept without all the earlier ones.

Next, read the records back.

    echo 'read 1' | tmp/main run tmp/demo

It prints:

    kept 2
    record 1: 08:00 21.5 C
    record 2: 08:01 21.7 C
    record 3: 08:02 21.6 C
    end
    durable 2

Opening a store recovers it, and `kept 2` names the last transaction that survived. The crash took
transaction 3, with the last reading. Another seed may keep more or less, but it always keeps
transaction 1.

## Commands and requests
Besides records, a store has *pages*. A page is a numbered place for one text that you can replace,
such as a setting. A store also has a *log*, where each transaction is written down as one *entry*.
The drive is divided into *blocks* of 4 KiB, and a page takes one block.

| Command | What it does |
|-|-|
| `create STORE [--pages N] [--log-blocks N] [--record-bytes N]` | Makes an empty store. By default it has 16,384 pages, 2,048 blocks of log and no room for records. |
| `run STORE [--cache N] [--seed N]` | Recovers the store, and reads requests from standard input. The options set how many writes the simulated drive may hold, and its luck. |
| `recover STORE [--accept-loss]` | Recovers the store, and prints `kept N`. The option is for a damaged store. |
| `dump STORE` | Recovers the store, and prints `kept N`, every page that's in use, and the records. |

| Request | Reply | What it does |
|-|-|-|
| `append TEXT` | `record N` | Adds a record. |
| `read FROM [COUNT]` | `record N: TEXT` for each, then `end` | Lists the records numbered FROM or higher, oldest first, and COUNT at most. |
| `records` | `first F, next N, durable D` | Gives the oldest record (or N if there's none), the next number, and the last durable record (or 0). It's safe to forward up to D. |
| `add TEXT` | `page N` | Fills an unused page. |
| `set N TEXT`, `free N` | | Replaces or frees a page that's in use. |
| `put N TEXT` | | Fills page N, whether or not it's in use. N goes from 0 to one less than `--pages`. |
| `get N` | `N: TEXT` or `N is unused` | Reads a page. |
| `commit` | `ordered N` | Ends the transaction. |
| `commit durable` | `durable N` | Ends it, and waits until it's durable. |
| `sync` | `durable N` | Waits until every committed transaction is durable, as the end of the input does. |
| `abort` | | Drops the changes since the last commit. |
| `status` | `committed N, durable N, …` | Says how far the store has got. |
| `crash` | | Cuts the simulated drive's power, and exits. |

A text can have up to 4,080 bytes. You see your own changes at once, even before you commit them. A
refused request ends the run with exit code 1, and drops its own transaction, but the earlier ones
are made durable. The exit code is 2 for a wrong command line, and 3 if the store or a stream fails.

**Room for records.** A record costs its length plus 8 bytes. When the room is full, an `append` drops
the fewest old records that make space, and they come back if its transaction is aborted or lost. It
is refused if the transaction's own records would cost more than the room. `--record-bytes` goes up
to 1,073,741,824, and can't be changed later.

**Room in the log.** A commit is refused if its entry doesn't fit in the log. A replaced page takes
its size there, and a new or freed page takes a few bytes. A record takes its length plus 1 to 3
bytes, and a transaction that has any records takes up to 65 bytes more.

**Stopping.** On SIGTERM or Ctrl-C, `run` starts no further request. It drops what you hadn't
committed, makes the rest durable, and ends by that signal. If the drive fails meanwhile, it says so
and exits with 3.

**Backing up.** Stop the run, and then use the command below. It holds the store's lock, so it fails
if the store is in use, and no run can start meanwhile. It works on a crashed store too. The copy is
itself a store, and `dump BACKUP` checks it and syncs it to its disk.

    flock -n STORE cp -r STORE BACKUP

## How it works
- A commit sends its entry to the log with a checksum, and sends new pages straight to their places.
  It holds back any write that would go over older data (src/journal.stet).
- The drive sends a *notice* when a write is safe. A transaction is durable once its own writes and
  all earlier ones have their notices (src/outbox.stet). So a run never has to *flush*, which would
  force the drive to save its whole cache. The simulated drive does sync its own file before each
  batch of notices, so `durable` is true of the real disk too.
- From time to time, a *checkpoint* carries out the writes that were held back. It first *notes* which
  transactions are durable, then writes their pages and records, and then saves two copies of how far
  it got. Only then are the log's blocks and any freed pages used again (src/checkpoints.stet).
- The records lie end to end in a ring of blocks, so that new ones go over those that were dropped
  (src/records.stet).
- Recovery starts from the last checkpoint, and follows the log for as long as the entries and their
  new pages pass their checksums (src/recovery.stet).

## A damaged store
A block is *spoiled* if its bytes have changed, and *unreadable* if reading it fails. An unreadable
block counts as spoiled. The commands report these three things:

- **`page N is damaged` or `record N is damaged`.** The rest of the store still works. `read` prints
  that line in the record's place. `dump` prints it on standard error, goes on, and exits with 3.
- **`durable transaction N is damaged`.** The command changes nothing, and exits with 3.
- **`block N can't be read`.** The block may hold part of a transaction, so the command changes
  nothing, and exits with 3. Try again, since the next read may work.

To get past the last two, copy the store, and then run `recover STORE --accept-loss`. That drops the
transaction and all later ones for good. **Their writes may already have reached a page,** so a page
that's kept may hold a dropped transaction's text, or be damaged. The oldest records may be damaged
too, but none reads under another's number.

## What's proved and what's tested
In short, it's proved that after a power cut at any moment while a store is open, what recovery finds
has no gap, and includes every durable transaction. It's also proved that a page is only overwritten
once its log entry and every earlier one are safe, and that only opening a store flushes the drive.
The proofs are about one run, they trust the checksums, and they assume that no block is damaged.
What happens across several runs, or to a damaged store from start to finish, is only tested.

### What's proved
The main promise is about that power cut (src/survival.stet and src/record_survival.stet):
- Recovery finds a checkpoint and the transactions after it, with none skipped. Every durable
  transaction is in that checkpoint, or follows it exactly as it was committed.
- Each page that this run wrote, up to that checkpoint, has the last text that it was given by then,
  unless a kept transaction changes it again.
- The records are those of the last transaction kept, and each reads as the text that it was given.
- Finding the transactions can only fail if the drive does, or over an entry that comes after the
  durable ones. The power cut is never taken for the loss of a durable transaction.

These are proved too, and `stet prove --list-claims` lists all the claims:
- The reply `durable N` waits for every committed transaction, and so does a close that succeeds.
- A commit gets the next number, and logs just its own transaction's changes.
- A page that this run has written reads as it was last written, and a record as it was appended.
- A `put` is refused just if the store has no such page, and it changes no other page. An `add` never
  gives a page that's in use.
- An `append` gets the next number, and keeps the records within their room. A record is only dropped
  if it wouldn't fit along with the newer ones.
- A commit never writes over an entry that's still in the log, or over a page that a power cut could
  bring back. A checkpoint never writes over a record that a power cut could bring back, and each of
  its stages waits for the notices of the one before.
- Within a run, a block never has two writes waiting for their notices.
- Opening writes nothing until it has searched the log for a lost durable transaction, unless you
  accept the loss. It only reports one if the checkpoint or a whole entry shows it.

### What the proofs assume
- No block is spoiled or unreadable. The drive keeps each write that has had its notice, and each
  block that this run hasn't written. Any other write may leave anything in its block. While the
  power is on, the drive returns what it was last sent. The flush at opening saves whatever an
  earlier run left in the cache.
- The checksums can be trusted. A new page's text is only known by its checksum. A half-written
  checkpoint fails its checksum, or reads as the old or the new one. An entry of this run that passes
  its checksum is one that the run sent, so any transactions that are kept beyond the durable ones
  are taken on trust.
- Earlier runs left their records whole. The main promise ends where recovery has returned what it
  found.

The program checks a few more things as it runs. Everything that it writes has to fit in its place,
the drive has to return whole blocks, and the recovered entries have to make sense for the pages and
records that came before them.

### What's only tested
- The whole promise is tested across runs. The engine runs beside a plain model, and the power is cut
  at every write, even during recovery (src/power_cuts/).
- Those tests also spoil each block but the first, or make it unreadable, and check that half of a
  transaction never shows, and that a failed read never drops one without consent. Others check which
  records a damaged block costs.
- The commands are tested as a whole (src/main.tests, src/end_to_end/ and test/). That covers what
  they print, signals, failing disks, two runs at once, backups, and stores from older versions.
- It's only tested that waits end, that valid requests are accepted, that `add`, `set`, `free` and
  `abort` make the right changes, and that the checksum notices damage. The same goes for the
  simulated drive, and for how many blocks and how much memory a request takes.

To run the proofs and the tests, use `stet prove --thorough` and `stet test --thorough --scripts`.

## Limits
While it runs:
- Closing the terminal (SIGHUP) acts as a power cut, so it can lose the latest ordered transactions.
- A run doesn't notice if the store's file, `drive`, is cut short or copied over. It can go on saying
  `durable N`, and the next command may find the store damaged.
- If the real disk fails a sync, the program writes those blocks again, or leaves a warning for the
  next run. If it's killed first, or can do neither, that run may trust blocks that are never saved.

Copying and moving a store:
- **A copy made during a run can hold half of a transaction,** and still open as healthy.
- Copying a `dump` by `put` loses a text's last byte if that's a carriage return (CR).
- `drive` can't be a symbolic link to another folder, though the store's folder can be a link.
- If you name a store as `.`, or by a path that ends in `..`, its folder's own name isn't synced. If
  you've just copied or moved the folder, open it once by its name.

Damage:
- The checksums have 64 bits, so garbage could in principle pass, and a text can be crafted to.
- **The last transactions before a crash aren't protected from damage.** A spoiled entry or new page
  can look like a lost write, and recovery then stops there without a word, even at a durable
  transaction. It can only tell if a checkpoint had noted that transaction, or if a whole entry was
  committed after it was known to be durable.
- **A whole block that's out of date or misplaced is believed,** since it passes its checksum. If a
  disk loses or misdirects a write that it has synced, a page can read as its old text or as another
  page's, and half of a transaction can show, with no warning.
- A store can't be opened, even with `--accept-loss`, if its *label* is spoiled or unreadable. That's
  its first block, which has its sizes. Nor can it if one copy of its checkpoint is damaged and a
  power cut tore the other.
- If the block where the log's next entry would go can't be read, the store is refused until you
  accept a loss. That's so even if it was closed normally and nothing is lost.

Older versions:
- This version opens older stores, but there's no going back. Once it has made or opened a store,
  every older version says that the store is damaged, changes nothing and exits with 3.
- If a store crashed under an older version, a spoiled block can leave a page with a dropped
  transaction's text, with no warning. If that version had no `--accept-loss`, none of the
  transactions in its log are protected from damage.
