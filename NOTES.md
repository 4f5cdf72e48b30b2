# Notes

## Open questions
- **Is filling an unused page an overwrite?** The spec holds back "in-place writes" and also "delays
  reusing freed pages". The delay is only needed if new data goes straight to an unused page, so
  that's how it's read here. A new page is written at once, and its checksum goes in the log. An
  overwrite is a write to a page that a transaction has filled, and those are held back.
- **Is recovery "normal work"?** It's taken not to be. Opening a store flushes the drive once, since
  the notices for an earlier run's writes are gone.
- **Should decay in the log be reported?** The spec only speaks of lost pending writes. Today one
  spoiled byte in an entry that no checkpoint covers drops it and all that follow, even durable ones,
  and the command exits with 0. Each entry could record what was durable before it, so that most such
  damage is noticed, but then the store wouldn't open until someone accepted the loss.
- **Can an attacker choose what's logged?** It's assumed not. A new page is known by its XXH64, so
  text that's crafted to match the page's earlier contents can make recovery keep a transaction whose
  write was lost, with the old contents. A cryptographic checksum would stop that, at the cost of a
  new saved format and some speed.
- **Must a store survive a failed sync and a kill together?** A kill just after the real disk fails a
  sync leaves no warning, and then pages that are later called durable can be lost. Copying the
  drive after every unclean end would cover it, but each power cut would then cost a whole copy.
- **May the simulated drive sync its file during a commit?** The engine never asks for a flush, but
  the simulation syncs after each half of a cache of writes, and that commit waits for the real disk.
  The alternative is to sync on another thread.
- **Should SIGTERM and Ctrl-C close the store?** Today they act like a power cut, so an orderly
  shutdown can lose the last second's ordered transactions.
- **Should `dump` go on past a damaged page?** Today it stops there with 3, and later pages can only
  be read with `get`.

## Rules that must always hold
1. After a power cut I get my transactions from the first up to some point, each one whole and with
   none skipped, and I'm told which is the last.
2. A transaction that I was told is durable is never lost.
3. A page is overwritten only after its own log entry and every earlier one are known to be safe.
4. A page that I freed isn't used again while a power cut could still bring it back.
5. Once the store is open, the drive is never forced to flush.
6. I read what I last wrote, whether or not it has landed.
7. A block is never written while an earlier write to it is waiting for its notice.

## Other rules
- A refused request ends the run. Its transaction is dropped, and the earlier ones are made durable.
- Input that ends with uncommitted edits drops them, and exits with 1.
- Transactions are numbered from 1, and an empty one gets a number too. After a crash, the numbers of
  those that were lost are used again.
- `add` takes the lowest page that's vacant. If only freed pages are left, it waits for a checkpoint.
  A page that the open transaction frees isn't available to that transaction.
- An ordered commit waits for the drive only when the log is full.
- A transaction's entry has to fit in the log. A replaced page takes its size there, and a new or
  freed page a few bytes.
- The simulated drive catches up on its own after about a second, even if the input is quiet or
  nobody reads the replies. Until then its cache is in the program's memory, so a signal that ends
  the program acts like a power cut.
- One command has a store at a time, and another fails at once as busy. `recover` and `dump` write to
  it too.
- A page that fails its checksum is reported when it's read, which ends the command with 3.
- Once the drive has refused a write, nothing more is sent to it. The command ends with 3, at the
  latest in its next commit.
- If the real disk fails a sync, and what that lost can't be written again, the command leaves an
  empty file `unsaved` in the store. The next one replaces the drive's file with a copy, and removes
  `unsaved`. It fails with 3 until there's room for the copy. Once the machine has restarted, it's
  safe to remove `unsaved` by hand.
- `--pages` and `--log-blocks` go up to 16,777,216, and can't be changed later.
- Blank lines are skipped, and a line may end with CR LF.
