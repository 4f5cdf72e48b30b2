# Notes

## Rules that must always hold
1. After a power cut I get my transactions from the first up to some point, each one whole and with
   none skipped, and I'm told which is the last. My pages and records are exactly as that one left
   them, so the records have no gap.
2. A transaction that I was told is durable is never lost. No power cut makes one of its records read
   as other text, and such a record only goes to make room for newer ones that are kept.
3. A page or a block of records is overwritten only after its own log entry and every earlier one are
   known to be safe. Filling an unused page isn't an overwrite.
4. A page that I freed, or a block whose records have rolled off, isn't used again while a power cut
   could still bring back what it held.
5. Once the store is open, the drive is never forced to flush, for pages or for records. The flush at
   opening isn't normal work.
6. No block, whatever it holds, is written while an earlier write to it is waiting for its notice.
7. I read what I last wrote, whether or not it has landed.
8. A well-formed `put N TEXT` to one of the store's pages is never refused. Page N then reads as TEXT,
   no other page has changed, and `add` never gives me page N while it's in use.
9. A power cut or a kill alone never makes a store refuse to open.
10. After one SIGTERM or Ctrl-C on a working drive, every transaction that I was told is ordered is
    kept, and no edit that I hadn't committed.
11. Damage isn't hidden from me. A block that can't be read counts as spoiled.
    - After any power cut and one spoiled block, each page and record reads as of `kept N` or is
      reported as damaged, in later runs too, unless I've accepted a loss. A store that crashed under
      an older version doesn't have this protection.
    - If a spoiled block has cost a durable transaction, I'm told, and nothing changes until I accept
      the loss. That takes a checkpoint that had noted the transaction, or a whole entry in the log
      that was committed after it was known to be durable.
    - A block that can't be read never costs any transaction unless I accept that. Until then, if it
      may hold part of one that would otherwise be kept, nothing changes.
    - Even after a loss is accepted, no record reads under another's number.
12. In a store that was closed normally, one spoiled block, other than the label, costs only the
    records that have bytes in it. The 8 bytes that a record costs beyond its text are among those.
13. Once this version has made or opened a store, an older one either keeps all of its durable
    transactions, or exits with 3 and changes nothing.

## Other rules
Transactions and pages:
- Input that ends with uncommitted edits or records drops them, and exits with 1.
- Transactions and records are numbered from 1, and an empty transaction gets a number too. A number is
  only used again if an abort or a crash has dropped what had it.
- `add` takes the lowest page that's vacant. If only freed pages are left, it waits for a checkpoint.
  A page that the open transaction frees isn't available to that transaction's adds.
- A `put` to a page that an earlier transaction freed waits, if need be, for the checkpoint that
  makes the page vacant (rule 4). If the open transaction freed it, the `put` takes the place of that
  `free`, and the page counts as replaced.
- An ordered commit waits for the drive only when the log is full. But any request that fills one of
  the simulated drive's batches waits while that syncs its file, even an ordered commit.

Sizes and costs:
- `--pages` and `--log-blocks` go up to 16,777,216, and can't be changed later.
- Room for records makes a store larger by 1.6% more than that room, plus 12 KiB at most.
- An entry's own fields take about 45 bytes of the log, and dropping records takes none. A new page
  takes 13 to 16 bytes, more for a higher number. In a transaction that has a `put`, each takes 11 if
  that saves a block.
- Filling a new store by `put` sends no more blocks than filling it by `add`, and takes no more of the
  log, however high the pages' numbers are. A `put` to a page that's in use costs what a `set` does.
- A checkpoint's note nearly always takes one block, but a whole copy when recovering from a crash.

Input:
- Blank lines are skipped, and a line may end with CR LF.
- A line of over 4,144 bytes, counting its ending, is refused as too long, whatever it asks for.
- A `put` beyond the store's pages is told the highest page, even if its number is too large for `set`
  to read.
- `read` takes numbers of any size, written in decimal digits alone, with one space before each.

Running and stopping:
- One command has a store at a time, and another fails at once as busy. `recover` and `dump` write to
  it too.
- The simulated drive catches up on its own after about a second, even if the input is quiet or
  nobody reads the replies. Until then its cache is in the program's memory, so a signal that ends
  the program, other than SIGTERM or SIGINT, acts like a power cut.
- After SIGTERM or SIGINT, the request in hand is finished, but its reply is dropped or cut short if
  nobody reads it. A `read` that has more than 4 KiB left to print stops after a whole line, with no
  `end`, and the run has no closing `durable` line. A stream that fails or a request that's refused
  is no longer reported, and a second signal doesn't cut the closing short.

Damage:
- A damaged page is reported when it's read, and a `get` of it ends the run with 3.
- A damaged record in a `read` counts toward COUNT, and doesn't end the run or change its exit code.
- Damaged records may roll off together once they're the oldest, and so may those that can't be read.
- A store that's refused prints nothing on standard output. `durable transaction N is damaged` names
  the first that can't be kept, and appending goes on once that loss is accepted.
- If `recover --accept-loss` is cut off before it prints `kept N`, it may have to be run again.
- Opening writes over the log's unreadable blocks, which mends them on most drives.

A failing disk:
- Once the drive has refused a write, nothing more is sent to it. The command ends with 3, at the
  latest in its next commit.
- If the real disk fails a sync, and what that lost can't be written again, the command leaves an
  empty file `unsaved` in the store. The next one replaces the drive's file with a copy, and removes
  `unsaved`. It fails with 3 until there's room for the copy. Once the machine has restarted, it's
  safe to remove `unsaved` by hand.
- That copy would lose any block that can't be read, so it fails with 3 until I accept the loss,
  whatever the block holds.
- If `unsaved` is anything but an empty file, even a link to one, every command names it, changes
  nothing and exits with 3. It's never removed or overwritten.
