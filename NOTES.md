# Notes

## Rules that must always hold
1. After a power cut I get my transactions from the first up to some point, each one whole and with
   none skipped, and I'm told which is the last. My pages and records are exactly as that one left
   them, so the records have no gap.
2. A transaction that I was told is durable is never lost. No power cut makes one of its records read
   as other text, and such a record only goes to make room for newer ones that are kept.
3. A page or a block of records is overwritten only after its own log entry and every earlier one are
   known to be safe. Filling an unused page isn't an overwrite.
4. A page that I freed, or a block whose records have rolled off, isn't used again while a power cut
   could still bring back what it held.
5. Once the store is open, the drive is never forced to flush, for pages or for records. The flush at
   opening isn't normal work.
6. No block, whatever it holds, is written while an earlier write to it is waiting for its notice.
7. I read what I last wrote, whether or not it has landed.
8. A well-formed `put N TEXT` to one of the store's pages is never refused. Page N then reads as TEXT,
   no other page has changed, and `add` never gives me page N while it's in use.
9. A power cut or a kill alone never makes a store refuse to open.
10. After one SIGTERM or Ctrl-C on a working drive, every transaction that I was told is ordered is
    kept, and no edit that I hadn't committed.
11. Damage isn't hidden from me. A block that can't be read counts as spoiled.
    - After any power cut and one spoiled block, each page and record reads as of `kept N` or is
      reported as damaged, in later runs too, unless I've accepted a loss. A store that crashed under
      an older version doesn't have this protection.
    - If a spoiled block has cost a durable transaction, I'm told, and nothing changes until I accept
      the loss. That takes a checkpoint that had noted the transaction, or a whole entry in the log
      that was committed after it was known to be durable.
    - A block that can't be read never costs any transaction unless I accept that. Until then, if it
      may hold part of one that would otherwise be kept, nothing changes.
    - Even after a loss is accepted, no record reads under another's number.
12. In a store that was closed normally, one spoiled block, other than the label, costs only the
    records that have bytes in it. The 8 bytes that a record costs beyond its text are among those.
13. Once this version has made or opened a store, an older one either keeps all of its durable
    transactions, or exits with 3 and changes nothing.

## Other rules
- A refused request ends the run. Its transaction is dropped, and the earlier ones are made durable.
- Input that ends with uncommitted edits or records drops them, and exits with 1.
- Transactions are numbered from 1, and an empty one gets a number too. After a crash, the numbers of
  those that were lost are used again.
- `add` takes the lowest page that's vacant. If only freed pages are left, it waits for a checkpoint.
  A page that the open transaction frees isn't available to that transaction's adds.
- A `put` to a page that an earlier transaction freed waits, if need be, for the checkpoint that
  makes the page vacant (rule 4). If the open transaction freed it, the `put` takes the place of that
  `free`, and the page counts as replaced.
- A `put` beyond the store's pages is told the highest page, even if its number is too large for `set`
  to read.
- An ordered commit waits for the drive only when the log is full.
- A transaction's entry has to fit in the log. A replaced page takes its size there, and a new or
  freed page a few bytes. The entry's own fields take about 45 bytes. So a `put` that replaces a page
  can have its commit refused, as a `set` can.
- A new page takes 13 to 16 bytes in the log, more for a higher number. In a transaction that has a
  `put`, each takes 11 if that saves a block.
- The simulated drive catches up on its own after about a second, even if the input is quiet or
  nobody reads the replies. Until then its cache is in the program's memory, so a signal that ends
  the program, other than SIGTERM or SIGINT, acts like a power cut.
- After SIGTERM or SIGINT, the request in hand is finished, but its reply is dropped or cut short if
  nobody reads it. A `read` that has more than 4 KiB left to print stops after a whole line, with no
  `end`. A stream that fails or a request that's refused is no longer reported, and a second signal
  doesn't cut the closing short.
- One command has a store at a time, and another fails at once as busy. `recover` and `dump` write to
  it too.
- If `recover --accept-loss` is cut off before it prints `kept N`, it may have to be run again.
- A page that fails its checksum is reported when it's read, and a `get` of it ends the run with 3.
- A page or a record that can't be read is called damaged, just as if it were spoiled. So if the oldest
  records can't be read when an `append` needs their room, they roll off together.
- A damaged record in a `read` doesn't end the run or change its exit code.
- `read` takes numbers of any size, written in decimal digits alone, with one space before each.
- Once the drive has refused a write, nothing more is sent to it. The command ends with 3, at the
  latest in its next commit.
- If the real disk fails a sync, and what that lost can't be written again, the command leaves an
  empty file `unsaved` in the store. The next one replaces the drive's file with a copy, and removes
  `unsaved`. It fails with 3 until there's room for the copy. Once the machine has restarted, it's
  safe to remove `unsaved` by hand.
- That copy would lose any block that can't be read, so it fails with 3 until I accept the loss,
  whatever the block holds.
- If `unsaved` is anything but an empty file, even a link to one, every command names it, changes
  nothing and exits with 3. It's never removed or overwritten.
- `--pages` and `--log-blocks` go up to 16,777,216, and can't be changed later.
- Blank lines are skipped, and a line may end with CR LF.
- A line of over 4,144 bytes, counting its ending, is refused as too long, whatever it asks for.
