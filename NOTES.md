# Notes

## Open questions
- **Is filling an unused page an overwrite?** The spec holds back "in-place writes" and also "delays
  reusing freed pages". The delay is only needed if new data goes straight to an unused page, so
  that's how it's read here. A new page is written at once, and its checksum goes in the log. An
  overwrite is a write to a page that a transaction has filled, and those are held back.
- **Is recovery "normal work"?** It's taken not to be. Opening a store flushes the drive once, since
  the notices for an earlier run's writes are gone.

## Rules that must always hold
1. After a power cut I get my transactions from the first up to some point, each one whole and with
   none skipped, and I'm told which is the last.
2. A transaction that I was told is durable is never lost.
3. A page is overwritten only after its own log entry and every earlier one are known to be safe.
4. A page that I freed isn't used again while a power cut could still bring it back.
5. Once the store is open, the drive is never forced to flush.
6. I read what I last wrote, whether or not it has landed.
