# Reviews

## 2027-01-09, at b6972bc
One bug, which takes a power cut and a spoiled block together. I found none in `put`, and none from a
power cut, a kill or a signal alone.

### Bug: half of a transaction is shown as a healthy store

    cabinet create s --pages 2 --log-blocks 4
    printf 'put 0 old\nput 1 old\ncommit\n' | cabinet run s
    printf 'set 0 new\nset 1 new\ncommit\nsync\nstatus\ncrash\n' | cabinet run s --seed 1
    printf X | dd of=s/drive bs=1 seek=16400 conv=notrunc   # one byte of transaction 2's entry
    cabinet dump s

- **It did:** print `kept 1`, `0: new` and `1: old`, and exit with 0, with no warning. No transaction
  ever left the pages like that.
- **The right answer:** `kept 1` with both pages `old`, `kept 2` with both `new`, or a report of damage
  with exit code 3. README.md says that a transaction is kept whole or not at all, and that such
  damage "ends the prefix there". It only warned of a dropped transaction's overwrites after
  `--accept-loss`, where the operator has been told. Losing transaction 2 in silence is a known limit,
  but keeping half of it wasn't.
- It also happens at the default sizes. In the random runs below, 50 of about 34,000 spoiled blocks
  left a page with contents that the last transaction kept didn't have, and no word of a loss.

### For the owner to decide
I saw each of these. The first two are in README.md's Limits.
1. **A whole burst of durable transactions can go in silence.** 100 times `commit`, then `sync`
   (`durable 100`) and `crash`. With the first log block zeroed, `dump` prints `kept 0` and exits with 0.
2. **The version before `put` drops a durable transaction of puts for good.** I put pages 9000 to
   9299, then `commit durable` and `crash`. A build of ecf0723 printed `kept 0` and exited with 0, and
   after that this version found no pages either. This is NOTES.md's open question.
3. **One spoiled block can shut the whole store,** and `--accept-loss` doesn't help. That's so for the
   label, which has no copy, and for one copy of the checkpoint if a power cut tore the other (20 of
   the 34,000). For the second, create a store with `--pages 2 --log-blocks 4 --record-bytes 9000`,
   run an `append` of 4,000 bytes, `commit durable` and `crash` with `--seed 4`, and zero block 1.
4. **A run doesn't notice that its `drive` was cut short or copied over in place.** It goes on saying
   `durable N` and exits with 0, and the next command finds the store damaged. Removing the file, or
   renaming another over it, is noticed at the next durable commit.
5. **Copying a `dump` by `put` drops a text's last byte if that's a CR,** since it then reads as part of
   CR LF. `put 1 a\r\r\n` stores such a text.
6. **A store whose `drive` is a symbolic link to another folder won't open.** It exits with 3, and the
   advice is about package.stet. A link to the store's folder works.
7. **Any line of over 4,144 bytes is told "a page holds at most 4080 bytes",** even an `append` or a
   `read`.

### What I tried
- About 4,200 random stores of 8 runs each, through the built program and beside a model of my own:
  puts (one at a time and in bulk), sets, frees, records of any bytes, aborts and crashes, with logs
  from 1 block, rooms at the edges of a segment and caches from 1 write. Every reply and dump matched.
  After each run I spoiled one block of a copy, and no record ever read as other text.
- SIGTERM, SIGINT and SIGKILL in a flood, a failed sync or write at each stage of a short run, closed
  and full streams, two commands at once, a dump piped into its own store, odd paths and links, odd
  numbers and bytes, and an interrupted `create`.
- Logs of 1, 2 and 3 blocks take 288, 562 and 835 adds, and 368, 741 and 1,113 puts to high pages.
- The limits, on sparse files: the last 1,000 of 16,777,216 pages, and 1.3 GB of records through the
  largest room (13 s). With the largest log, a run of one commit took 22 s, since opening reads it all.
  Transactions of 500,000 puts and of 1,000,000 records took under 3 s.
- Not tried: text crafted to collide in the checksum, a kill just after a failed sync, and a cut of the
  real machine's power.

## 2027-01-09, a second review, at ee66293
No new bug. I looked where the review above didn't, and its bug is still open.

### That bug doesn't need a spoiled log
A spoiled new page does it too, so try this on any fix:

    cabinet create s --pages 3 --log-blocks 4
    printf 'put 0 old\nput 1 old\ncommit\n' | cabinet run s
    printf 'set 0 new\nset 1 new\nadd x\ncommit\nsync\nstatus\ncrash\n' | cabinet run s --seed 3
    printf X | dd of=s/drive bs=1 seek=36880 conv=notrunc   # one byte of page 2
    cabinet dump s

It printed `kept 1`, `0: new` and `1: old`, and exited with 0. The right answers are as above.

### For the owner to decide
I saw each of these, and the worst come first. The first four aren't in README.md's Limits.
1. **A backup of a running store can hold half transactions, and open as healthy.** I ran `cp -r` on a
   default store while a flood of transactions each set two pages. All 40 copies dumped with exit code
   0, but 17 had text from after their `kept N`, and 16 of those had half of a transaction. `dump` is
   refused as busy during a run, so copying is what an operator would try, and nothing warns against
   it.
2. **One unreadable block does much more harm than one of garbage.** A bad sector usually fails the
   read (EIO). I made that happen to each block but the label in turn, in a store that was closed
   normally. Each failure exits with 3 and "the system reported an error", and doesn't name the block.
   - The store won't open if it's any block of the log (though none is needed), the first block of the
     checkpoint's first copy (though the second is whole), or the file's last block.
     `recover --accept-loss` gets past most of the log's, but the next command fails again.
   - If it's a page or a segment, `dump` stops there and hides the rest. If it's the oldest segment,
     an `append` that has to drop its records fails.
   - README.md's promise about "one spoiled block" holds only if that means a block that can be read.
     To see it, run `strace -f -P "$PWD/s/drive" -e inject=preadv2:error=EIO:when=8 cabinet dump s`.
3. **A whole block that's out of date, or in the wrong place, is believed.** That takes a disk which
   loses or misdirects a write that it has synced. In closed stores of `--pages 4 --log-blocks 8`, each
   of these dumped with exit code 0 and no warning:
   - With block 12 copied over block 11, page 0 read as page 1's text.
   - With block 11 as it was one run earlier, page 0 had its old text beside page 1's new.
   - With block 1 as it was one run earlier, a durable transaction's new page and record were gone
     and its overwrite stayed, though the checkpoint's second copy was whole and up to date.
4. **A file of my own that's named `unsaved` is deleted.** After `mkdir s; echo draft > s/unsaved`,
   `create s` succeeds, and `dump s` removes the file without a word, though it isn't empty as the
   program's own is. It does so even if the folder's `drive` turns out not to be a store.
5. **Closing the terminal can lose the last second's ordered commits,** as NOTES.md allows. After
   `put 0 a`, `commit`, `ordered 1` and SIGHUP, `dump` printed `kept 0`.
6. **The two limits that you've already accepted are real.** Given a freed page's text of 16 bytes, a
   few lines of arithmetic give another with its checksum. After a `put` of that, `commit` and `crash`,
   5 seeds of 12 kept the transaction with the freed text in the page. And after a kill just after a
   failed sync, the next run said `kept 1` and `durable 2` without writing transaction 1's page again.

### What I tried
- Power cuts of the real machine, replayed from the built program's system calls. At each sync, the
  writes since the last one were kept, lost or torn by sector, and later runs went on from such a cut.
  All of about 184,000 cuts left exactly a prefix of the pages and records, with all that was durable.
- Going on with a damaged store: 3,800 stores of 25 runs each beside a model, with up to 4 blocks
  spoiled at a time (not the label or checkpoints) and left so, and 2,900 losses accepted. But for the
  known bug and limit, all matched. Appends kept their numbers, no record read as other text, and
  `read`, `records` and `dump` agreed.
- Upgrades: 600 stores that builds of 2ef4280, 9835139 and ecf0723 had made, and then crashed or been
  killed in, all opened with the right pages. The first two builds refuse a new store and leave it
  alone.
- Time and memory: 3,000,000 commits of a record and a put stayed at 13 MB. Nothing was slow among
  small commits after one of 300,000 puts, freeing and refilling a full store, reads inside a large
  transaction, and a cache of 1,000,000 writes. A crashed run with 250 MB in its log took 570 MB of
  memory to recover.
- A folder renamed during a run, a store inside another, paths with `/./`, lines that arrive in pieces
  (even between CR and LF), extreme options, and SIGTERM to a stopped run.
- Not tried: a really full disk, and a user who isn't root.
