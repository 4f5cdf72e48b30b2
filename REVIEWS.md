# Reviews

## 2027-01-09, at b6972bc
One bug, which takes a power cut and a spoiled block together. I found none in `put`, and none from a
power cut, a kill or a signal alone.

### Bug: half of a transaction is shown as a healthy store

    cabinet create s --pages 2 --log-blocks 4
    printf 'put 0 old\nput 1 old\ncommit\n' | cabinet run s
    printf 'set 0 new\nset 1 new\ncommit\nsync\nstatus\ncrash\n' | cabinet run s --seed 1
    printf X | dd of=s/drive bs=1 seek=16400 conv=notrunc   # one byte of transaction 2's entry
    cabinet dump s

- **It did:** print `kept 1`, `0: new` and `1: old`, and exit with 0, with no warning. No transaction
  ever left the pages like that.
- **The right answer:** `kept 1` with both pages `old`, `kept 2` with both `new`, or a report of damage
  with exit code 3. README.md says that a transaction is kept whole or not at all, and that such
  damage "ends the prefix there". It only warned of a dropped transaction's overwrites after
  `--accept-loss`, where the operator has been told. Losing transaction 2 in silence is a known limit,
  but keeping half of it wasn't.
- It also happens at the default sizes. In the random runs below, 50 of about 34,000 spoiled blocks
  left a page with contents that the last transaction kept didn't have, and no word of a loss.

### For the owner to decide
I saw each of these. The first two are in README.md's Limits.
1. **A whole burst of durable transactions can go in silence.** 100 times `commit`, then `sync`
   (`durable 100`) and `crash`. With the first log block zeroed, `dump` prints `kept 0` and exits with 0.
2. **The version before `put` drops a durable transaction of puts for good.** I put pages 9000 to
   9299, then `commit durable` and `crash`. A build of ecf0723 printed `kept 0` and exited with 0, and
   after that this version found no pages either. This is NOTES.md's open question.
3. **One spoiled block can shut the whole store,** and `--accept-loss` doesn't help. That's so for the
   label, which has no copy, and for one copy of the checkpoint if a power cut tore the other (20 of
   the 34,000). For the second, create a store with `--pages 2 --log-blocks 4 --record-bytes 9000`,
   run an `append` of 4,000 bytes, `commit durable` and `crash` with `--seed 4`, and zero block 1.
4. **A run doesn't notice that its `drive` was cut short or copied over in place.** It goes on saying
   `durable N` and exits with 0, and the next command finds the store damaged. Removing the file, or
   renaming another over it, is noticed at the next durable commit.
5. **Copying a `dump` by `put` drops a text's last byte if that's a CR,** since it then reads as part of
   CR LF. `put 1 a\r\r\n` stores such a text.
6. **A store whose `drive` is a symbolic link to another folder won't open.** It exits with 3, and the
   advice is about package.stet. A link to the store's folder works.
7. **Any line of over 4,144 bytes is told "a page holds at most 4080 bytes",** even an `append` or a
   `read`.

### What I tried
- About 4,200 random stores of 8 runs each, through the built program and beside a model of my own:
  puts (one at a time and in bulk), sets, frees, records of any bytes, aborts and crashes, with logs
  from 1 block, rooms at the edges of a segment and caches from 1 write. Every reply and dump matched.
  After each run I spoiled one block of a copy, and no record ever read as other text.
- SIGTERM, SIGINT and SIGKILL in a flood, a failed sync or write at each stage of a short run, closed
  and full streams, two commands at once, a dump piped into its own store, odd paths and links, odd
  numbers and bytes, and an interrupted `create`.
- Logs of 1, 2 and 3 blocks take 288, 562 and 835 adds, and 368, 741 and 1,113 puts to high pages.
- The limits, on sparse files: the last 1,000 of 16,777,216 pages, and 1.3 GB of records through the
  largest room (13 s). With the largest log, a run of one commit took 22 s, since opening reads it all.
  Transactions of 500,000 puts and of 1,000,000 records took under 3 s.
- Not tried: text crafted to collide in the checksum, a kill just after a failed sync, and a cut of the
  real machine's power.
