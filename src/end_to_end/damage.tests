// Stores with a block that's spoiled, or that can't be read.
import system { Disk }
import server/scenarios { CommandResult, read_file, read_file_bytes, run_command, write_file }
import /src/bad_sector { BadSector }
import /src/main
import ./machine { create_small, drive_bytes, last_confirmed, lines, on_empty_machine, replies_to }

// Where things are in the store of `with_three_pages`. That's written out here, and not asked of
// src/layout.stet, so that the tests notice if it changes.
const label_block = 0
const first_checkpoint_block = 1
const second_checkpoint_block = 2
const log_blocks = 16
const total_blocks = 23

// Each transaction's entry takes one block.
fn entry_block(number: Int) -> Int { 2 + number }
fn page_block(page: Int) -> Int { 19 + page }

const page_texts: List<Text> = ["door open", "fan on", "link up"]

fn main_with_bad_sector() -> u8 {
  disk = BadSector() catch e { panic("{e}") }
  with Disk = take disk { main.main() }
}

// Runs the scene on a store with three durable transactions, each of which added a page.
fn with_three_pages(has_crashed: Bool, scene: fn()) {
  scenarios.run(main_with_bad_sector, autostart: false, () => {
    expect run_command("create s --pages 4 --log-blocks {log_blocks}") == CommandResult {}
    var script = page_texts.map(text => "add {text}\ncommit durable\n").join("")
    if has_crashed { script.add("crash") }
    expect last_confirmed(run_command("run s", input: script).stdout) == 3
    scene()
  })
}

// In that store, the block can't be read until it's written.
fn make_unreadable(block: Int) { write_file(bad_sector.marker, "{block}") }

// What `dump` says of that store.
fn dump_of(kept: Int, damaged_pages: [Int] = []) -> CommandResult {
  var dump = CommandResult { stdout: "kept {kept}\n" }
  for page, text in page_texts[..kept] {
    if damaged_pages.has(page) {
      dump.stderr.add("cabinet: page {page} is damaged\n")
      dump.exit_code = 3
    } else {
      dump.stdout.add("{page}: {text}\n")
    }
  }

  dump
}

// Where each part of a sealed value starts in its first block.
const checksum_start = 0
const size_start = 8
const payload_start = 16

fn spoil(block: Int, byte: Int = payload_start + 1) {
  var bytes = drive_bytes()
  bytes[block * 4096 + byte] ^= 1
  write_file("s/drive", bytes)
}

fn lost_transaction(number: Int) -> CommandResult {
  CommandResult {
    exit_code: 3,
    stderr: "cabinet: durable transaction {number} is damaged; "
      + "to drop it and all that follow, run `cabinet recover STORE --accept-loss`\n",
  }
}

test "dump goes on past a damaged page" with scenarios {
  with_three_pages(has_crashed: false, () => {
    spoil(page_block(1))
    expect run_command("dump s") == CommandResult {
      exit_code: 3,
      stdout: "kept 3\n0: door open\n2: link up\n",
      stderr: "cabinet: page 1 is damaged\n",
    }
  })
}

test "whichever pages are damaged, dump lists the rest and names each of those" with scenarios {
  is_damaged = [each(false, true), each(false, true), each(false, true)]
  damaged_pages = [0, 1, 2].filter(page => is_damaged[page])
  with_three_pages(has_crashed: false, () => {
    for page in damaged_pages { spoil(page_block(page)) }
    spoil(page_block(3))  // This one is unused.
    expect run_command("dump s") == dump_of(kept: 3, damaged_pages)
  })
}

test "a store that has lost a durable transaction is refused and left alone" with scenarios {
  with_three_pages(has_crashed: true, () => {
    spoil(each(entry_block(1), page_block(0)))
    expect_refusal(lost_transaction(1))
  })
}

test "once a loss is accepted, the store opens and what was dropped never returns" with scenarios {
  with_three_pages(has_crashed: true, () => {
    spoil(each(entry_block(2), page_block(1)))
    expect run_command("recover s").stderr.contains("durable transaction 2 is damaged")
    expect run_command("recover s --accept-loss") == CommandResult { stdout: "kept 1\n" }

    // The new transaction 2 ends just where the dropped transaction 3 begins.
    expect run_command("run s", input: "add fan on\ncommit durable\ncrash\n")
      == CommandResult { stdout: "kept 1\npage 1\ndurable 2\n" }
    expect run_command("dump s") == CommandResult { stdout: "kept 2\n0: door open\n1: fan on\n" }
  })
}

test "--accept-loss is only for recover, and makes no difference without a loss" with scenarios {
  with_three_pages(has_crashed: true, () => {
    expect run_command("recover s --accept-loss") == CommandResult { stdout: "kept 3\n" }
    script = lines(["set 1 fan off", "free 0", "commit durable", "set 2 link down", "crash"])
    expect run_command("run s", input: script) == CommandResult { stdout: "kept 3\ndurable 4\n" }
    expect run_command("dump s/.") == CommandResult { stdout: "kept 4\n1: fan off\n2: link up\n" }
    for command in ["create t", "run s", "dump s"] {
      expect run_command("{command} --accept-loss")
        is CommandResult { exit_code: 2, stdout: "", .. }
    }

    write_file("s/drive", "not a store\n")
    expect run_command("recover s --accept-loss") is CommandResult { exit_code: 3, stdout: "", .. }
  })
}

test "a crash and a spoiled entry or new page don't show half of a transaction" with scenarios {
  page_2_block = 9  // This store's log is shorter, so its pages start at block 7.
  (pages, seed, addition, block) = each((2, 1, "", entry_block(2)), (3, 3, "add x\n", page_2_block))
  on_empty_machine(() => {
    expect run_command("create s --pages {pages} --log-blocks 4") == CommandResult {}
    expect run_command("run s", input: "put 0 old\nput 1 old\ncommit\n").exit_code == 0
    script = "set 0 new\nset 1 new\n{addition}commit\nsync\nstatus\ncrash\n"
    expect last_confirmed(run_command("run s --seed {seed}", input: script).stdout) == 2
    spoil(block, payload_start)
    found = run_command("dump s")
    expect found == CommandResult { stdout: "kept 1\n0: old\n1: old\n" }
      or found == lost_transaction(2)
  })
}

// Each of these costs 1,008 bytes, so a block of the ring holds just four.
fn reading(number: Int) -> Text { "{number}".pad_start(1000, '.') }

// The blocks of the store below are the label, and then 4 each of checkpoints, log, pages and ring.
const readings_page_block = 9
const readings_total_blocks = 17

// Records 1 to 4 are in the ring's first block, and so on. Records 17 and 18 haven't filled a
// block, so they're still in the checkpoint, and this is past the end of the drive.
fn ring_block_of(number: Int) -> Int { 13 + (number - 1) / 4 }

// Runs the scene on a closed store with one page, and records 6 to 18.
fn with_readings(scene: fn()) {
  on_empty_machine(() => {
    expect run_command("{create_small} --record-bytes {13 * 1008}") == CommandResult {}
    var script = "add page\n"
    for number in 1..=18 { script.add("append {reading(number)}\ncommit\n") }
    expect run_command("run s", input: script).exit_code == 0
    scene()
  })
}

test "a spoiled block costs just its own records, and the store goes on" with scenarios {
  set_time_limit(120s)
  block = each(label_block + 1..readings_total_blocks)
  with_readings(() => {
    spoil(block, each(checksum_start, size_start + 1, payload_start + 3))
    var listed = List<Text>(), dumped = CommandResult { stdout: "kept 18\n0: page\n" }
    if block == readings_page_block {
      dumped = CommandResult {
        exit_code: 3,
        stdout: "kept 18\n",
        stderr: "cabinet: page 0 is damaged\n",
      }
    }

    for number in 6..=18 {
      if ring_block_of(number) == block {
        listed.push("record {number} is damaged\n")
        dumped.stderr.add("cabinet: record {number} is damaged\n")
        dumped.exit_code = 3
      } else {
        listed.push("record {number}: {reading(number)}\n")
        dumped.stdout.add("record {number}: {reading(number)}\n")
      }
    }

    expect run_command("dump s") == dumped
    expect replies_to(["read 0", "read 7 3", "add more", "append", "commit"])
      == (
        0,
        "kept 18\n{listed.join("")}end\n{listed[1..4].join("")}end\npage 1\nrecord 19\nordered 19\ndurable 19\n",
      )
  })
}

test "damaged records roll off together, but not before they're the oldest" with scenarios {
  with_readings(() => {
    spoil(ring_block_of(9), checksum_start)  // That takes records 9 to 12.
    var script = List<Text>()
    for number in 19..=27 {
      script.extend(["append {reading(number)}", "commit", "records"])
    }

    replies = run_command("run s", input: script.join("\n")).stdout.lines()
    firsts = replies.filter_map(line => line.strip_prefix("first ")?.cut(',').0.to_int())
    expect firsts == [7, 8, 9, 13, 13, 13, 13, 14, 15]
    expect run_command("dump s").exit_code == 0
  })
}

// No entry has come as far as this.
const spare_log_block = entry_block(8)

test "a bad sector that holds nothing that's needed doesn't shut the store" with scenarios {
  with_three_pages(has_crashed: false, () => {
    make_unreadable(each(first_checkpoint_block, spare_log_block, page_block(3)))
    expect run_command("dump s") == dump_of(kept: 3)
  })
}

test "a page that can't be read is damaged, and hides no other" with scenarios {
  with_three_pages(has_crashed: false, () => {
    make_unreadable(page_block(1))
    expect run_command("dump s") == dump_of(kept: 3, damaged_pages: [1])
  })
}

fn cannot_read(block: Int) -> CommandResult {
  CommandResult {
    exit_code: 3,
    stderr: "cabinet: block {block} can't be read; try again, or to drop any transaction that needs it "
      + "and all that follow, run `cabinet recover STORE --accept-loss`\n",
  }
}

fn pages_in(block: Int) -> List<Int> { [0, 1, 2].filter(page => page_block(page) == block) }

fn expect_refusal(expected: CommandResult) {
  before = read_file_bytes("s/drive")
  for command in ["run s", "recover s", "dump s"] {
    expect run_command(command, input: "commit\n") == expected
    expect read_file_bytes("s/drive") == before
  }
}

// Wherever the log comes to end, the block doesn't shut the store again.
fn expect_to_go_on(kept: Int) {
  for number in kept + 1..=kept + log_blocks {
    expect run_command("run s", input: "commit durable\ncrash\n")
      == CommandResult { stdout: "kept {number - 1}\ndurable {number}\n" }
  }
}

test "whichever block can't be read, no transaction is dropped without my consent" with scenarios {
  set_time_limit(120s)
  (block, has_crashed) = (each(label_block + 1..total_blocks), each(false, true))

  // Even in a store that was closed, a fourth transaction's entry may be in the block.
  needed_by: Int? = if block == entry_block(4) {
    4
  } else {
    [1, 2, 3].first_where(
      n => has_crashed and (block == entry_block(n) or block == page_block(n - 1))
    )
  }

  with_three_pages(has_crashed, () => {
    make_unreadable(block)
    kept = (needed_by else 4) - 1
    if needed_by is not none {
      expect_refusal(cannot_read(block))
      expect run_command("recover s --accept-loss") == CommandResult { stdout: "kept {kept}\n" }
    }

    expect run_command("dump s") == dump_of(kept, pages_in(block))
    expect_to_go_on(kept)
  })
}

test "a store that was refused for an unreadable block loses nothing if the next read works"
    with scenarios {
  block = each(entry_block(1), entry_block(3), entry_block(4), page_block(1))
  with_three_pages(has_crashed: true, () => {
    make_unreadable(block)
    expect_refusal(cannot_read(block))
    write_file(bad_sector.marker, "")
    expect run_command("dump s") == dump_of(kept: 3)
  })
}

fn cannot_open_without(block: Int) -> CommandResult {
  CommandResult {
    exit_code: 3,
    stderr: "cabinet: block {block} can't be read, and the store can't be opened without it; "
      + "try again, or use a backup\n",
  }
}

test "a store doesn't open without its label, or its only whole checkpoint" with scenarios {
  (block, needs_copying) = (each(label_block, first_checkpoint_block), each(false, true))
  with_three_pages(has_crashed: false, () => {
    make_unreadable(block)
    if needs_copying { write_file("s/unsaved", "") }
    spoil(second_checkpoint_block, checksum_start)
    expect_refusal(cannot_open_without(block))
    expect run_command("recover s --accept-loss") == cannot_open_without(block)
  })
}

test "a drive that's cut short fails, even if what's left of its last block can't be read"
    with scenarios {
  with_three_pages(has_crashed: false, () => {
    make_unreadable(total_blocks - 1)
    whole = drive_bytes()
    write_file("s/drive", whole[..whole.size - 1])
    expect_refusal(CommandResult {
      exit_code: 3,
      stderr: "cabinet: s/drive: the file has been cut short\n",
    })
  })
}

test "a store that has to be copied only loses an unreadable block with my consent" with scenarios {
  block = each(first_checkpoint_block, spare_log_block, page_block(1))
  with_three_pages(has_crashed: false, () => {
    make_unreadable(block)
    write_file("s/unsaved", "")
    expect_refusal(cannot_read(block))
    expect read_file("s/unsaved") == ""
    expect run_command("recover s --accept-loss") == CommandResult { stdout: "kept 3\n" }
    expect read_file("s/unsaved") is none
    expect run_command("dump s") == dump_of(kept: 3, pages_in(block))
  })
}
