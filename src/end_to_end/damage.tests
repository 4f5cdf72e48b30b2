// Stores with a block that's spoiled, or that can't be read.
import system { Disk }
import server/scenarios { CommandResult, read_file, read_file_bytes, run_command, write_file }
import /src/bad_sector { BadSector }
import /src/main
import ./machine { create_small, last_confirmed, lines, on_empty_machine, replies_to }

const three_durable_pages =
  "add door open\ncommit durable\nadd fan on\ncommit durable\nadd link up\ncommit durable\n"

// Runs the scene on a store that has been given those pages, and then this last line.
fn with_three_pages(last_line: Str, scene: fn()) {
  on_empty_machine(() => {
    expect run_command("create s --pages 4 --log-blocks 16") == CommandResult {}
    script = three_durable_pages + last_line
    expect last_confirmed(run_command("run s", input: script).stdout) == 3
    scene()
  })
}

// A byte of this page's contents, in the drive of that store.
fn byte_of_page(page: Int) -> Int { 77_841 + page * 4096 }

fn spoil(byte: Int) {
  var bytes = read_file_bytes("s/drive") else panic("the store has no drive")
  bytes[byte] ^= 1
  write_file("s/drive", bytes)
}

test "dump goes on past a damaged page" with scenarios {
  with_three_pages("", () => {
    spoil(byte_of_page(1))
    expect run_command("dump s") == CommandResult {
      exit_code: 3,
      stdout: "kept 3\n0: door open\n2: link up\n",
      stderr: "cabinet: page 1 is damaged\n",
    }
  })
}

test "whichever pages are damaged, dump lists the rest and names each of those" with scenarios {
  is_damaged = [each(false, true), each(false, true), each(false, true)]
  with_three_pages("", () => {
    var expected = CommandResult { stdout: "kept 3\n" }
    for page, contents in ["door open", "fan on", "link up"] {
      if is_damaged[page] {
        spoil(byte_of_page(page))
        expected.stderr.add("cabinet: page {page} is damaged\n")
        expected.exit_code = 3
      } else {
        expected.stdout.add("{page}: {contents}\n")
      }
    }

    spoil(byte_of_page(3))  // This one is unused.
    expect run_command("dump s") == expected
  })
}

test "a store that has lost a durable transaction is refused and left alone" with scenarios {
  with_three_pages("crash", () => {
    first_entry = 12_305
    spoil(each(first_entry, byte_of_page(0)))
    spoiled = read_file_bytes("s/drive")
    for command in ["run s", "recover s", "dump s"] {
      expect run_command(command, input: "commit\n") == CommandResult {
        exit_code: 3,
        stderr: "cabinet: durable transaction 1 is damaged; "
          + "to drop it and all that follow, run `cabinet recover STORE --accept-loss`\n",
      }

      expect read_file_bytes("s/drive") == spoiled
    }
  })
}

test "once a loss is accepted, the store opens and what was dropped never returns" with scenarios {
  with_three_pages("crash", () => {
    second_entry = 16_401
    spoil(each(second_entry, byte_of_page(1)))
    expect run_command("recover s").stderr.contains("durable transaction 2 is damaged")
    expect run_command("recover s --accept-loss") == CommandResult { stdout: "kept 1\n" }

    // The new transaction 2 ends just where the dropped transaction 3 begins.
    expect run_command("run s", input: "add fan on\ncommit durable\ncrash\n")
      == CommandResult { stdout: "kept 1\npage 1\ndurable 2\n" }
    expect run_command("dump s") == CommandResult { stdout: "kept 2\n0: door open\n1: fan on\n" }
  })
}

test "--accept-loss is only for recover, and makes no difference without a loss" with scenarios {
  with_three_pages("crash", () => {
    expect run_command("recover s --accept-loss") == CommandResult { stdout: "kept 3\n" }
    script = lines(["set 1 fan off", "free 0", "commit durable", "set 2 link down", "crash"])
    expect run_command("run s", input: script) == CommandResult { stdout: "kept 3\ndurable 4\n" }
    expect run_command("dump s/.") == CommandResult { stdout: "kept 4\n1: fan off\n2: link up\n" }
    for command in ["create t", "run s", "dump s"] {
      expect run_command("{command} --accept-loss")
        is CommandResult { exit_code: 2, stdout: "", .. }
    }

    write_file("s/drive", "not a store\n")
    expect run_command("recover s --accept-loss") is CommandResult { exit_code: 3, stdout: "", .. }
  })
}

test "a crash and a spoiled entry or new page don't show half of a transaction" with scenarios {
  (pages, seed, addition, byte) = each((2, 1, "", 16_400), (3, 3, "add x\n", 36_880))
  on_empty_machine(() => {
    expect run_command("create s --pages {pages} --log-blocks 4") == CommandResult {}
    expect run_command("run s", input: "put 0 old\nput 1 old\ncommit\n").exit_code == 0
    script = "set 0 new\nset 1 new\n{addition}commit\nsync\nstatus\ncrash\n"
    expect last_confirmed(run_command("run s --seed {seed}", input: script).stdout) == 2
    spoil(byte)
    found = run_command("dump s")
    expect found == CommandResult { stdout: "kept 1\n0: old\n1: old\n" }
      or found == CommandResult {
        exit_code: 3,
        stderr: "cabinet: durable transaction 2 is damaged; "
          + "to drop it and all that follow, run `cabinet recover STORE --accept-loss`\n",
      }
  })
}

// Each of these costs 1,008 bytes, so a block of the ring holds just four.
fn reading(number: Int) -> Text { "{number}".pad_start(1000, '.') }

// Runs the scene on a closed store with one page, and records 6 to 18. Its blocks are the label, 4
// of checkpoints, 4 of log, 4 of pages and 4 of ring, where record 13 is the last block's first.
fn with_readings(scene: fn()) {
  on_empty_machine(() => {
    expect run_command("{create_small} --record-bytes {13 * 1008}") == CommandResult {}
    var script = "add page\n"
    for number in 1..=18 { script.add("append {reading(number)}\ncommit\n") }
    expect run_command("run s", input: script).exit_code == 0
    scene()
  })
}

test "a spoiled block costs just its own records, and the store goes on" with scenarios {
  set_time_limit(120s)
  block = each(1..17)
  is_damaged =
    List.filled_by(19, number => block >= 13 and (number + 3) / 4 == block - 12 and number > 4)
  with_readings(() => {
    spoil(block * 4096 + each(0, 9, 19))
    var listed = List<Text>(), dumped = CommandResult { stdout: "kept 18\n0: page\n" }
    if block == 9 {
      dumped = CommandResult {
        exit_code: 3,
        stdout: "kept 18\n",
        stderr: "cabinet: page 0 is damaged\n",
      }
    }

    for number in 6..=18 {
      if is_damaged[number] {
        listed.push("record {number} is damaged\n")
        dumped.stderr.add("cabinet: record {number} is damaged\n")
        dumped.exit_code = 3
      } else {
        listed.push("record {number}: {reading(number)}\n")
        dumped.stdout.add("record {number}: {reading(number)}\n")
      }
    }

    expect run_command("dump s") == dumped
    expect replies_to(["read 0", "read 7 3", "add more", "append", "commit"])
      == (
        0,
        "kept 18\n{listed.join("")}end\n{listed[1..4].join("")}end\npage 1\nrecord 19\nordered 19\ndurable 19\n",
      )
  })
}

test "damaged records roll off together, but not before they're the oldest" with scenarios {
  with_readings(() => {
    spoil(15 * 4096)  // This block has records 9 to 12.
    var script = List<Text>()
    for number in 19..=27 {
      script.extend(["append {reading(number)}", "commit", "records"])
    }

    replies = run_command("run s", input: script.join("\n")).stdout.lines()
    firsts = replies.filter_map(line => line.strip_prefix("first ")?.cut(',').0.to_int())
    expect firsts == [7, 8, 9, 13, 13, 13, 13, 14, 15]
    expect run_command("dump s").exit_code == 0
  })
}

fn main_with_bad_sector() -> u8 {
  disk = BadSector() catch e { panic("{e}") }
  with Disk = take disk { main.main() }
}

// Like `with_three_pages`, and then this block can't be read until it's written.
fn with_bad_block(block: Int, last_line: Str, scene: fn()) {
  scenarios.run(main_with_bad_sector, autostart: false, () => {
    expect run_command("create s --pages 4 --log-blocks 16") == CommandResult {}
    expect last_confirmed(run_command("run s", input: three_durable_pages + last_line).stdout) == 3
    write_file(bad_sector.marker, "{block}")
    scene()
  })
}

const three_pages = CommandResult { stdout: "kept 3\n0: door open\n1: fan on\n2: link up\n" }

test "a bad sector that holds nothing that's needed doesn't shut the store" with scenarios {
  with_bad_block(each(1, 10, 22), "", () => { expect run_command("dump s") == three_pages })
}

const all_but_page_1 = CommandResult {
  exit_code: 3,
  stdout: "kept 3\n0: door open\n2: link up\n",
  stderr: "cabinet: page 1 is damaged\n",
}

test "a page that can't be read is damaged, and hides no other" with scenarios {
  with_bad_block(20, "", () => { expect run_command("dump s") == all_but_page_1 })
}

fn cannot_read(block: Int) -> CommandResult {
  CommandResult {
    exit_code: 3,
    stderr: "cabinet: block {block} can't be read; try again, or to drop any transaction that needs it "
      + "and all that follow, run `cabinet recover STORE --accept-loss`\n",
  }
}

fn expect_refusal(expected: CommandResult) {
  before = read_file_bytes("s/drive")
  for command in ["run s", "recover s", "dump s"] {
    expect run_command(command, input: "commit\n") == expected
    expect read_file_bytes("s/drive") == before
  }
}

// Wherever the log comes to end, the block doesn't shut the store again.
fn expect_to_go_on(kept: Int) {
  for number in kept + 1..=kept + 16 {
    expect run_command("run s", input: "commit durable\ncrash\n")
      == CommandResult { stdout: "kept {number - 1}\ndurable {number}\n" }
  }
}

// The entries are in blocks 3 to 5, a fourth would be in 6, and the pages are in 19 to 21.
test "whichever block can't be read, no transaction is dropped without my consent" with scenarios {
  set_time_limit(120s)
  (block, has_crashed) = (each(1..23), each(false, true))
  needed_by: Int? = match block {
    3..=5 if has_crashed => block - 2
    6 => 4
    19..=21 if has_crashed => block - 18
    else => none
  }

  with_bad_block(block, if has_crashed { "crash" } else { "" }, () => {
    kept = (needed_by else 4) - 1
    if needed_by is not none {
      expect_refusal(cannot_read(block))
      expect run_command("recover s --accept-loss") == CommandResult { stdout: "kept {kept}\n" }
    }

    var expected = CommandResult { stdout: "kept {kept}\n" }
    for page, contents in ["door open", "fan on", "link up"][..kept] {
      if block == 19 + page {
        expected.stderr.add("cabinet: page {page} is damaged\n")
        expected.exit_code = 3
      } else {
        expected.stdout.add("{page}: {contents}\n")
      }
    }

    expect run_command("dump s") == expected
    expect_to_go_on(kept)
  })
}

test "if the next read works, nothing has been lost" with scenarios {
  block = each(3, 5, 6, 20)
  with_bad_block(block, "crash", () => {
    expect_refusal(cannot_read(block))
    write_file(bad_sector.marker, "")
    expect run_command("dump s") == three_pages
  })
}

fn cannot_open_without(block: Int) -> CommandResult {
  CommandResult {
    exit_code: 3,
    stderr: "cabinet: block {block} can't be read, and the store can't be opened without it; "
      + "try again, or use a backup\n",
  }
}

test "a store doesn't open without its label, or its only whole checkpoint" with scenarios {
  (block, needs_copying) = (each(0, 1), each(false, true))
  with_bad_block(block, "", () => {
    if needs_copying { write_file("s/unsaved", "") }
    spoil(2 * 4096)
    expect_refusal(cannot_open_without(block))
    expect run_command("recover s --accept-loss") == cannot_open_without(block)
  })
}

test "a drive that's cut short fails, even if what's left of its last block can't be read"
    with scenarios {
  with_bad_block(22, "", () => {
    whole = read_file_bytes("s/drive") else panic("the store has no drive")
    write_file("s/drive", whole[..whole.size - 1])
    expect_refusal(CommandResult {
      exit_code: 3,
      stderr: "cabinet: s/drive: the file has been cut short\n",
    })
  })
}

test "a store that has to be copied only loses an unreadable block with my consent" with scenarios {
  block = each(1, 10, 20)
  with_bad_block(block, "", () => {
    write_file("s/unsaved", "")
    expect_refusal(cannot_read(block))
    expect read_file("s/unsaved") == ""
    expect run_command("recover s --accept-loss") == CommandResult { stdout: "kept 3\n" }
    expect read_file("s/unsaved") is none
    expect run_command("dump s") == if block == 20 { all_but_page_1 } else { three_pages }
  })
}
