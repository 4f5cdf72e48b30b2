// A store with a block that can't be read.
import server/scenarios { CommandResult, read_file, run_command, write_file }
import /src/bad_sector
import ./damage {
  checksum_start, dump_of, entry_block, expect_refusal, first_checkpoint_block, label_block,
  log_blocks, make_unreadable, page_block, second_checkpoint_block, spoil, total_blocks,
  with_three_pages,
}
import ./machine { drive_bytes }

// No entry has come as far as this.
const spare_log_block = entry_block(8)

test "a bad sector that holds nothing that's needed doesn't shut the store" with scenarios {
  with_three_pages(has_crashed: false, () => {
    make_unreadable(each(first_checkpoint_block, spare_log_block, page_block(3)))
    expect run_command("dump s") == dump_of(kept: 3)
  })
}

test "a page that can't be read is damaged, and hides no other" with scenarios {
  with_three_pages(has_crashed: false, () => {
    make_unreadable(page_block(1))
    expect run_command("dump s") == dump_of(kept: 3, damaged_pages: [1])
  })
}

fn cannot_read(block: Int) -> CommandResult {
  CommandResult {
    exit_code: 3,
    stderr: "cabinet: block {block} can't be read; try again, or to drop any transaction that needs it "
      + "and all that follow, run `cabinet recover STORE --accept-loss`\n",
  }
}

fn pages_in(block: Int) -> List<Int> { [0, 1, 2].filter(page => page_block(page) == block) }

// Wherever the log comes to end, the block doesn't shut the store again.
fn expect_to_go_on(kept: Int) {
  for number in kept + 1..=kept + log_blocks {
    expect run_command("run s", input: "commit durable\ncrash\n")
      == CommandResult { stdout: "kept {number - 1}\ndurable {number}\n" }
  }
}

test "whichever block can't be read, no transaction is dropped without my consent" with scenarios {
  set_time_limit(120s)
  (block, has_crashed) = (each(label_block + 1..total_blocks), each(false, true))

  // Even in a store that was closed, a fourth transaction's entry may be in the block.
  needed_by: Int? = if block == entry_block(4) {
    4
  } else {
    [1, 2, 3].first_where(
      n => has_crashed and (block == entry_block(n) or block == page_block(n - 1))
    )
  }

  with_three_pages(has_crashed, () => {
    make_unreadable(block)
    kept = (needed_by else 4) - 1
    if needed_by is not none {
      expect_refusal(cannot_read(block))
      expect run_command("recover s --accept-loss") == CommandResult { stdout: "kept {kept}\n" }
    }

    expect run_command("dump s") == dump_of(kept, pages_in(block))
    expect_to_go_on(kept)
  })
}

test "a store that was refused for an unreadable block loses nothing if the next read works"
    with scenarios {
  block = each(entry_block(1), entry_block(3), entry_block(4), page_block(1))
  with_three_pages(has_crashed: true, () => {
    make_unreadable(block)
    expect_refusal(cannot_read(block))
    write_file(bad_sector.marker, "")
    expect run_command("dump s") == dump_of(kept: 3)
  })
}

fn cannot_open_without(block: Int) -> CommandResult {
  CommandResult {
    exit_code: 3,
    stderr: "cabinet: block {block} can't be read, and the store can't be opened without it; "
      + "try again, or use a backup\n",
  }
}

test "a store doesn't open without its label, or its only whole checkpoint" with scenarios {
  (block, needs_copying) = (each(label_block, first_checkpoint_block), each(false, true))
  with_three_pages(has_crashed: false, () => {
    make_unreadable(block)
    if needs_copying { write_file("s/unsaved", "") }
    spoil(second_checkpoint_block, checksum_start)
    expect_refusal(cannot_open_without(block))
    expect run_command("recover s --accept-loss") == cannot_open_without(block)
  })
}

test "a drive that's cut short fails, even if what's left of its last block can't be read"
    with scenarios {
  with_three_pages(has_crashed: false, () => {
    make_unreadable(total_blocks - 1)
    whole = drive_bytes()
    write_file("s/drive", whole[..whole.size - 1])
    expect_refusal(CommandResult {
      exit_code: 3,
      stderr: "cabinet: s/drive: the file has been cut short\n",
    })
  })
}

test "a store that has to be copied only loses an unreadable block with my consent" with scenarios {
  block = each(first_checkpoint_block, spare_log_block, page_block(1))
  with_three_pages(has_crashed: false, () => {
    make_unreadable(block)
    write_file("s/unsaved", "")
    expect_refusal(cannot_read(block))
    expect read_file("s/unsaved") == ""
    expect run_command("recover s --accept-loss") == CommandResult { stdout: "kept 3\n" }
    expect read_file("s/unsaved") is none
    expect run_command("dump s") == dump_of(kept: 3, pages_in(block))
  })
}
