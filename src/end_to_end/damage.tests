// What the tests of damaged stores share.
import system { Disk }
import server/scenarios { CommandResult, read_file_bytes, run_command, write_file }
import /src/bad_sector { BadSector }
import /src/main
import ./machine { drive_bytes, last_confirmed }

// Where things are in the store of `with_three_pages`. That's written out here, and not asked of
// src/layout.stet, so that the tests notice if it changes.
pub const label_block = 0
pub const first_checkpoint_block = 1
pub const second_checkpoint_block = 2
pub const log_blocks = 16
pub const total_blocks = 23

// Each transaction's entry takes one block.
pub fn entry_block(number: Int) -> Int { 2 + number }
pub fn page_block(page: Int) -> Int { 19 + page }

const page_texts: List<Text> = ["door open", "fan on", "link up"]

fn main_with_bad_sector() -> u8 {
  disk = BadSector() catch e { panic("{e}") }
  with Disk = take disk { main.main() }
}

// Runs the scene on a store with three durable transactions, each of which added a page.
pub fn with_three_pages(has_crashed: Bool, scene: fn()) {
  scenarios.run(main_with_bad_sector, autostart: false, () => {
    expect run_command("create s --pages 4 --log-blocks {log_blocks}") == CommandResult {}
    var script = page_texts.map(text => "add {text}\ncommit durable\n").join("")
    if has_crashed { script.add("crash") }
    expect last_confirmed(run_command("run s", input: script).stdout) == 3
    scene()
  })
}

// In that store, the block can't be read until it's written.
pub fn make_unreadable(block: Int) { write_file(bad_sector.marker, "{block}") }

// What `dump` says of that store.
pub fn dump_of(kept: Int, damaged_pages: [Int] = []) -> CommandResult {
  var dump = CommandResult { stdout: "kept {kept}\n" }
  for page, text in page_texts[..kept] {
    if damaged_pages.has(page) {
      dump.stderr.add("cabinet: page {page} is damaged\n")
      dump.exit_code = 3
    } else {
      dump.stdout.add("{page}: {text}\n")
    }
  }

  dump
}

// Where each part of a sealed value starts in its first block.
pub const checksum_start = 0
pub const size_start = 8
pub const payload_start = 16

pub fn spoil(block: Int, byte: Int = payload_start + 1) {
  var bytes = drive_bytes()
  bytes[block * 4096 + byte] ^= 1
  write_file("s/drive", bytes)
}

pub fn expect_refusal(expected: CommandResult) {
  before = read_file_bytes("s/drive")
  for command in ["run s", "recover s", "dump s"] {
    expect run_command(command, input: "commit\n") == expected
    expect read_file_bytes("s/drive") == before
  }
}
