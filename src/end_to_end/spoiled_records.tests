// A store of records that has a spoiled block.
import server/scenarios { CommandResult, run_command }
import ./damage { checksum_start, label_block, payload_start, size_start, spoil }
import ./machine { create_small, on_empty_machine, replies_to }

// Each of these costs 1,008 bytes, so a block of the ring holds just four.
fn reading(number: Int) -> Text { "{number}".pad_start(1000, '.') }

// The blocks of the store below are the label, and then 4 each of checkpoints, log, pages and ring.
const readings_page_block = 9
const readings_total_blocks = 17

// Records 1 to 4 are in the ring's first block, and so on. Records 17 and 18 haven't filled a
// block, so they're still in the checkpoint, and this is past the end of the drive.
fn ring_block_of(number: Int) -> Int { 13 + (number - 1) / 4 }

// Runs the scene on a closed store with one page, and records 6 to 18.
fn with_readings(scene: fn()) {
  on_empty_machine(() => {
    expect run_command("{create_small} --record-bytes {13 * 1008}") == CommandResult {}
    var script = "add page\n"
    for number in 1..=18 { script.add("append {reading(number)}\ncommit\n") }
    expect run_command("run s", input: script).exit_code == 0
    scene()
  })
}

test "a spoiled block costs just its own records, and the store goes on" with scenarios {
  set_time_limit(120s)
  block = each(label_block + 1..readings_total_blocks)
  with_readings(() => {
    spoil(block, each(checksum_start, size_start + 1, payload_start + 3))
    var listed = List<Text>(), dumped = CommandResult { stdout: "kept 18\n0: page\n" }
    if block == readings_page_block {
      dumped = CommandResult {
        exit_code: 3,
        stdout: "kept 18\n",
        stderr: "cabinet: page 0 is damaged\n",
      }
    }

    for number in 6..=18 {
      if ring_block_of(number) == block {
        listed.push("record {number} is damaged\n")
        dumped.stderr.add("cabinet: record {number} is damaged\n")
        dumped.exit_code = 3
      } else {
        listed.push("record {number}: {reading(number)}\n")
        dumped.stdout.add("record {number}: {reading(number)}\n")
      }
    }

    expect run_command("dump s") == dumped
    expect replies_to(["read 0", "read 7 3", "add more", "append", "commit"])
      == (
        0,
        "kept 18\n{listed.join("")}end\n{listed[1..4].join("")}end\npage 1\nrecord 19\nordered 19\ndurable 19\n",
      )
  })
}

test "damaged records roll off together, but not before they're the oldest" with scenarios {
  with_readings(() => {
    spoil(ring_block_of(9), checksum_start)  // That takes records 9 to 12.
    var script = List<Text>()
    for number in 19..=27 {
      script.extend(["append {reading(number)}", "commit", "records"])
    }

    replies = run_command("run s", input: script.join("\n")).stdout.lines()
    firsts = replies.filter_map(line => line.strip_prefix("first ")?.cut(',').0.to_int())
    expect firsts == [7, 8, 9, 13, 13, 13, 13, 14, 15]
    expect run_command("dump s").exit_code == 0
  })
}
