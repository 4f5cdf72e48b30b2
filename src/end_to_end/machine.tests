// What the tests in this folder share. They run the real main on a simulated machine, and their
// store is in the folder s.
import server/scenarios { CommandResult, HostProcess, becomes_true, read_file_bytes, run_command }
import /src/main

pub const create_small = "create s --pages 4 --log-blocks 4"

pub fn on_empty_machine(scene: fn()) { scenarios.run(main.main, autostart: false, scene) }

pub fn with_store(scene: fn()) {
  on_empty_machine(() => {
    expect run_command(create_small) == CommandResult {}
    scene()
  })
}

pub fn drive_bytes() -> List<u8> {
  read_file_bytes("s/drive") else panic("the store has no drive")
}

pub fn lines(each_line: [Str]) -> Text { each_line.join("\n") + "\n" }

pub fn expect_replies(requests: [Str], replies: [Str]) {
  expect run_command("run s", input: lines(requests)) == CommandResult { stdout: lines(replies) }
}

pub fn replies_to(requests: [Str], store: Str = "s") -> (Int, Text) {
  result = run_command("run {store}", input: lines(requests))
  (result.exit_code, result.stdout)
}

pub fn wait_for_reply(process: HostProcess, reply: Str) {
  expect becomes_true(500ms, () => process.stdout().lines().has(reply))
}

pub fn last_confirmed(replies: Str) -> Int {
  replies.lines().filter_map(line => line.strip_prefix("durable ")?.to_int()).max() else 0
}
