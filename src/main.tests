// These tests run the real main on a simulated machine.
import server/scenarios { CommandResult, check_all_or_nothing, read_file_bytes, run_command }

const create_small = "create s --pages 4 --log-blocks 4"

fn on_empty_machine(scene: fn()) { scenarios.run(main, autostart: false, scene) }

test "create makes a store, but never over another" with scenarios {
  on_empty_machine(() => {
    expect run_command(create_small) == CommandResult {}
    expect run_command("create s")
      == CommandResult { exit_code: 3, stderr: "cabinet: s/drive: it already exists\n" }
    expect read_file_bytes("s/drive")?.size == 11 * 4096
    expect run_command("create t --pages 0").exit_code == 2
  })
}

test "whatever fails, a store is created whole or not at all" with scenarios {
  on_empty_machine(() => check_all_or_nothing(create_small))
}
