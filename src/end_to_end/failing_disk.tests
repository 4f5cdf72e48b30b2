// The real disk under the simulated drive fails a write or a sync, or loses its power.
import io
import server/scenarios {
  CommandResult, main_host, power_loss, read_file, read_file_bytes, run_command, start_command,
}
import ./machine {
  expect_replies, last_confirmed, lines, on_empty_machine, wait_for_reply, with_store,
}

// Each transaction puts its own number in both pages. The log is short enough to go around.
test "whatever the real disk does, a prefix is kept with all that was confirmed" with scenarios {
  set_time_limit(120s)
  with_store(() => {
    main_host().edit_disk(disk => { disk.garbles_torn_writes = true })
    var script = "add 1\nadd 1\ncommit\n"
    for n in 2..=6 {
      script.add("set 0 {n}\nset 1 {n}\ncommit{if n == 3 { " durable" } else { "" }}\n")
    }

    replies = simulate(() => run_command("run s --cache 2", input: script).stdout)
    confirmed = last_confirmed(replies)
    found = run_command("dump s")
    expect (confirmed == 0 and found.stdout == "kept 0\n")
      or [1, 2, 3, 4, 5, 6].any(
        n => n >= confirmed and found.stdout == "kept {n}\n0: {n}\n1: {n}\n"
      )
    power_loss()
    expect run_command("dump s") == found
  })
}

// The first run writes its lost blocks again, and then the sync that should save them fails too.
test "what's confirmed after two failed syncs in a row survives a power cut" with scenarios {
  with_store(() => {
    process = start_command("run s")
    wait_for_reply(process, "kept 0")
    main_host().edit_disk(disk => { disk.syncs_before_failure = 0 })
    process.type_text("add a\ncommit durable\n")
    expect process.wait_for_exit(1m) == 3

    good_syncs = each(0..3)
    main_host().edit_disk(disk => { disk.syncs_before_failure = good_syncs })
    expect run_command("recover s").exit_code == 3

    main_host().edit_disk(disk => { disk.syncs_before_failure = none })
    expect_replies(["get 0", "sync"], ["kept 1", "0: a", "durable 1", "durable 1"])
    power_loss()
    expect run_command("dump s") == CommandResult { stdout: "kept 1\n0: a\n" }
  })
}

// Runs two transactions that each add a page, and returns the last that was confirmed as durable.
fn add_pages(name: Str) -> Int {
  script = lines(["add {name} 1", "commit durable", "add {name} 2", "commit"])
  last_confirmed(run_command("run s --cache 2", input: script).stdout)
}

// A healthy run can add to the store, and a power cut then takes nothing from it.
fn expect_sound_store(confirmed: Int) {
  kept = add_pages("last")
  found = run_command("dump s")
  expect kept >= confirmed + 2 and found.exit_code == 0 and found.stdout.lines().size == 1 + kept
  power_loss()
  expect run_command("dump s") == found
}

const create_roomy = "create s --pages 8 --log-blocks 4"

fn add_pages_on_failing_disk(name: Str, good_syncs: Int) -> Int {
  main_host().edit_disk(disk => { disk.syncs_before_failure = good_syncs })
  confirmed = add_pages(name)
  main_host().edit_disk(disk => { disk.syncs_before_failure = none })
  confirmed
}

test "whichever syncs fail in one run after another, what's confirmed survives" with scenarios {
  set_time_limit(120s)
  on_empty_machine(() => {
    expect run_command(create_roomy) == CommandResult {}
    var confirmed = 0
    for n, good_syncs in [each(0..12), each(0..8), each(0..5)] {
      confirmed = max(confirmed, add_pages_on_failing_disk("run {n}", good_syncs))
    }

    expect_sound_store(confirmed)
  })
}

test "whatever befalls a run before a sync fails, what's confirmed survives" with scenarios {
  set_time_limit(120s)
  good_syncs = each(0..3)
  on_empty_machine(() => {
    expect run_command(create_roomy) == CommandResult {}
    main_host().edit_disk(disk => { disk.garbles_torn_writes = true })
    confirmed = simulate(() => add_pages("first"))
    expect_sound_store(max(confirmed, add_pages_on_failing_disk("second", good_syncs)))
  })
}

// Runs the scene on a store with one durable transaction, and one whose blocks the disk has lost.
fn with_lost_blocks(scene: fn()) {
  on_empty_machine(() => {
    // With this long a log, no checkpoint adds to the writes that are counted below.
    expect run_command("create s --pages 8 --log-blocks 16") == CommandResult {}
    process = start_command("run s")
    process.type_text("add a\ncommit durable\n")
    wait_for_reply(process, "durable 1")

    // The commit's two writes work. Its sync fails, and so does writing the first of them again.
    main_host().edit_disk(disk => { disk.failing_changes = [2, 0] })
    process.type_text("add b\ncommit durable\n")
    expect process.wait_for_exit(1m) == 3 and read_file("s/unsaved") == ""
    scene()
  })
}

test "a store with lost blocks is copied once, and isn't opened until there's room" with scenarios {
  with_lost_blocks(() => {
    room = main_host().edit_disk(disk => replace(edit disk.free_bytes, 4096))
    expect run_command("recover s")
      == CommandResult { exit_code: 3, stderr: "cabinet: s/drive: the disk is full\n" }
    main_host().edit_disk(disk => { disk.free_bytes = room })
    expect run_command("recover s") == CommandResult { stdout: "kept 2\n" }
    expect read_file("s/unsaved") is none
    expect_sound_store(2)
  })
}

test "whatever befalls the copying of a store, what's confirmed survives" with scenarios {
  set_time_limit(120s)
  with_lost_blocks(() => {
    main_host().edit_disk(disk => { disk.garbles_torn_writes = true })
    expect_sound_store(max(1, simulate(() => add_pages("copier"))))
  })
}

test "what's confirmed survives though the store's name wasn't synced by create" with scenarios {
  on_empty_machine(() => {
    // The syncs are of the folder's name, the file's contents and the file's name.
    main_host().edit_disk(disk => { disk.syncs_before_failure = 2 })
    expect run_command(create_roomy).exit_code == 3
    main_host().edit_disk(disk => { disk.syncs_before_failure = none })
    expect run_command(create_roomy).stderr == "cabinet: s/drive: it already exists\n"
    expect_sound_store(0)
  })
}

test "whatever befalls create, what's confirmed in its store survives" with scenarios {
  on_empty_machine(() => {
    simulate(() => { _ = run_command(create_roomy) })
    if read_file_bytes("s/drive") is none { expect run_command(create_roomy) == CommandResult {} }
    expect_sound_store(0)
  })
}

test "what's confirmed survives in a store that was copied in with no sync" with scenarios {
  is_folder_synced = each(false, true)
  on_empty_machine(() => {
    expect run_command("create original --pages 8 --log-blocks 4") == CommandResult {}
    main_host().run_function(() => {
      io.make_folders("s", durable: is_folder_synced)
      io.copy_file("original/drive", "s/drive", durable: false)
    })

    expect_sound_store(0)
  })
}
