// Something of the operator's own is named `unsaved`, as the warning of a failed sync is.
import file_details
import io
import server/scenarios {
  CommandResult, main_host, read_file, run_command, start_command, write_file,
}
import ./machine { create_small, on_empty_machine, wait_for_reply, with_store }

fn in_the_way(store: Str) -> CommandResult {
  CommandResult {
    exit_code: 3,
    stderr: "cabinet: {store}/unsaved: this isn't the empty file that cabinet leaves; move it away\n",
  }
}

test "my own file named unsaved is reported, and not deleted" with scenarios {
  with_store(() => {
    for store in ["s", "t"] { write_file("{store}/unsaved", "draft\n") }
    expect run_command("dump s") == in_the_way("s")
    expect run_command("recover s --accept-loss") == in_the_way("s")
    expect run_command("create t --pages 2 --log-blocks 4") == in_the_way("t")
    expect read_file("s/unsaved") == "draft\n" and read_file("t/unsaved") == "draft\n"
  })
}

type Stranger = text | empty_folder | pipe | link_to_empty_file | broken_link | link_to_elsewhere

fn leave_as_unsaved(stranger: Stranger) {
  main_host().run_function(() => {
    io.save("s/empty", "")
    match stranger {
      :text => io.save("s/unsaved", "\n")
      :empty_folder => io.make_folders("s/unsaved")
      :pipe => file_details.make_pipe("s/unsaved", 0o600)
      :link_to_empty_file => file_details.make_symlink("empty", "s/unsaved")
      :broken_link => file_details.make_symlink("missing", "s/unsaved")
      :link_to_elsewhere => file_details.make_symlink("/tmp", "s/unsaved")
    }
  })
}

test "whatever else is named unsaved, every command names it and changes nothing" with scenarios {
  (stranger, has_drive) = (each(Stranger.all), each(false, true))
  on_empty_machine(() => {
    main_host().run_function(() => io.make_folders("s"))
    if has_drive { expect run_command(create_small) == CommandResult {} }
    leave_as_unsaved(stranger)
    changes = main_host().edit_disk(disk => disk.changes_tried)
    for command in [create_small, "run s", "recover s", "recover s --accept-loss", "dump s"] {
      expect run_command(command, input: "commit\n") == in_the_way("s")
      expect main_host().edit_disk(disk => disk.changes_tried) == changes
    }
  })
}

test "a warning of lost blocks isn't written over something that has taken its name"
    with scenarios {
  stranger = each(Stranger.all)
  on_empty_machine(() => {
    expect run_command("create s --pages 8 --log-blocks 16") == CommandResult {}
    process = start_command("run s")
    wait_for_reply(process, "kept 0")
    leave_as_unsaved(stranger)
    main_host().edit_disk(disk => { disk.failing_changes = [2, 0] })
    process.type_text("add b\ncommit durable\n")
    expect process.wait_for_exit(1m) == 3 and read_file("s/missing") is none
    expect run_command("dump s") == in_the_way("s")
  })
}
