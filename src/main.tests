// The commands, and how they find and share a store. The tests in end_to_end/ cover the rest of
// main.
import file_details
import server/scenarios {
  CommandResult, check_all_or_nothing, check_concurrent, main_host, power_loss, read_file_bytes,
  run_command, start_command, write_file,
}
import ./end_to_end/machine {
  create_small, drive_bytes, lines, on_empty_machine, wait_for_reply, with_store,
}

test "create makes a store, but never over another" with scenarios {
  on_empty_machine(() => {
    expect run_command(create_small) == CommandResult {}
    expect run_command("create s")
      == CommandResult { exit_code: 3, stderr: "cabinet: s/drive: it already exists\n" }
    expect read_file_bytes("s/drive")?.size == 11 * 4096
    expect run_command("create t --pages 0").exit_code == 2
  })
}

test "create makes room for records, up to a limit" with scenarios {
  on_empty_machine(() => {
    expect run_command("{create_small} --record-bytes 10000") == CommandResult {}
    expect read_file_bytes("s/drive")?.size == 16 * 4096
    expect run_command("dump s") == CommandResult { stdout: "kept 0\n" }
    expect run_command("create u --record-bytes {each(-1, 1_073_741_825)}")
      is CommandResult { exit_code: 2, stdout: "", .. }
  })
}

test "whatever fails, a store is created whole or not at all" with scenarios {
  on_empty_machine(() => check_all_or_nothing(create_small))
}

test "recover reports the last transaction kept, and dump the pages too" with scenarios {
  with_store(() => {
    expect run_command("dump s") == CommandResult { stdout: "kept 0\n" }
    _ = run_command("run s", input: lines(["add a", "add b", "add", "commit", "free 1", "commit"]))
    expect run_command("recover s") == CommandResult { stdout: "kept 2\n" }
    expect run_command("dump s") == CommandResult { stdout: "kept 2\n0: a\n2: \n" }
  })
}

test "a store that's missing, cut short or something else is refused and left alone"
    with scenarios {
  with_store(() => {
    expect run_command("recover nowhere").exit_code == 3
    whole = drive_bytes()
    (bytes, message) = each(
      (copy whole[..whole.size - 1], "s/drive: the file has been cut short"),
      (List.filled(whole.size, u8('x')), "this isn't a store, or its label is damaged"),
    )
    write_file("s/drive", bytes)
    expect run_command("recover s")
      == CommandResult { exit_code: 3, stderr: "cabinet: {message}\n" }
    expect read_file_bytes("s/drive") == bytes
  })
}

test "two runs at once act as if one ran after the other" with scenarios {
  with_store(() => {
    check_concurrent(
      "run s",
      each("run s", "dump s"),
      reads: ["dump s"],
      busy: ["busy"],
      first_input: "add a\ncommit\n",
      second_input: "add b\ncommit\n",
    )
  })
}

test "a store that's in use is busy under a hard link too" with scenarios {
  with_store(() => {
    main_host().run_function(() => {
      io.make_folders("twin")
      file_details.make_hard_link("s/drive", "twin/drive")
    })

    process = start_command("run s")
    wait_for_reply(process, "kept 0")
    expect run_command("run twin", input: "add b\ncommit durable\n")
      == CommandResult { exit_code: 3, stderr: "cabinet: twin/drive: it's busy\n" }
  })
}

test "a store's path may end in a dot" with scenarios {
  with_store(() => {
    expect run_command("dump s/.") == CommandResult { stdout: "kept 0\n" }
  })
}

test "every command finds the same store, however its folder is spelled" with scenarios {
  path = each("", "./", "yard/../") + "yard/s" + each("", "/", "/.", "/./", "/./.", "//.")
  on_empty_machine(() => {
    main_host().run_function(() => io.make_folders("yard"))
    expect run_command("create {path} --pages 4 --log-blocks 4") == CommandResult {}
    expect run_command("run {path}", input: "add a\ncommit\n")
      == CommandResult { stdout: "kept 0\npage 0\nordered 1\ndurable 1\n" }
    power_loss()
    expect run_command("recover {path}") == CommandResult { stdout: "kept 1\n" }
    expect run_command("dump {path}") == CommandResult { stdout: "kept 1\n0: a\n" }
    expect run_command("dump yard/s") == CommandResult { stdout: "kept 1\n0: a\n" }
  })
}
