// A run that ends without closing its input: by a crash, a signal or a reader that goes away.
import unix { SignalKind }
import server/scenarios { CommandResult, main_host, power_loss, run_command, start_command, wait }
import ./machine { last_confirmed, lines, wait_for_reply, with_store }

test "a crash keeps what's durable, and some prefix of the rest" with scenarios {
  with_store(() => {
    script = lines([
      "add 1", "commit durable", "set 0 2", "commit", "set 0 3", "commit", "crash", "commit",
    ])
    expect run_command("run s --seed {each(0..8)}", input: script)
      == CommandResult { stdout: "kept 0\npage 0\ndurable 1\nordered 2\nordered 3\n" }
    after = run_command("run s", input: "get 0").stdout
    expect [1, 2, 3].any(n => after == "kept {n}\n0: {n}\ndurable {n}\n")
  })
}

test "after a lull, even a power cut of the whole machine loses nothing" with scenarios {
  with_store(() => {
    process = start_command("run s")
    process.type_text("add a\ncommit\nsta")
    wait(1500ms)
    process.type_text("tus\n")
    wait(10ms)
    expect process.stdout().contains("ordered 1\ncommitted 1, durable 1,")
    power_loss()
    expect run_command("dump s") == CommandResult { stdout: "kept 1\n0: a\n" }
  })
}

test "a reader that goes away ends the run, which still saves what was committed" with scenarios {
  with_store(() => {
    process = start_command("run s")
    process.type_text("add a\ncommit\n")
    wait_for_reply(process, "ordered 1")
    process.close_output()
    process.type_text("add b\ncommit\n")
    expect process.wait_for_exit(1m) == 3
    expect run_command("dump s") == CommandResult { stdout: "kept 1\n0: a\n" }
  })
}

test "SIGTERM keeps a transaction that was only ordered" with scenarios {
  with_store(() => {
    process = start_command("run s")
    process.type_text("add door open\ncommit\n")
    wait_for_reply(process, "ordered 1")
    process.signal(:term)
    expect process.wait_for_exit(1s) == 143
    expect process.stdout() == "kept 0\npage 0\nordered 1\n" and process.stderr() == ""
    expect run_command("dump s") == CommandResult { stdout: "kept 1\n0: door open\n" }
  })
}

// What else befalls a run as it gets its signal. Ctrl-C ends its neighbors in a pipeline too.
type Aftermath = quiet | more_input | input_ends | reader_leaves

test "wherever a signal cuts the input, just what was committed by then is kept" with scenarios {
  set_time_limit(120s)
  script = "add 1\ncommit\nset 0 2\ncommit durable\nset 0 3\ncommit\ncrash\n"
  cut = each(0..script.size)
  (signal, exit_code) = each((SignalKind.term, 143), (SignalKind.int, 130))
  aftermath = each(Aftermath.all)
  with_store(() => {
    process = start_command("run s")
    process.type_text(script[..cut])
    wait(400ms)
    replies = process.stdout()
    process.signal(signal)
    match aftermath {
      :quiet => {}
      :more_input => process.type_text(script[cut..])
      :input_ends => process.close_input()
      :reader_leaves => process.close_output()
    }

    expect process.wait_for_exit(1s) == exit_code
    expect process.stdout() == replies and process.stderr() == ""

    power_loss()
    kept = script[..cut].count("commit\n") + script[..cut].count("commit durable\n")
    pages = if kept == 0 { "" } else { "0: {kept}\n" }
    expect run_command("dump s") == CommandResult { stdout: "kept {kept}\n{pages}" }
  })
}

test "a drive that fails at any stage of a shutdown is reported" with scenarios {
  (signal, good_syncs) = (each(SignalKind.term, SignalKind.int), each(0..4))
  with_store(() => {
    process = start_command("run s")
    process.type_text("add a\ncommit\nset 0 b\ncommit\n")
    wait_for_reply(process, "ordered 2")
    main_host().edit_disk(disk => { disk.syncs_before_failure = good_syncs })
    process.signal(signal)
    expect process.wait_for_exit(1s) == 3 and process.stderr().starts_with("cabinet: s/drive: ")
    expect last_confirmed(process.stdout()) == 0
  })
}
