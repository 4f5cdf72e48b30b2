// A store with a spoiled page or entry, and accepting the loss of a transaction.
import server/scenarios { CommandResult, run_command, write_file }
import ./damage {
  dump_of, entry_block, expect_refusal, page_block, payload_start, spoil, with_three_pages,
}
import ./machine { last_confirmed, lines, on_empty_machine }

fn lost_transaction(number: Int) -> CommandResult {
  CommandResult {
    exit_code: 3,
    stderr: "cabinet: durable transaction {number} is damaged; "
      + "to drop it and all that follow, run `cabinet recover STORE --accept-loss`\n",
  }
}

test "dump goes on past a damaged page" with scenarios {
  with_three_pages(has_crashed: false, () => {
    spoil(page_block(1))
    expect run_command("dump s") == CommandResult {
      exit_code: 3,
      stdout: "kept 3\n0: door open\n2: link up\n",
      stderr: "cabinet: page 1 is damaged\n",
    }
  })
}

test "whichever pages are damaged, dump lists the rest and names each of those" with scenarios {
  is_damaged = [each(false, true), each(false, true), each(false, true)]
  damaged_pages = [0, 1, 2].filter(page => is_damaged[page])
  with_three_pages(has_crashed: false, () => {
    for page in damaged_pages { spoil(page_block(page)) }
    spoil(page_block(3))  // This one is unused.
    expect run_command("dump s") == dump_of(kept: 3, damaged_pages)
  })
}

test "a store that has lost a durable transaction is refused and left alone" with scenarios {
  with_three_pages(has_crashed: true, () => {
    spoil(each(entry_block(1), page_block(0)))
    expect_refusal(lost_transaction(1))
  })
}

test "once a loss is accepted, the store opens and what was dropped never returns" with scenarios {
  with_three_pages(has_crashed: true, () => {
    spoil(each(entry_block(2), page_block(1)))
    expect run_command("recover s").stderr.contains("durable transaction 2 is damaged")
    expect run_command("recover s --accept-loss") == CommandResult { stdout: "kept 1\n" }

    // The new transaction 2 ends just where the dropped transaction 3 begins.
    expect run_command("run s", input: "add fan on\ncommit durable\ncrash\n")
      == CommandResult { stdout: "kept 1\npage 1\ndurable 2\n" }
    expect run_command("dump s") == CommandResult { stdout: "kept 2\n0: door open\n1: fan on\n" }
  })
}

test "--accept-loss is only for recover, and makes no difference without a loss" with scenarios {
  with_three_pages(has_crashed: true, () => {
    expect run_command("recover s --accept-loss") == CommandResult { stdout: "kept 3\n" }
    script = lines(["set 1 fan off", "free 0", "commit durable", "set 2 link down", "crash"])
    expect run_command("run s", input: script) == CommandResult { stdout: "kept 3\ndurable 4\n" }
    expect run_command("dump s/.") == CommandResult { stdout: "kept 4\n1: fan off\n2: link up\n" }
    for command in ["create t", "run s", "dump s"] {
      expect run_command("{command} --accept-loss")
        is CommandResult { exit_code: 2, stdout: "", .. }
    }

    write_file("s/drive", "not a store\n")
    expect run_command("recover s --accept-loss") is CommandResult { exit_code: 3, stdout: "", .. }
  })
}

test "a crash and a spoiled entry or new page don't show half of a transaction" with scenarios {
  page_2_block = 9  // This store's log is shorter, so its pages start at block 7.
  (pages, seed, addition, block) = each((2, 1, "", entry_block(2)), (3, 3, "add x\n", page_2_block))
  on_empty_machine(() => {
    expect run_command("create s --pages {pages} --log-blocks 4") == CommandResult {}
    expect run_command("run s", input: "put 0 old\nput 1 old\ncommit\n").exit_code == 0
    script = "set 0 new\nset 1 new\n{addition}commit\nsync\nstatus\ncrash\n"
    expect last_confirmed(run_command("run s --seed {seed}", input: script).stdout) == 2
    spoil(block, payload_start)
    found = run_command("dump s")
    expect found == CommandResult { stdout: "kept 1\n0: old\n1: old\n" }
      or found == lost_transaction(2)
  })
}
