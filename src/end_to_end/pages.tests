// The requests about pages.
import server/scenarios { CommandResult, run_command, write_file }
import ./machine { expect_replies, lines, on_empty_machine, replies_to, with_store }

test "each request gets its reply, and the next run finds what was committed" with scenarios {
  with_store(() => {
    expect_replies(
      ["add link up", "add 21 C", "commit", "", "set 1 22 C", "commit", "status", "sync"],
      [
        "kept 0",
        "page 0",
        "page 1",
        "ordered 1",
        "ordered 2",
        "committed 2, durable 0, checkpointed 0, pages held back 1",
        "durable 2",
        "durable 2",
      ],
    )
    expect_replies(
      ["free 0", "commit durable", "set 1 oops", "get 1", "abort", "get 0", "get 1", "get 99"],
      ["kept 2", "durable 3", "1: oops", "0 is unused", "1: 22 C", "99 is unused", "durable 3"],
    )
  })
}

test "put fills the page that it names, as an edit of the open transaction" with scenarios {
  on_empty_machine(() => {
    expect run_command("create s --pages 8 --log-blocks 16 --record-bytes 100") == CommandResult {}
    expect_replies(
      [
        "put 5 fan 30", "put 0 site north", "get 5", "get 4", "add door open", "commit",
        "put 5 fan 45", "append fan raised", "commit durable", "get 5",
      ],
      [
        "kept 0", "5: fan 30", "4 is unused", "page 1", "ordered 1", "record 1", "durable 2",
        "5: fan 45", "durable 2",
      ],
    )

    expect_replies(
      [
        "put 2 draft",
        "put 5 fan 99",
        "abort",
        "get 2",
        "get 5",
        "add link up",
        "put 3 x",
        "free 3",
        "get 3",
        "put 7",
        "put 2 link down",
        "put 4 a",
        "set 4  b c",
        "commit durable",
        "put 6 never committed",
        "crash",
      ],
      ["kept 2", "2 is unused", "5: fan 45", "page 2", "3 is unused", "durable 3"],
    )

    expect run_command("dump s") == CommandResult {
      stdout: "kept 3\n0: site north\n1: door open\n2: link down\n4:  b c\n5: fan 45\n7: \n"
        + "record 1: fan raised\n",
    }

    too_far = lines(["put 3 heater off", "commit", "put 6 dropped", "put 8 too far", "commit"])
    expect run_command("run s", input: too_far) == CommandResult {
      exit_code: 1,
      stdout: "kept 3\nordered 4\n",
      stderr: "cabinet: line 4: the store's highest page is 7\n",
    }

    expect replies_to(["get 3", "get 6", "set 6 x", "commit"])
      == (1, "kept 4\n3: heater off\n6 is unused\n")
  })
}

test "put fills far pages with more text than the log could hold" with scenarios {
  on_empty_machine(() => {
    expect run_command("create s --pages 9001 --log-blocks 1") == CommandResult {}
    (far, near) = ("put 9000 " + "a".repeat(2100), "put 12 " + "b".repeat(2100))
    expect_replies(
      [
        far,
        near,
        "put 0 site south",
        "commit durable",
        "add door open",
        "commit",
        "get 0",
        "get 11",
      ],
      ["kept 0", "durable 1", "page 1", "ordered 2", "0: site south", "11 is unused", "durable 2"],
    )
  })
}

test "a dump of high pages goes into one transaction, if as many adds just could" with scenarios {
  set_time_limit(120s)
  on_empty_machine(() => {
    var adds = "", puts = "", pages = ""
    for n in 0..289 {
      adds.add("add x{n}\n")
      puts.add("put {700 + n} x{n}\n")
      pages.add("{700 + n}: x{n}\n")
    }

    for store in ["s", "t"] {
      expect run_command("create {store} --pages 1000 --log-blocks 1") == CommandResult {}
    }

    expect run_command("run t", input: adds + "add one more\ncommit\n").exit_code == 1
    expect run_command("run t", input: adds + "commit\n").exit_code == 0
    expect run_command("run s", input: puts + "commit durable\ncrash\n")
      == CommandResult { stdout: "kept 0\ndurable 1\n" }
    expect run_command("dump s") == CommandResult { stdout: "kept 1\n{pages}" }
  })
}

test "add waits for a freed page, put takes the place of a free, and a full store refuses"
    with scenarios {
  on_empty_machine(() => {
    expect run_command("create s --pages 2 --log-blocks 2") == CommandResult {}
    script = lines([
      "commit\r", "", " \t", "add a\r", "add b", "commit durable", "get 0", "free 0", "commit",
      "add c", "free 1", "put 1 d", "commit durable", "get 0", "get 1", "add e", "commit",
    ])
    expect run_command("run s", input: script) == CommandResult {
      exit_code: 1,
      stdout: "kept 0\nordered 1\npage 0\npage 1\ndurable 2\n0: a\nordered 3\npage 0\ndurable 4\n0: c\n1: d\n",
      stderr: "cabinet: line 16: the store is full\n",
    }

    refused =
      run_command("run s", input: lines(["status", "set 0 dropped", "commit now", "commit"]))
    expect refused.exit_code == 1 and refused.stderr.starts_with("cabinet: line 3: expected add, ")
    expect refused.stdout == "kept 4\ncommitted 4, durable 4, checkpointed 4, pages held back 0\n"

    expect run_command("create s")
      == CommandResult { exit_code: 3, stderr: "cabinet: s/drive: it already exists\n" }
    write_file("s/unsaved", "")
    expect run_command("dump s") == CommandResult { stdout: "kept 4\n0: c\n1: d\n" }
  })
}

// One block of the log takes 288 new pages in a plain entry, and 368 in a list.
const many_adds = "add x\n".repeat(330)

fn replies_to_many_adds() -> Text { List.filled_by(330, page => "page {page}\n").join("") }

test "adds that are too many for the log fit if their own transaction has a put" with scenarios {
  on_empty_machine(() => {
    expect run_command("create s --pages 400 --log-blocks 1") == CommandResult {}
    expect run_command("run s", input: "put 399 y\nabort\n{many_adds}commit\n") == CommandResult {
      exit_code: 1,
      stdout: "kept 0\n{replies_to_many_adds()}",
      stderr: "cabinet: line 333: the transaction needs 2 blocks, and the log has fewer\n",
    }

    expect replies_to(["put 399 y", many_adds, "commit", "get 329", "get 330", "get 399"])
      == (
        0,
        "kept 0\n{replies_to_many_adds()}ordered 1\n329: x\n330 is unused\n399: y\ndurable 1\n",
      )
  })
}

test "a put makes room for adds even if its page is then freed, but not once it's committed"
    with scenarios {
  (after_put, exit_code) = each(("free 399", 0), ("commit", 1))
  on_empty_machine(() => {
    expect run_command("create s --pages 400 --log-blocks 1") == CommandResult {}
    expect replies_to(["put 399 y", after_put, many_adds, "commit"]).0 == exit_code
  })
}
