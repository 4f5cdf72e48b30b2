// The requests about records.
import server/scenarios { CommandResult, run_command }
import ./machine { create_small, expect_replies, lines, on_empty_machine, replies_to, with_store }

test "records roll off, come back and are refused, along with their transactions" with scenarios {
  on_empty_machine(() => {
    expect run_command("create s --pages 2 --log-blocks 16 --record-bytes 50") == CommandResult {}
    expect_replies(
      [
        "records", "append door open", "add sent 0", "append fan on", "commit", "append",
        "append abc", "commit durable", "records", "read 2 2", "append x", "read 0", "abort",
        "read 1 1", "append link down", "records", "crash",
      ],
      [
        "kept 0",
        "first 1, next 1, durable 0",
        "record 1",
        "page 0",
        "record 2",
        "ordered 1",
        "record 3",
        "record 4",
        "durable 2",
        "first 1, next 5, durable 4",
        "record 2: fan on",
        "record 3: ",
        "end",
        "record 5",
        "record 2: fan on",
        "record 3: ",
        "record 4: abc",
        "record 5: x",
        "end",
        "record 1: door open",
        "end",
        "record 5",
        "first 2, next 6, durable 4",
      ],
    )

    expect run_command("dump s") == CommandResult {
      stdout: "kept 2\n0: sent 0\nrecord 1: door open\nrecord 2: fan on\nrecord 3: \nrecord 4: abc\n",
    }

    expect replies_to([
      "append battery low, running on the reserve supply",
      "set 0 sent 4",
      "commit",
      "append a",
      "append mains back, battery charging again",
      "commit",
    ]) == (1, "kept 2\nrecord 5\nordered 3\nrecord 6\n")

    expect replies_to([
      "records",
      "read 1 1",
      "read 6",
      "read 5 0",
      "get 0",
      "get 1",
      "get 2",
      "add spare",
      "commit durable",
      "records",
      "append never committed",
    ])
      == (
        1,
        lines([
          "kept 3",
          "first 5, next 6, durable 5",
          "record 5: battery low, running on the reserve supply",
          "end",
          "end",
          "end",
          "0: sent 4",
          "1 is unused",
          "2 is unused",
          "page 1",
          "durable 4",
          "first 5, next 6, durable 5",
          "record 6",
        ]),
      )
  })
}

test "a store with no room has no records, and takes none" with scenarios {
  with_store(() => {
    expect replies_to(["records", "read 1", "append", "commit"])
      == (1, "kept 0\nfirst 1, next 1, durable 0\nend\n")
  })
}

test "a record isn't called durable until its transaction is, even once it has rolled off"
    with scenarios {
  on_empty_machine(() => {
    expect run_command("{create_small} --record-bytes 9") == CommandResult {}
    expect_replies(
      ["append a", "commit durable", "append b", "commit", "records", "sync", "records"],
      [
        "kept 0",
        "record 1",
        "durable 1",
        "record 2",
        "ordered 2",
        "first 2, next 3, durable 1",
        "durable 2",
        "first 2, next 3, durable 2",
        "durable 2",
      ],
    )
  })
}

test "README.md's example logs readings, and reads them back after a crash" with scenarios {
  on_empty_machine(() => {
    expect run_command("create s --record-bytes 1000000") == CommandResult {}
    script = lines([
      "append 08:00 21.5 C",
      "append 08:01 21.7 C",
      "commit durable",
      "append 08:02 21.6 C",
      "commit",
      "append 08:03 22.0 C",
      "commit",
      "crash",
    ])
    expect run_command("run s --seed 1", input: script) == CommandResult {
      stdout: "kept 0\nrecord 1\nrecord 2\ndurable 1\nrecord 3\nordered 2\nrecord 4\nordered 3\n",
    }

    expect_replies(
      ["read 1"],
      [
        "kept 2",
        "record 1: 08:00 21.5 C",
        "record 2: 08:01 21.7 C",
        "record 3: 08:02 21.6 C",
        "end",
        "durable 2",
      ],
    )
  })
}
