// Lines of input that are skipped or refused, and input that ends too soon.
import server/scenarios { CommandResult, run_command }
import ./machine { expect_replies, lines, on_empty_machine, with_store }

const line_too_long = "the line is too long; a page or a record holds at most 4080 bytes"

test "a blank line is skipped, even if it has spaces or tabs" with scenarios {
  with_store(() => {
    expect_replies(
      ["add  ", each(" ", "\t", " \t\r"), "commit", "get 0"],
      ["kept 0", "page 0", "ordered 1", "0:  ", "durable 1"],
    )
  })
}

test "a bad line ends the run, which keeps the transactions before its own" with scenarios {
  (line, message) = each(
    ("free 3", "line 4: page 3 isn't in use"),
    ("put 4 a", "line 4: the store's highest page is 3"),
    ("put 99999999999999999999 a", "line 4: the store's highest page is 3"),
    ("get x", "line 4: expected a page's number"),
    ("add " + "x".repeat(4081), "line 4: a page holds at most 4080 bytes"),
    ("add " + "x".repeat(100_000), "line 4: {line_too_long}"),
  )
  with_store(() => {
    expect run_command("run s", input: lines(["add a", "commit", "set 0 b", line, "commit"]))
      == CommandResult {
        exit_code: 1,
        stdout: "kept 0\npage 0\nordered 1\n",
        stderr: "cabinet: {message}\n",
      }

    expect_replies(["get 0"], ["kept 1", "0: a", "durable 1"])
  })
}

test "edits that were never committed are dropped, and reported" with scenarios {
  with_store(() => {
    result = run_command("run s", input: "add a\ncommit\nset 0 cut of")
    expect result.exit_code == 1 and result.stderr.contains("ended before a commit")
    expect_replies(["get 0"], ["kept 1", "0: a", "durable 1"])
  })
}

test "an overlong append or read is told that its line is too long" with scenarios {
  on_empty_machine(() => {
    expect run_command("create s --pages 2 --log-blocks 4 --record-bytes 9000") == CommandResult {}
    script = "put 0 old\nput 1 old\ncommit durable\nset 0 new\nset 1 new\ncommit\nsync\ncrash\n"
    expect run_command("run s --seed 1", input: script)
      == CommandResult { stdout: "kept 0\ndurable 1\nordered 2\ndurable 2\n" }

    append = "append " + "a".repeat(5000)
    requests = ["get 0", "get 1", "append door open", "commit", "set 0 dropped", append, "commit"]
    expect run_command("run s", input: lines(requests)) == CommandResult {
      exit_code: 1,
      stdout: "kept 2\n0: new\n1: new\nrecord 1\nordered 3\n",
      stderr: "cabinet: line 6: {line_too_long}\n",
    }

    expect run_command("run s", input: lines(["read 1", "read " + "1".repeat(4200), "records"]))
      == CommandResult {
        exit_code: 1,
        stdout: "kept 3\nrecord 1: door open\nend\n",
        stderr: "cabinet: line 2: {line_too_long}\n",
      }

    expect run_command("dump s")
      == CommandResult { stdout: "kept 3\n0: new\n1: new\nrecord 1: door open\n" }
  })
}

test "any line of over 4,144 bytes is too long, and a shorter one is answered as its request"
    with scenarios {
  (start, otherwise) = each(
    ("add ", "a page holds at most 4080 bytes"),
    ("set 0 ", "a page holds at most 4080 bytes"),
    ("put 0 ", "a page holds at most 4080 bytes"),
    ("append ", "a record holds at most 4080 bytes"),
    ("read ", "expected a record's number, and perhaps a count"),
    ("get ", "expected a page's number"),
    ("free ", "expected a page's number"),
  )
  (size, ending) = (each(4144, 4145, 100_000), each("\n", "\r\n", ""))
  line = start.pad_end(size - ending.size, 'x') + ending
  message = if size > 4144 { line_too_long } else { otherwise }
  with_store(() => {
    expect run_command("run s", input: line)
      == CommandResult { exit_code: 1, stdout: "kept 0\n", stderr: "cabinet: line 1: {message}\n" }
  })
}
