// Stores that older versions wrote, and what those versions make of this one's.
import codec
import server/scenarios { CommandResult, power_loss, run_command, write_file }
import /src/drive { Drive }
import /src/fake_drive { FakeDrive }
import /src/layout { read_label }
import /src/older_versions { older_version_opens }
import /src/sealed
import ./machine { drive_bytes, on_empty_machine, replies_to, with_store }

// What was sealed in each block of a store that crashed before entries said what was durable.
const store_before_loss_checks: List<(Int, Text)> = [
  (0, "8225322f3e1004"),
  (1, "840764da95f8bb38d31f0bad1107f8fabb4b00004100"),
  (2, "840764da95f8bb38d31f0bad1107f8fabb4b00004100"),
  (3, "830764766b63ec1f0bad1107f8fabb4b016200c1c35d1f04a5520192559027"),
  (4, "830764766b63ec1f0bad1107f8fabb4b026201c1c35d1fd2b80caba54dec5d"),
  (5, "830764766b63ec1f0bad1107f8fabb4b036200c11da049646f6f722073687574"),
  (19, "646f6f72206f70656e"),
  (20, "66616e206f6e"),
]

// The same, from after that and before there were records.
const store_before_records: List<(Int, Text)> = [
  (0, "8225322f3e1004"),
  (1, "840764da95f8bb38d31f4fe739c44996c48700004100"),
  (2, "840764da95f8bb38d31f4fe739c44996c48700004100"),
  (3, "840764766be17063ec1f4fe739c44996c48701006200c1c35d1f04a5520192559027"),
  (4, "840764766be17063ec1f4fe739c44996c48702016201c1c35d1fd2b80caba54dec5d"),
  (5, "840764766be17063ec1f4fe739c44996c48703026200c11da049646f6f722073687574"),
  (19, "646f6f72206f70656e"),
  (20, "66616e206f6e"),
]

const checkpoint_before_notes =
  "850764b692da95f8bb38d31ffafec92910152e7882c0ab04ef82c0905ed182766b45dd"
    + "010082766b45dd010083da23a1a0b5b582766b45dd0100004000004100"

// And from after that, before checkpoints said what was durable.
const store_before_notes: List<(Int, Text)> = [
  (0, "8325322f3e20cd100400"),
  (1, checkpoint_before_notes),
  (2, checkpoint_before_notes),
  (3, "850764766be170f8c563ec1ffafec92910152e780100e06200c1c35d1f04a5520192559027"),
  (4, "850764766be170f8c563ec1ffafec92910152e780201e06201c1c35d1fd2b80caba54dec5d"),
  (5, "850764766be170f8c563ec1ffafec92910152e780302e06200c11da049646f6f722073687574"),
  (19, "646f6f72206f70656e"),
  (20, "66616e206f6e"),
]

fn each_older_store() -> List<u8> {
  var bytes = List.filled(23 * 4096, u8(0))
  for (at, hex) in each(store_before_loss_checks, store_before_records, store_before_notes) {
    payload = codec.from_hex(hex) else panic("that isn't hex")
    bytes[at * 4096..(at + 1) * 4096].copy_from(sealed.seal(payload))
  }

  bytes
}

test "a crashed store with an older kind of entry still opens, with no room for records"
    with scenarios {
  bytes = each_older_store()
  with_store(() => {
    write_file("s/drive", bytes)
    expect run_command("dump s") == CommandResult { stdout: "kept 3\n0: door shut\n1: fan on\n" }
    expect replies_to(["records", "append"]) == (1, "kept 3\nfirst 1, next 1, durable 0\n")
  })
}

fn older_version_opens_store() -> Bool {
  with Drive = FakeDrive.holding(drive_bytes()) {
    older_version_opens(read_label() else panic("the store has no label"))
  }
}

test "an older version doesn't open a store whose puts it would drop" with scenarios {
  set_time_limit(120s)
  on_empty_machine(() => {
    expect run_command("create s --pages 9300 --log-blocks 16") == CommandResult {}
    puts = List.filled_by(300, n => "put {9000 + n} x\n").join("")
    expect run_command("run s", input: puts + "commit durable\ncrash\n")
      == CommandResult { stdout: "kept 0\ndurable 1\n" }
    expect not older_version_opens_store()
    expect run_command("recover s") == CommandResult { stdout: "kept 1\n" }
  })
}

test "no older version opens a store once this one has made it, or opened it in any way"
    with scenarios {
  (bytes, command) = (each_older_store(), each("run s", "recover s", "dump s"))
  with_store(() => {
    expect not older_version_opens_store()
    write_file("s/drive", bytes)
    expect older_version_opens_store()
    expect run_command(command, input: "commit durable\ncrash\n").exit_code == 0
    power_loss()
    expect not older_version_opens_store()
  })
}
