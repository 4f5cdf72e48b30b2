import ./fake_drive { FakeDrive }

test "a late write holds back all that follow it" with Drive = FakeDrive {} {
  var outbox = Outbox {}
  outbox.send(List.filled(4 * block_bytes, u8(1)), Place { start: 10, size: 4 })
  expect Drive.now.pending.map(write => write.at) == [10, 11, 12, 13]
  for (tag, safe) in [(1, 0), (3, 0), (0, 2), (2, 4)] {
    Drive.land(write => write.tag == tag)
    outbox.listen(wait: false)
    expect outbox.safe == safe
  }
}

test "waiting for a notice that will never come is a failure" with Drive = FakeDrive {} {
  var outbox = Outbox {}
  expect outbox.listen(wait: true) fails DriveError { .. }
}
