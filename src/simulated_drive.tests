import system { FakeDisk }
import tasks

with Fs, Disk, FileInfo, FileControl = FakeDisk.new()

const blocks = 16

fn every_block() -> List<Int> { List.filled_by(blocks, n => n) }

fn block_of(byte: Int) -> List<u8> { List.filled(block_bytes, u8(byte)) }

fn blank_drive(cache_size: CacheSize, seed: Int) -> SimulatedDrive {
  io.save("drive", List.filled(blocks * block_bytes, u8(0)))
  SimulatedDrive.open("drive", cache_size, seed)
}

// Write number n fills block n with the byte n + 1.
fn write_every_block() {
  for n in 0..blocks { Drive.write(n, n, block_of(n + 1)) }
}

fn in_file(at: Int) -> List<u8> {
  copy io.read("drive")[at * block_bytes..(at + 1) * block_bytes]
}

test "every write is announced once, out of order" with Drive = blank_drive(4, 1) {
  write_every_block()
  var tags = List<Tag>()
  while tags.size < blocks {
    batch = Drive.notices(wait: true)
    expect not batch.is_empty()
    tags.append(batch)
  }

  expect not tags.is_sorted()
  expect tags.sorted() == every_block()
  expect Drive.notices(wait: true).is_empty()
}

test "a write can be read before it lands" with Drive = blank_drive(4, 1) {
  Drive.write(0, 3, block_of(7))
  expect Drive.read(3) == block_of(7) and in_file(3) == block_of(0)
  expect Drive.notices(wait: false).is_empty()
}

test "a wait isn't a flush" with Drive = blank_drive(blocks, 1) {
  write_every_block()
  expect Drive.notices(wait: true).size == blocks / 2
  Drive.flush()
  expect Drive.notices(wait: false).size == blocks / 2
}

test "a quiet drive catches up after a second" with Drive = blank_drive(4, 1) {
  Drive.write(9, 3, block_of(7))
  _ = tasks.sleep(900ms)
  expect Drive.notices(wait: false).is_empty()
  _ = tasks.sleep(100ms)
  expect Drive.notices(wait: false) == [9]
}

test "an announced write survives a cut of the real power" {
  with Drive = blank_drive(each(1, 4, 9), each(0..4)) {
    write_every_block()
    tags = Drive.notices(wait: true)
    Disk.restart(each(0..4))
    expect not tags.is_empty() and tags.all(n => in_file(n) == block_of(n + 1))
  }
}

test "a power cut keeps some cached writes, loses some and tears some" {
  var simulated = blank_drive(blocks, 1)
  with Drive = edit simulated { write_every_block() }
  simulated.cut_power()
  kept = every_block().count(n => in_file(n) == block_of(n + 1))
  lost = every_block().count(n => in_file(n) == block_of(0))
  expect kept > 0 and lost > 0 and kept + lost < blocks
}

test "nothing is announced after a sync has failed" with Drive = blank_drive(4, 1) {
  Drive.write(0, 0, block_of(1))
  Disk.failing_syncs = 1
  expect Drive.notices(wait: true) fails DriveError { .. }
  expect Drive.notices(wait: true) fails DriveError { .. }
}

test "what the next run reads after a failed sync is saved by its flush" {
  with Drive = blank_drive(4, 1) {
    Drive.write(0, 0, block_of(1))
    Disk.failing_syncs = 1
    expect Drive.notices(wait: true) fails DriveError { .. }
  }

  with Drive = SimulatedDrive.open("drive", 4, 1) {
    Drive.flush()
    seen = Drive.read(0) else panic("the block can't be read")
    Disk.restart(each(0..4))
    expect in_file(0) == seen
  }
}
