import ./checkpoints { RunId, empty_store_header }
import ./drive { Address, DriveError, block_bytes }
import ./entries { Draft, Edit }
import ./fake_drive { FakeDrive }

const small = Layout { pages: 4, log_blocks: 4 }

// A drive's bytes, which a test builds by hand.
data Handmade { bytes: List<u8> }

fn Handmade.new() -> Handmade {
  var bytes = empty_store_header(small)
  bytes.grow_to(small.total_blocks() * block_bytes, 0)
  Handmade { bytes }
}

fn Handmade.write(edit self, at: Address, block: [u8]) {
  @bytes[at * block_bytes..(at + 1) * block_bytes].copy_from(block)
}

fn Handmade.lose(edit self, at: Address) { @write(at, [u8(0); block_bytes]) }

fn Handmade.log(
  edit self,
  position: Size,
  number: Number,
  page: Page,
  page_edit: Edit,
  run: RunId = 0,
) {
  prepared = entries.prepare(run, number, 0, Draft { edits: Map.of_pairs([(page, page_edit)]) })
  @write(small.log_address(position), prepared.sealed_entry)
  if page_edit is :add(contents) { @write(small.page_address(page), sealed.seal(contents)) }
}

fn Handmade.kept(self) -> List<Number> {
  with Drive = FakeDrive.holding(@bytes) { recover().kept.map(found => found.entry.number) }
}

fn three_additions() -> Handmade {
  var image = Handmade()
  for n in 0..3 { image.log(n, n + 1, n, :add([u8(n)])) }
  image
}

expect Handmade().kept() == []
expect three_additions().kept() == [1, 2, 3]

test "a lost entry or a lost new page ends the prefix" {
  var image = three_additions()
  image.lose(each(small.log_address(1), small.page_address(1)))
  expect image.kept() == [1]
}

test "a new page that still holds an older value ends the prefix" {
  var image = three_additions()
  image.write(small.page_address(1), sealed.seal("older"))
  expect image.kept() == [1]
}

test "a new page isn't needed once a later transaction has replaced or freed it" {
  var image = three_additions()
  image.lose(small.page_address(1))
  image.log(3, 4, 1, each(Edit.replace([9]), Edit.free))
  expect image.kept() == [1, 2, 3, 4]
  image.lose(small.page_address(2))
  expect image.kept() == [1]
}

test "an entry from another run, or from another lap of the ring, isn't followed" {
  var image = three_additions()
  (number, run) = each((4, u64(7)), (8, u64(0)))
  image.log(3, number, 0, :free, run)
  expect image.kept() == [1, 2, 3]
}

test "one copy of the checkpoint is enough" {
  var image = three_additions()
  image.lose(small.checkpoint_place(each(CheckpointCopy.all)).start)
  expect image.kept() == [1, 2, 3]
}

fn Handmade.save(edit self, which: CheckpointCopy, checkpoint: Checkpoint) {
  @write(small.checkpoint_place(which).start, checkpoint.seal())
}

test "the later copy of the checkpoint is used, whichever it is" {
  var image = three_additions()
  later = Checkpoint { run: 0, last: 2, log_position: 2, in_use: [3], durable: 2 }
  image.save(each(CheckpointCopy.all), later)
  image.lose(small.log_address(0))
  expect image.kept() == [3]
}

fn loss_in(recovered: Recovered) -> Damage? { find_loss(recovered, search_log(recovered)) }

test "a loss is shown by either copy of the checkpoint" {
  var image = three_additions()
  noted = Checkpoint { run: 0, last: 0, log_position: 0, in_use: [0], durable: 2 }
  image.save(each(CheckpointCopy.all), noted)
  image.lose(small.log_address(2))
  with Drive = FakeDrive.holding(image.bytes) { expect loss_in(recover()) is none }
  image.lose(small.page_address(1))
  with Drive = FakeDrive.holding(image.bytes) {
    expect loss_in(recover()) == Damage.lost_transaction(2)
  }
}

test "damage is reported, and not taken for an empty store" {
  var image = Handmade()
  image.log(0, 1, 4, :free)
  expect image.kept() fails Damage.impossible_entry(1)
  for which in CheckpointCopy.all { image.lose(small.checkpoint_place(which).start) }
  expect image.kept() fails Damage.no_checkpoint
  image.lose(0)
  expect image.kept() fails Damage.no_label
}

test "a loss is shown by an entry of any size, anywhere in the ring, but only by its own run's" {
  run = each(u64(1), u64(1) << 40, u64.max_value())
  (start, page_count) = (each(0..small.log_blocks), each(0..=3))
  var edits = Map<Page, Edit>(), image = Handmade()
  for page in 0..page_count { edits[page] = :replace(List.filled(4080, u8(2))) }
  for n, block in entries.prepare(run, 2, durable: 1, draft: Draft { edits }).sealed_entry
      .chunks(block_bytes) {
    image.write(small.log_address(start + n), block)
  }

  with Drive = FakeDrive.holding(image.bytes) {
    var recovered = recover()
    recovered.checkpoint.run = 2
    expect loss_in(recovered) is none
    recovered.checkpoint.run = run
    expect loss_in(recovered) == Damage.lost_transaction(1)
  }
}

test "contents that read as a large size don't make the search go over the log again" {
  var image = Handmade(), contents = List<u8>()
  while contents.size < block_bytes { contents.put_le64(3 * block_bytes) }
  for position in 0..small.log_blocks { image.write(small.log_address(position), contents) }
  with Drive = FakeDrive.holding(image.bytes) {
    var recovered = recover()

    // A run's name is random. Only a new store's is 0, and its log is blank.
    recovered.checkpoint.run = 0x4bbb_faf8_0711_ad0b
    earlier_reads = Drive.read.calls.size
    expect loss_in(recovered) is none
    expect Drive.read.calls.size - earlier_reads == small.log_blocks
  }
}

// The block that recovery blames for keeping no more, when this one can't be read.
fn Handmade.in_the_way(self, unreadable: Address) -> Address? {
  with Drive = FakeDrive { ..FakeDrive.holding(@bytes), unreadable } { recover().unreadable }
}

test "an unreadable new page only stops recovery if more would be kept with it" {
  var image = three_additions()
  (second, third) = (small.page_address(1), small.page_address(2))
  expect image.in_the_way(second) == second and image.in_the_way(third) == third
  image.lose(second)
  expect image.in_the_way(third) is none

  // Transaction 4 makes up for the lost page, so it's just the unreadable one that's in the way.
  image.log(3, 4, 1, :free)
  expect image.in_the_way(third) == third and image.in_the_way(second) is none
}

test "the unreadable end of an entry only stops recovery if that's the next entry" {
  var image = Handmade()
  (ours, another) = (u64(0x4bbb_faf8_0711_ad0b), u64(0x87c4_9649_c439_e74f))
  image.save(:first, Checkpoint { run: ours, last: 8, log_position: 3, in_use: [1] })
  (run, number) = (each(ours, another), each(6, 9))
  edits = Map.of_pairs([(Page(0), Edit.replace(List.filled(4080, u8(2))))])
  for n, block in entries.prepare(run, number, 0, Draft { edits }).sealed_entry
      .chunks(block_bytes) {
    image.write(small.log_address(3 + n), block)
  }

  expect (image.in_the_way(small.log_address(4)) is not none) == (run == ours and number == 9)
  expect image.in_the_way(small.log_address(6)) is none
}
