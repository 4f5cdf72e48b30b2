import ./checkpoints { RunId, empty_store_header }
import ./drive { Address, DriveError, block_bytes }
import ./entries { Edit }
import ./fake_drive { FakeDrive }

const small = Layout { pages: 4, log_blocks: 4 }

// A drive's bytes, which a test builds by hand.
data Handmade { bytes: List<u8> }

fn Handmade.new() -> Handmade {
  var bytes = empty_store_header(small)
  bytes.grow_to(small.total_blocks() * block_bytes, 0)
  Handmade { bytes }
}

fn Handmade.put(edit self, at: Address, block: [u8]) {
  @bytes[at * block_bytes..(at + 1) * block_bytes].copy_from(block)
}

fn Handmade.lose(edit self, at: Address) { @put(at, [u8(0); block_bytes]) }

fn Handmade.log(
  edit self,
  position: Size,
  number: Number,
  page: Page,
  page_edit: Edit,
  run: RunId = 0,
) {
  prepared = entries.prepare(run, number, 0, Map.of_pairs([(page, page_edit)]))
  @put(small.log_address(position), prepared.sealed_entry)
  if page_edit is :add(contents) { @put(small.page_address(page), sealed.seal(contents)) }
}

fn Handmade.kept(self) -> List<Number> {
  with Drive = FakeDrive.holding(@bytes) { recover().kept.map(found => found.entry.number) }
}

fn three_additions() -> Handmade {
  var image = Handmade()
  for n in 0..3 { image.log(n, n + 1, n, :add([u8(n)])) }
  image
}

expect Handmade().kept() == []
expect three_additions().kept() == [1, 2, 3]

test "a lost entry or a lost new page ends the prefix" {
  var image = three_additions()
  image.lose(each(small.log_address(1), small.page_address(1)))
  expect image.kept() == [1]
}

test "a new page that still holds an older value ends the prefix" {
  var image = three_additions()
  image.put(small.page_address(1), sealed.seal("older"))
  expect image.kept() == [1]
}

test "a new page isn't needed once a later transaction has replaced or freed it" {
  var image = three_additions()
  image.lose(small.page_address(1))
  image.log(3, 4, 1, each(Edit.replace([9]), Edit.free))
  expect image.kept() == [1, 2, 3, 4]
  image.lose(small.page_address(2))
  expect image.kept() == [1]
}

test "an entry from another run, or from another lap of the ring, isn't followed" {
  var image = three_additions()
  (number, run) = each((4, u64(7)), (8, u64(0)))
  image.log(3, number, 0, :free, run)
  expect image.kept() == [1, 2, 3]
}

test "one copy of the checkpoint is enough" {
  var image = three_additions()
  image.lose(small.checkpoint_place(each(CheckpointCopy.all)).start)
  expect image.kept() == [1, 2, 3]
}

test "damage is reported, and not taken for an empty store" {
  var image = Handmade()
  image.log(0, 1, 4, :free)
  expect image.kept() fails Damage.impossible_entry(1)
  for which in CheckpointCopy.all { image.lose(small.checkpoint_place(which).start) }
  expect image.kept() fails Damage.no_checkpoint
  image.lose(0)
  expect image.kept() fails Damage.no_label
}
