// A checkpoint says that the pages and records on the drive are up to date as of some transaction,
// so that recovery can start from there.
import bytes { Bytes }
import ./drive { Unreadable, block_bytes }
import ./image { Image, reads_from }
import ./layout { CheckpointCopy, Layout }
import ./records { Summary, no_records }
import ./sealed

// Transactions are numbered from 1, and 0 stands for the empty store.
pub type Number = Size

// A random name for one opening of the store. Recovery only follows the entries of the run that its
// checkpoint names, so those that an earlier recovery dropped can't come back.
pub type RunId = u64

pub data Checkpoint {
  run: RunId,
  last: Number,
  log_position: Size,  // where the next transaction's entry starts
  in_use: List<u8>,    // a bit for each page
  records: Summary = no_records,

  // A transaction that's known to be durable, so recovery has to get that far. Older stores don't
  // say. Older versions can't read this field, which keeps them from a log that they might misread.
  durable: Number = 0,
}

pub Checkpoint is Bytes { is_saved = true }

// The index of the first segment that it doesn't look for in the ring.
pub fn Checkpoint.ring_end(self) -> Size { @records.unfinished.index }

fn Checkpoint.is_later_than(self, other: Checkpoint) -> Bool {
  @last > other.last or (@last == other.last and @durable > other.durable)
}

// Either copy will do, since the log keeps what the older one needs until both have been replaced.
// But only the later one may know that pages have been overwritten.
pub fn choose(first: Checkpoint?, second: Checkpoint?) -> (Checkpoint, CheckpointCopy)? {
  if first is some(one) and not (second is some(other) and other.is_later_than(one)) {
    (one, CheckpointCopy.first)
  } else {
    (try second, CheckpointCopy.second)
  }
}

// A checkpoint goes out in stages, and each waits for the notices of the one before. So one copy is
// always whole.
//
// The note is the last checkpoint over again, saying that the next one's transactions are durable.
// It's in the copy that's replaced last. So for as long as the pages may be ahead of the
// checkpoint, recovery can tell if a spoiled block has stopped it short of them.
pub type Stage =
  | begun       // It has sent its note, unless it covers no transaction and so needs none.
  | overwrites  // of the replaced pages, and of the ring
  | one_copy    // the one that doesn't have the note
  | both_copies

pub data Progress {
  checkpoint: Checkpoint,
  covers: Size,  // how many of the log's transactions
  stage: Stage,  // the latest that has been sent
  writes: Size,  // how many writes had been sent at the end of that
}

pub fn Checkpoint.note_for(self, next: Checkpoint) -> Checkpoint {
  Checkpoint { ..self, durable: next.last }
}

pub spec fn Checkpoint.is_sealed_as(self, blocks: [u8]) -> Bool {
  sealed.is_sealed(blocks) and bytes.spells(sealed.payload_of(blocks), self)
}

pub fn Checkpoint.seal(self) -> List<u8> {
  claim @is_sealed_as(result) and result.size % block_bytes == 0

  sealed.seal(bytes.encode(self))
}

pub spec fn Checkpoint.is_in(self, image: Image, layout: Layout, which: CheckpointCopy) -> Bool {
  sealed.value_in(image, layout.checkpoint_place(which)) is some(payload)
    and bytes.spells(payload, self)
    and @in_use.size == layout.pages.ceil_div(8)
}

pub spec fn is_damaged(image: Image, layout: Layout, which: CheckpointCopy) -> Bool {
  sealed.value_in(image, layout.checkpoint_place(which)) is none
}

pub fn read(layout: Layout, which: CheckpointCopy) -> Checkpoint? {
  claim every image: Image { not (reads_from(image) and fails Unreadable) }
  claim every image: Image, saved: Checkpoint {
    if succeeds and reads_from(image) and saved.is_in(image, layout, which) { result == saved }
  }

  claim every image: Image {
    if succeeds and reads_from(image) and is_damaged(image, layout, which) { result is none }
  }

  claim if succeeds and result is some(found) { found.in_use.size == layout.pages.ceil_div(8) }

  payload = try sealed.read(layout.checkpoint_place(which))
  checkpoint = try bytes.try_decode<Checkpoint>(payload)
  if checkpoint.in_use.size == layout.pages.ceil_div(8) { checkpoint } else { none }
}

// Returns the blocks of an empty store that come before its log. All the others are zeros.
pub fn empty_store_header(layout: Layout) -> List<u8> {
  in_use = List.filled(layout.pages.ceil_div(8), u8(0))
  var checkpoint = Checkpoint { run: 0, last: 0, log_position: 0, in_use }.seal()
  checkpoint.grow_to(layout.checkpoint_blocks() * block_bytes, 0)
  concat([layout.label(), checkpoint, checkpoint])
}
