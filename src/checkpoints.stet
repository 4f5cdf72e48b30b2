// A checkpoint says that the pages on the drive are up to date as of some transaction, so that
// recovery can start from there.
import bytes { Bytes }
import ./drive { block_bytes }
import ./layout { CheckpointCopy, Layout }
import ./sealed

// Transactions are numbered from 1, and 0 stands for the empty store.
pub type Number = Size

// A random name for one opening of the store. Recovery only follows the entries of the run that its
// checkpoint names, so those that an earlier recovery dropped can't come back.
pub type RunId = u64

pub data Checkpoint {
  run: RunId,
  last: Number,
  log_position: Size,  // where the next transaction's entry starts
  in_use: List<u8>,    // a bit for each page
}

pub Checkpoint is Bytes { is_saved = true }

pub fn Checkpoint.seal(self) -> List<u8> { sealed.seal(bytes.encode(self)) }

pub fn read(layout: Layout, which: CheckpointCopy) -> Checkpoint? {
  payload = try sealed.read(layout.checkpoint_place(which))
  checkpoint = try bytes.try_decode<Checkpoint>(payload)
  if checkpoint.in_use.size == layout.pages.ceil_div(8) { checkpoint } else { none }
}

// Returns the blocks of an empty store that come before its log. All the others are zeros.
pub fn empty_store_header(layout: Layout) -> List<u8> {
  in_use = List.filled(layout.pages.ceil_div(8), u8(0))
  var checkpoint = Checkpoint { run: 0, last: 0, log_position: 0, in_use }.seal()
  checkpoint.grow_to(layout.checkpoint_blocks() * block_bytes, 0)
  concat([layout.label(), checkpoint, checkpoint])
}
