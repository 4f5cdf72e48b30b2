// What the engine may assume of a drive.

pub const block_bytes = 4096

// A block's position on the drive.
pub type Address = Int where 0 <= it < 1 << 40

// Room for a value of up to `size` blocks. It's a ring, and the value begins `offset` blocks in.
pub data Place { start: Address, size: PlaceSize, offset: Size = 0 } where start + size <= 1 << 40
pub type PlaceSize = Int where 1 <= it <= 1 << 24

// Where the value's nth block is.
pub fn Place.address(self, n: Size) -> Address { @start + (@offset + n) % @size }

// Whether this is one of the value's first `count` blocks.
pub spec fn Place.covers(self, at: Address, count: Int) -> Bool {
  any n: Size { n < count and at == @address(n) }
}

pub proof fn is_apart_from_earlier(place: Place, n: Size) {
  require n < place.size
  claim every earlier: Size { earlier >= n or place.address(earlier) != place.address(n) }
}

// The name that the writer gives to a write. The drive's notice repeats it.
pub type Tag = Size

pub data DriveError { message: Text }

// A drive that accepts writes at once, lands them in any order, and says later which are safe.
// Until a write has been announced, a power cut may keep it, lose it or leave garbage in its block.
// Once a call has failed, the drive announces nothing more.
pub port Drive {
  // Returns the block as it was last written, even if that write hasn't landed. It returns none if
  // the block can't be read this time, which says nothing of the other blocks or of the next try.
  read(at: Address) readonly -> List<u8>? fails DriveError
    guarded claim if succeeds and result is some(block) { block.size == block_bytes }

  // No earlier write to the same block may be waiting for its notice, as the two could swap.
  write(tag: Tag, at: Address, block: [u8]) keeps fails DriveError
    require block.size == block_bytes

  // Returns the writes that have become known to be safe since the last call. With `wait`, it
  // returns at least one, unless there's none left to announce.
  notices(wait: Bool) -> List<Tag> fails DriveError

  // Forces every write to land before it returns, including those of an earlier run.
  flush() keeps fails DriveError
}

// One read has failed, as it does on a bad sector. The operator is never told this as it is, so
// whoever needed the block has to catch it, and decide what its loss means.
pub data Unreadable { at: Address }

// Every read goes through here. So beyond the port, a failed read is always that failure.
pub fn read_block(at: Address) -> List<u8> { Drive.read(at) else fail Unreadable { at } }
