// What a drive's blocks hold, for claims about what's read from it. None of this is ever run.
import ./drive { Address, Drive, Place, block_bytes }

pub spec data Image { blocks: SpecMap<Address, List<u8>> }

pub spec fn Image.block(self, at: Address) -> [u8] {
  claim result.size == block_bytes

  block = @blocks.get(at) else []
  if block.size == block_bytes { block } else { repeated_byte(0, block_bytes) }
}

// Every read so far has worked, and agreed with the image. It only makes sense of code that never
// writes.
pub spec fn reads_from(image: Image) -> Bool {
  every Drive.read(at) returned answer { answer is some(block) and block == image.block(at) }
}

// The first `count` blocks of a place, end to end.
pub spec fn Image.gather(self, place: Place, count: Size) -> [u8] {
  claim result.size == count * block_bytes

  if count == 0 { [] } else { @gather(place, count - 1) + @block(place.address(count - 1)) }
}

// These blocks lie in this place.
pub spec fn Image.has(self, place: Place, blocks: [u8]) -> Bool {
  every n: Size {
    if n < blocks.size / block_bytes { @block(place.address(n)) == nth_block(blocks, n) }
  }
}

pub spec fn nth_block(blocks: [u8], n: Size) -> [u8] {
  if n < blocks.size / block_bytes { blocks[n * block_bytes..(n + 1) * block_bytes] } else { [] }
}

pub proof fn gathers_what_it_has(image: Image, place: Place, blocks: [u8], count: Size) {
  require image.has(place, blocks) and count * block_bytes <= blocks.size
  claim image.gather(place, count) == blocks[..count * block_bytes]

  if count > 0 { gathers_what_it_has(image, place, blocks, count - 1) }
}
