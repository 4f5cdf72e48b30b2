// Everything on the drive is sealed with a checksum, so that a write that was lost or torn can be
// told from a whole one. A sealed value is its checksum, its size, its bytes, and then zeros up to
// the end of a block. No two values share a block, so writing one can't tear another.
import xxh
import ./drive { Drive, Place, Unreadable, block_bytes, read_block }
import ./image { Image, gathers_what_it_has, reads_from }

const checksum_bytes = 8
pub const header_bytes = checksum_bytes + 8

pub fn blocks_for(payload_bytes: Size) -> Size {
  (header_bytes + payload_bytes).ceil_div(block_bytes)
}

pub fn checksum(payload: [u8]) -> u64 { xxh.xxh64(payload) }

pub spec fn payload_of(blocks: [u8]) -> [u8] {
  opaque
  size = Int(blocks.le64(checksum_bytes) else 0)
  if header_bytes + size <= blocks.size { blocks[header_bytes..header_bytes + size] } else { [] }
}

pub spec fn is_sealed(blocks: [u8]) -> Bool {
  opaque
  payload = payload_of(blocks)
  payload.size <= 1 << 48
    and blocks.size == blocks_for(payload.size) * block_bytes
    and blocks.load_le64(0) == checksum(payload)
    and blocks.load_le64(checksum_bytes) == payload.size
}

// The value that the image has whole in this place, if there is one.
pub spec fn value_in(image: Image, place: Place) -> [u8]? {
  opaque

  claim if result is some(payload) { header_bytes + payload.size <= place.size * block_bytes }

  size = Int(image.block(place.address(0)).load_le64(checksum_bytes))
  if header_bytes + size > place.size * block_bytes { return none }
  blocks = image.gather(place, blocks_for(size))
  payload = blocks[header_bytes..header_bytes + size]
  if checksum(payload) == blocks.load_le64(0) { payload } else { none }
}

// What was sealed reads back, once all of its blocks are in their place.
pub proof fn reads_back(image: Image, place: Place, blocks: [u8]) {
  require is_sealed(blocks) and blocks.size <= place.size * block_bytes
  require image.has(place, blocks)
  claim value_in(image, place) == payload_of(blocks)
  claim blocks.size == blocks_for(payload_of(blocks).size) * block_bytes

  payload = payload_of(blocks)
  gathers_what_it_has(image, place, blocks, blocks_for(payload.size))
  prove image.block(place.address(0)) == blocks[..block_bytes]
}

pub fn seal(payload: [u8]) -> List<u8> {
  claim is_sealed(result) and payload_of(result) == payload
  claim result.size == blocks_for(payload.size) * block_bytes

  var blocks = List<u8>()
  blocks.put_le64(checksum(payload))
  blocks.put_le64(u64(payload.size))
  blocks.extend(payload)
  blocks.grow_to(blocks_for(payload.size) * block_bytes, 0)
  blocks
}

// Returns none unless the value is whole, and fits in its place.
pub fn read(place: Place) -> List<u8>? {
  claim every image: Image { not (reads_from(image) and fails Unreadable) }
  claim every image: Image {
    if succeeds and reads_from(image) { result == value_in(image, place) }
  }

  var blocks = read_block(place.address(0))
  size = try Size.of(blocks.load_le64(checksum_bytes))
  if blocks_for(size) > place.size { return none }
  for n in 1..blocks_for(size) {
    invariant every image: Image {
      if reads_from(image) { blocks == image.gather(place, n) }
    }

    blocks.append(read_block(place.address(n)))
  }

  payload = blocks[header_bytes..header_bytes + size]
  if checksum(payload) == blocks.load_le64(0) { copy payload } else { none }
}
