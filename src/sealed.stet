// Everything on the drive is sealed with a checksum, so that a write that was lost or torn can be
// told from a whole one. A sealed value is its checksum, its size, its bytes, and then zeros up to
// the end of a block. No two values share a block, so writing one can't tear another.
import xxh
import ./drive { Drive, Place, block_bytes }

const checksum_bytes = 8
pub const header_bytes = checksum_bytes + 8

pub fn blocks_for(payload_bytes: Size) -> Size {
  (header_bytes + payload_bytes).ceil_div(block_bytes)
}

pub fn checksum(payload: [u8]) -> u64 { xxh.xxh64(payload) }

pub fn seal(payload: [u8]) -> List<u8> {
  var blocks = List<u8>()
  blocks.put_le64(checksum(payload))
  blocks.put_le64(u64(payload.size))
  blocks.extend(payload)
  blocks.grow_to(blocks_for(payload.size) * block_bytes, 0)
  blocks
}

// Returns none unless the value is whole, and fits in its place.
pub fn read(place: Place) -> List<u8>? {
  var blocks = Drive.read(place.address(0))
  size = try Size.of(blocks.load_le64(checksum_bytes))
  if blocks_for(size) > place.size { return none }
  for n in 1..blocks_for(size) { blocks.append(Drive.read(place.address(n))) }
  payload = blocks[header_bytes..header_bytes + size]
  if checksum(payload) == blocks.load_le64(0) { copy payload } else { none }
}
