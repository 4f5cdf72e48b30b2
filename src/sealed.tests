import ./drive { PlaceSize }
import ./fake_drive { FakeDrive }

fn read_back(blocks: [u8], max_blocks: PlaceSize) -> List<u8>? {
  with Drive = FakeDrive.holding(blocks) { read(Place { start: 0, size: max_blocks }) }
}

fn sample(size: Size) -> List<u8> { List.filled_by(size, n => u8(n % 251 + 1)) }

test "a value reads back, from as few blocks as will hold it" {
  (size, blocks) = each((0, 1), (1, 1), (4080, 1), (4081, 2), (8176, 2), (8177, 3))
  sealed = seal(sample(size))
  expect sealed.size == blocks * block_bytes
  expect read_back(sealed, blocks) == sample(size)
  if blocks > 1 { expect read_back(sealed, blocks - 1) is none }
}

test "a blank block isn't an empty value" {
  expect read_back(List.filled(block_bytes, u8(0)), 1) is none
}

test "a value that lost one of its blocks is refused" {
  var sealed = seal(sample(9000))
  lost = each(0..3)
  sealed[lost * block_bytes..(lost + 1) * block_bytes].fill(0)
  expect read_back(sealed, 3) is none
}

test "a value with a flipped bit is refused" {
  var sealed = seal(sample(20))
  sealed[each(0..header_bytes + 20)] ^= each(u8(1), u8(128))
  expect read_back(sealed, 3) is none
}
