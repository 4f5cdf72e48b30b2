test "a freed page waits for the checkpoint that covers it" {
  var space = Space(2, [0b11])
  space.free(1, 5)
  expect space.has_freed_pages() and space.reserve() is none
  space.release(4)
  expect space.reserve() is none
  space.release(5)
  expect not space.has_freed_pages() and space.reserve() == 1
}

test "a page that was only reserved is vacant again at once" {
  var space = Space(3, [0b010])
  expect space.reserve() == 0 and space.reserve() == 2
  space.cancel_reservation(0)
  expect space.reserve() == 0 and space.reserve() is none
}

test "a checkpoint's map leaves out what later transactions did" {
  var space = Space(9, [0b1, 0])
  space.fill(8, 2)
  space.free(0, 3)
  space.free(8, 4)
  expect space.reserve() == 1
  expect space.in_use_at(1) == [1, 0] and space.in_use_at(2) == [1, 1]
  expect space.in_use_at(3) == [0, 1] and space.in_use_at(4) == [0, 0]
}

test "a map of the pages reads back" (in_use: List<u8>) {
  expect Space(in_use.size * 8, in_use).in_use_at(0) == in_use
}
