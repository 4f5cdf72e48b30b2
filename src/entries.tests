import ./fake_drive { FakeDrive }
import ./records { Mark, Span, first_mark }

type AnyPage = Int where 0 <= it < 1 << 24

fn entry_adding(pages: [Page]) -> Entry {
  Entry { run: 7, number: 1, changes: Map.of(pages, page => (page, Change.added(u64.max_value()))) }
}

test "an entry reads back, with a list or without" (changes: List<(AnyPage, Change)>) {
  var entry = entry_adding([0, 255, 256, 65_535, 65_536, (1 << 24) - 1])
  span = Span { first: first_mark, next: Mark { number: 2, position: 9 } }
  entry.batch = Batch { texts: [[1]], span }
  for (page, change) in changes { entry.changes[page] = change }
  expect decode(bytes.encode(entry)) == entry and decode(encode_with_list(entry)) == entry
}

test "a list that ends within an item isn't read" {
  listed = encode_with_list(entry_adding([9000]))
  expect decode(listed[..listed.size - each(1..item_bytes)]) is none
}

test "a list of any pages is no larger than a plain entry of as many from 0" (pages: Set<AnyPage>) {
  expect encode_with_list(entry_adding(pages.map(page => Size(page)))).size
    <= bytes.encode(entry_adding(List.filled_by(pages.size, n => n))).size
}

test "an entry stays plain unless a list is allowed, and saves a block" {
  (count, may_list) = (each(1, 300, 400), each(false, true))
  entry = entry_adding(List.filled_by(count, n => n))
  expect (encode(entry, may_list) != bytes.encode(entry)) == (may_list and count == 300)
}

test "an entry's first block says whose it is" (run: RunId, number: Number, may_list: Bool) {
  layout = Layout { pages: 1000, log_blocks: 4 }
  span = Span { first: first_mark, next: Mark { number: 2, position: 4088 } }
  batch = Batch { texts: [List.filled(4080, u8(1))], span }
  entry = Entry { ..entry_adding(List.filled_by(600, n => n)), run, number, batch }
  first_block = sealed.seal(encode(entry, may_list))[..block_bytes].map(byte => byte)
  with Drive = FakeDrive {} {
    Drive.now.safe[layout.log_address(0)] = Frozen.of(first_block)
    expect may_start_at(layout, 0, run, number)
  }
}
