// The two ways to write an entry. In the plain one, a new page takes 13 to 16 bytes, depending on
// its number, so puts to high pages could need more of the log than as many adds. The other leaves
// the new pages out, and lists them after the entry, at a smaller size that's the same for any
// number.
part of entries

// A page's number and its checksum. No store has over 2^24 pages.
const item_bytes = 3 + 8

// There's only a list if the draft allows it, and it saves a block.
fn encode(entry: Entry, may_list: Bool) -> List<u8> {
  claim entry.is_written_as(result)

  plain = bytes.encode(entry)
  prove entry.is_split_at(plain, plain.size, entry)
  if not may_list or sealed.blocks_for(plain.size) == 1 { return plain }
  listed = encode_with_list(entry)
  if sealed.blocks_for(listed.size) < sealed.blocks_for(plain.size) { listed } else { plain }
}

fn encode_with_list(entry: Entry) -> List<u8> {
  claim entry.is_written_as(result)

  var rest = Entry { ..entry, changes: Map() }, list = List<u8>()
  for page, change in entry.changes {
    invariant list.size % item_bytes == 0 and every other: Page {
      change_in(rest, list, other) == if _rest.has(other) { none } else { entry.changes.get(other) }
    }

    if change is :added(checksum) {
      add_item(edit list, page, checksum)
    } else {
      rest.changes[page] = change
    }
  }

  var payload = bytes.encode(rest)
  spec end = payload.size
  payload.append(list)
  prove entry.is_split_at(payload, end, rest)
  payload
}

fn add_item(edit list: List<u8>, page: Page, checksum: u64) {
  claim list.size == old list.size + item_bytes and every other: Page {
    checksum_in(list, other)
      == if other == page { some(checksum) } else { checksum_in(old list, other) }
  }

  list.extend([u8(page % 256), u8(page / 256 % 256), u8(page / 65_536)])
  list.put_le64(checksum)
}

fn decode(payload: [u8]) -> Entry? {
  claim every saved: Entry {
    if saved.is_written_as(payload) { result == saved }
  }

  var end = 0
  var entry = try bytes.try_decode_at<Entry>(payload, edit end)
  list = payload[end..]
  if list.size % item_bytes != 0 { return none }
  spec rest = entry
  for n in 0..list.size / item_bytes {
    invariant every other: Page {
      entry.changes.get(other) == change_in(rest, list[..n * item_bytes], other)
    }

    at = n * item_bytes
    page = Int(list[at]) + 256 * Int(list[at + 1]) + 65_536 * Int(list[at + 2])
    entry.changes[page] = :added(list.load_le64(at + 3))
  }

  entry
}

// The payload is the entry, in either way. The plain way has an empty list.
pub spec fn Entry.is_written_as(self, payload: [u8]) -> Bool {
  opaque
  any end: Size, rest: Entry { @is_split_at(payload, end, rest) }
}

spec fn Entry.is_split_at(self, payload: [u8], end: Size, rest: Entry) -> Bool {
  end <= payload.size
    and bytes.spells(payload[..end], rest)
    and (payload.size - end) % item_bytes == 0
    and rest == Entry { ..self, changes: rest.changes }
    and every page: Page { @changes.get(page) == change_in(rest, payload[end..], page) }
}

spec fn change_in(rest: Entry, list: [u8], page: Page) -> Change? {
  if checksum_in(list, page) is some(checksum) {
    Change.added(checksum)
  } else {
    rest.changes.get(page)
  }
}

spec fn checksum_in(list: [u8], page: Page) -> u64? {
  decreases list.size

  at = list.size - item_bytes
  if at < 0 { return none }
  if page == list[at] + 256 * list[at + 1] + 65_536 * list[at + 2] {
    list.load_le64(at + 3)
  } else {
    checksum_in(list[..at], page)
  }
}
