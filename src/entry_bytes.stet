// The two ways to write an entry. In the plain one, a new page takes 13 to 16 bytes, depending on
// its number, so puts to high pages could need more of the log than as many adds. The other leaves
// the new pages out, and lists them after the entry, at a smaller size that's the same for any
// number.
part of entries

// A page's number and its checksum. No store has over 2^24 pages.
const item_bytes = 3 + 8

// Older versions can't read a list, so there's only one if it saves a block.
fn encode(entry: Entry, may_list: Bool) -> List<u8> {
  plain = bytes.encode(entry)
  if not may_list or sealed.blocks_for(plain.size) == 1 { return plain }
  listed = encode_with_list(entry)
  if sealed.blocks_for(listed.size) < sealed.blocks_for(plain.size) { listed } else { plain }
}

fn encode_with_list(entry: Entry) -> List<u8> {
  var rest = Entry { ..entry, changes: Map() }, list = List<u8>()
  for page, change in entry.changes {
    if change is :added(checksum) {
      add_item(edit list, page, checksum)
    } else {
      rest.changes[page] = change
    }
  }

  bytes.encode(rest) + list
}

fn add_item(edit list: List<u8>, page: Page, checksum: u64) {
  list.extend([u8(page % 256), u8(page / 256 % 256), u8(page / 65_536)])
  list.put_le64(checksum)
}

fn decode(payload: [u8]) -> Entry? {
  var end = 0
  var entry = try bytes.try_decode_at<Entry>(payload, edit end)
  list = payload[end..]
  if list.size % item_bytes != 0 { return none }
  for n in 0..list.size / item_bytes {
    at = n * item_bytes
    page = Int(list[at]) + 256 * Int(list[at + 1]) + 65_536 * Int(list[at + 2])
    entry.changes[page] = :added(list.load_le64(at + 3))
  }

  entry
}
