// A transaction, and the entry that stands for it in the log.
part entry_bytes

import bytes { Bytes }
import ./checkpoints { Number, RunId }
import ./drive { Drive, Unreadable, block_bytes, read_block }
import ./image { Image, reads_from }
import ./layout { Layout, Page, max_page_bytes }
import ./records { Batch }
import ./sealed

pub type Contents = List<u8> where it.size <= max_page_bytes

// What a transaction does to a page.
pub type Edit = add(Contents) | replace(Contents) | free

// A transaction that's still being put together.
pub data Draft {
  edits: Map<Page, Edit> = Map(),
  batch: Batch? = none,  // the records that it appends, if any

  // Whether its entry may list the new pages, which is the smaller form (see entry_bytes.stet). Any
  // put allows that, even one that's then undone by a free. Puts need it, since they may name high
  // pages and still have to fit wherever as many adds would. The list would suit other transactions
  // too, but then commits that have always been refused as too large for the log would succeed.
  // Callers can see that, and adding put wasn't meant to change any other request.
  may_list: Bool = false,
}

// This keeps the map's memory for the next transaction.
pub fn Draft.clear(edit self) {
  claim self == Draft {}

  @edits.clear()
  @batch = none
  @may_list = false
}

// How the log records an edit. A new page's contents go straight to the page, and the checksum
// tells recovery whether they got there.
pub type Change = added(checksum: u64) | replaced(Contents) | freed

// This block is what the change puts in its page's place.
pub spec fn is_result_of(block: [u8], change: Change) -> Bool {
  sealed.is_sealed(block) and change.gives(sealed.payload_of(block))
}

pub spec fn Change.is_in_place(self, image: Image, layout: Layout, page: Page) -> Bool {
  page < layout.pages
    and sealed.value_in(image, layout.page_place(page)) is some(contents)
    and @gives(contents)
}

pub spec fn Change.gives(self, contents: [u8]) -> Bool {
  match self {
    :added(sum) => contents.size <= max_page_bytes and sealed.checksum(contents) == sum
    :replaced(logged) => contents == logged
    :freed => false
  }
}

pub data Entry {
  run: RunId,
  number: Number,
  changes: Map<Page, Change>,

  // The last transaction that was known to be durable when this one was committed. Older stores'
  // entries don't say.
  durable: Number = 0,
  batch: Batch? = none,  // the records that it appends, if any
}

pub Entry is Bytes { is_saved = true }

pub spec fn Entry.is_sealed_as(self, blocks: [u8]) -> Bool {
  sealed.is_sealed(blocks) and @is_written_as(sealed.payload_of(blocks))
}

// The image has this entry whole, between these two positions of the log.
pub spec fn Entry.is_in(self, image: Image, layout: Layout, start: Size, end: Size) -> Bool {
  sealed.value_in(image, layout.log_place(start)) is some(payload)
    and @is_written_as(payload)
    and end == start + (sealed.header_bytes + payload.size).ceil_div(block_bytes)
}

// What starts at this position passes its checksum and reads as this entry, whoever put it there.
pub spec fn Entry.is_read_at(self, image: Image, layout: Layout, position: Size) -> Bool {
  sealed.value_in(image, layout.log_place(position)) is some(payload) and decode(payload) == self
}

// The entry is whole at this position, with its run's name in its first block, as the format has
// it.
pub spec fn Entry.stands_out(self, image: Image, layout: Layout, position: Size) -> Bool {
  (any end: Size { @is_in(image, layout, position, end) }) and every name: List<u8> {
    if bytes.spells(name, @run) { image.block(layout.log_address(position)).contains(name) }
  }
}

// A transaction that's ready to be sent to the drive.
pub type Prepared {
  pub readonly entry: Entry,
  pub readonly sealed_entry: List<u8>,
  pub readonly new_pages: Map<Page, Contents>,
}
  claim @sealed_entry.size > 0
    and @sealed_entry.size % block_bytes == 0
    and @entry.is_sealed_as(@sealed_entry)
  // The new pages are just those that the entry adds, and it has their checksums.
  claim every page: Page {
    if @new_pages.get(page) is some(contents) {
      @entry.changes.get(page) is some(:added(sum)) and sum == sealed.checksum(contents)
    } else {
      @entry.changes.get(page) is not some(:added(_))
    }
  }

pub spec fn is_recorded(page_edit: Edit?, change: Change?) -> Bool {
  match page_edit {
    none => change is none
    some(:add(contents)) => change is some(:added(sum)) and sum == sealed.checksum(contents)
    some(:replace(contents)) => change is some(:replaced(logged)) and logged == contents
    some(:free) => change is some(:freed)
  }
}

pub fn prepare(run: RunId, number: Number, durable: Number, draft: Draft) -> Prepared {
  claim every page, _ in result.new_pages { draft.edits.get(page) is some(:add(_)) }
  claim result.entry.run == run
    and result.entry.number == number
    and result.entry.durable == durable
    and result.entry.batch == draft.batch
  claim every page: Page {
    is_recorded(draft.edits.get(page), result.entry.changes.get(page))
  }

  var entry = Entry { run, number, changes: Map(), durable, batch: draft.batch }
  var new_pages = Map<Page, Contents>()
  for page, page_edit in draft.edits {
    entry.changes[page] = match page_edit {
      :add(contents) => :added(sealed.checksum(contents))
      :replace(contents) => :replaced(contents)
      :free => :freed
    }

    if page_edit is :add(contents) { new_pages[page] = contents }
  }

  sealed_entry = sealed.seal(encode(entry, draft.may_list))
  Prepared { entry, sealed_entry, new_pages }
}

pub fn Prepared.log_blocks(self) -> Size { @sealed_entry.size / block_bytes }

// Returns the entry that starts at this position and the position after it, if it's whole.
pub fn read(layout: Layout, position: Size) -> (Entry, Size)? {
  claim every image: Image { not (reads_from(image) and fails Unreadable) }
  claim every image: Image, saved: Entry, end: Size {
    if succeeds and reads_from(image) and saved.is_in(image, layout, position, end) {
      result == (saved, end)
    }
  }

  claim every image: Image {
    if succeeds and reads_from(image) and result is some(found) {
      found.0.is_read_at(image, layout, position)
    }
  }

  claim if succeeds and result is some(found) { found.1 >= position }

  payload = try sealed.read(layout.log_place(position))
  (try decode(payload), position + sealed.blocks_for(payload.size))
}

// Looks for one of this run's entries at a position that may be in the middle of another. A page's
// contents there can read as a size as large as the log, so it first looks for the run's name.
pub fn search_at(layout: Layout, position: Size, run: RunId) -> Entry? {
  claim every image: Image { not (reads_from(image) and fails Unreadable) }
  claim every image: Image {
    if succeeds and reads_from(image) and result is some(found) {
      found.run == run and found.is_read_at(image, layout, position)
    }
  }

  claim every image: Image, saved: Entry {
    if succeeds
        and reads_from(image)
        and saved.run == run
        and saved.stands_out(image, layout, position) {
      result == saved
    }
  }

  if not read_block(layout.log_address(position)).contains(bytes.encode(run)) { return none }
  (entry, _) = try read(layout, position)
  if entry.run == run { entry } else { none }
}

// Whether this transaction's entry may start at this position, going by the first block alone. The
// format has an entry's number just after its run's name.
pub fn may_start_at(layout: Layout, position: Size, run: RunId, number: Number) -> Bool {
  block = read_block(layout.log_address(position)) catch Unreadable { .. } { return true }
  block.contains(bytes.encode(run) + bytes.encode(number))
}

// Returns what a page holds in its place on the drive, if that's whole.
pub fn read_page(layout: Layout, page: Page) -> List<u8>? {
  require page < layout.pages
  claim every image: Image { not (reads_from(image) and fails Unreadable) }
  claim every image: Image {
    if succeeds and reads_from(image) { result == sealed.value_in(image, layout.page_place(page)) }
  }

  sealed.read(layout.page_place(page))
}
