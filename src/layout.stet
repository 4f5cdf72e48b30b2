// Where things are on the drive. In order: the label, two copies of the checkpoint, the log, the
// pages, which take a block each, and the ring of the records' segments.
import bytes { Bytes }
import ./drive { Address, Place, Unreadable, block_bytes }
import ./image { Image, reads_from }
import ./sealed

pub const max_page_bytes = block_bytes - sealed.header_bytes

// How much of the records one block holds. The rest of it says which part that is.
pub const segment_bytes = max_page_bytes - 48

// All of a checkpoint fits in this, but for its map of the pages and a block for any records.
const checkpoint_field_bytes = 128

pub type Page = Size

// This allows 64 GiB of pages. The engine keeps a record of each page in memory.
pub type BlockCount = Int where 1 <= it <= 1 << 24

// What the records may cost in all.
pub type Room = Int where 0 <= it <= 1 << 30

pub type CheckpointCopy = first | second

pub fn CheckpointCopy.other(self) -> CheckpointCopy {
  if self is :first { :second } else { :first }
}

pub data Layout { pages: BlockCount, log_blocks: BlockCount, record_bytes: Room = 0 }
pub Layout is Bytes { is_saved = true }

// The layout is saved in the first block, which is never written again.
pub const label_place = Place { start: 0, size: 1 }

pub fn Layout.label(self) -> List<u8> {
  claim sealed.is_sealed(result) and bytes.spells(sealed.payload_of(result), self)

  sealed.seal(bytes.encode(self))
}

pub spec fn Layout.is_label_of(self, image: Image) -> Bool {
  sealed.value_in(image, label_place) is some(payload) and bytes.spells(payload, self)
}

pub fn read_label() -> Layout? {
  claim every image: Image { not (reads_from(image) and fails Unreadable) }
  claim every image: Image, layout: Layout {
    if succeeds and reads_from(image) and layout.is_label_of(image) { result == layout }
  }

  bytes.try_decode<Layout>(try sealed.read(label_place))
}

pub fn Layout.checkpoint_blocks(self) -> Size {
  for_records = if @record_bytes > 0 { 1 } else { 0 }
  sealed.blocks_for(checkpoint_field_bytes + @pages.ceil_div(8)) + for_records
}

// The ring only takes full segments, and records that fill the room can't touch more than this
// many.
pub fn Layout.ring_blocks(self) -> Size { @record_bytes.ceil_div(segment_bytes) }

pub fn Layout.log_start(self) -> Address { 1 + 2 * @checkpoint_blocks() }
pub fn Layout.pages_start(self) -> Address { @log_start() + @log_blocks }
pub fn Layout.ring_start(self) -> Address { @pages_start() + @pages }
pub fn Layout.total_blocks(self) -> Address { @ring_start() + @ring_blocks() }

pub fn Layout.checkpoint_place(self, which: CheckpointCopy) -> Place {
  claim 0 < result.start and result.start + result.size <= @log_start()

  start = if which is :first { 1 } else { 1 + @checkpoint_blocks() }
  Place { start, size: @checkpoint_blocks() }
}

// The log is a ring, and a position in it counts every block that it has ever been given.
pub fn Layout.log_place(self, position: Size) -> Place {
  Place { start: @log_start(), size: @log_blocks, offset: position }
}

pub fn Layout.log_address(self, position: Size) -> Address {
  claim @log_start() <= result < @pages_start()

  @log_place(position).address(0)
}

// Positions that are less than a lap apart have different blocks.
pub proof fn keeps_positions_apart(layout: Layout) {
  claim every earlier: Size, later: Size {
    if earlier < later < earlier + layout.log_blocks {
      layout.log_address(earlier) != layout.log_address(later)
    }
  }
}

pub fn Layout.page_address(self, page: Page) -> Address {
  require page < @pages
  claim result == @pages_start() + page

  @pages_start() + page
}

pub spec fn Layout.page_at(self, at: Address) -> Page? {
  if @pages_start() <= at < @pages_start() + @pages { at - @pages_start() } else { none }
}

pub fn Layout.page_place(self, page: Page) -> Place {
  require page < @pages

  Place { start: @page_address(page), size: 1 }
}

// A segment's index counts all that have ever been filled, so it goes around the ring.
pub fn Layout.segment_address(self, index: Size) -> Address {
  require @record_bytes > 0
  claim result >= @ring_start()

  @ring_start() + index % @ring_blocks()
}

// Segments that are less than a lap apart have different blocks.
pub proof fn keeps_segments_apart(layout: Layout) {
  claim every earlier: Size, later: Size {
    if earlier < later < earlier + layout.ring_blocks() {
      layout.segment_address(earlier) != layout.segment_address(later)
    }
  }
}

pub fn Layout.segment_place(self, index: Size) -> Place {
  require @record_bytes > 0

  Place { start: @segment_address(index), size: 1 }
}

test "every block has exactly one use" {
  record_bytes = each(0, 1, 10_000)
  layout = Layout { pages: each(1, 5, 40_000), log_blocks: each(1, 3), record_bytes }
  var used: List<Int> = [0]
  for which in CheckpointCopy.all {
    for n in 0..layout.checkpoint_blocks() { used.push(layout.checkpoint_place(which).address(n)) }
  }

  for position in 7..7 + layout.log_blocks { used.push(layout.log_address(position)) }
  for page in 0..layout.pages { used.push(layout.page_address(page)) }
  for index in 7..7 + layout.ring_blocks() { used.push(layout.segment_address(index)) }
  expect used.sorted() == List.filled_by(layout.total_blocks(), n => n)
}

test "room for records takes at most a tenth more than that, and 64 KiB" (record_bytes: Room) {
  plain = Layout { pages: 16_384, log_blocks: 2048 }
  more_blocks = Layout { ..plain, record_bytes }.total_blocks() - plain.total_blocks()
  expect more_blocks * block_bytes <= record_bytes * 11 / 10 + 65_536
}
