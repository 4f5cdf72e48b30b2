// Finds records in the stream, whether they're in the ring or still in the backlog.
import ./backlog { Backlog }
import ./layout { Layout, max_page_bytes, segment_bytes }
import ./records { Mark, RecordNumber, RecordText, Segment, Span, length_bytes, read_segment }

// It keeps the last segment that it read from the ring. A full segment never changes.
pub type Reader { cached: Segment? = none }

pub fn Reader.new() -> Reader { Reader {} }

fn Reader.load(edit self, layout: Layout, index: Size) {
  if @cached?.index != index { @cached = read_segment(layout, index) }
}

// Returns this part of the stream, or none if any of it is damaged.
fn Reader.bytes(edit self, layout: Layout, backlog: Backlog, start: Size, end: Size) -> List<u8>? {
  var bytes = List<u8>(), at = start
  while at < min(end, backlog.start()) {
    @load(layout, at / segment_bytes)
    segment = try @cached
    offset = at % segment_bytes
    count = min(end - at, segment_bytes - offset)
    bytes.extend(segment.bytes[offset..offset + count])
    at += count
  }

  if at < end {
    bytes.extend(backlog.bytes[at - backlog.start()..end - backlog.start()])
  }

  bytes
}

// Where the record after this one starts, or none if this one's length is damaged.
fn Reader.following(edit self, layout: Layout, backlog: Backlog, mark: Mark) -> Mark? {
  field = try @bytes(layout, backlog, mark.position, mark.position + length_bytes)
  length = field.load_le64(0)
  if length <= max_page_bytes { mark.after(Int(length)) } else { none }
}

// The mark of the first of these segments that isn't damaged.
fn Reader.first_mark(edit self, layout: Layout, backlog: Backlog, from: Size, to: Size) -> Mark? {
  for index in from..to {
    if index >= backlog.from { return backlog.mark(index) }
    @load(layout, index)
    if @cached is some(segment) { return segment.mark }
  }

  none
}

// Steps over one record. If its length is damaged, that takes the others in the damage with it.
fn Reader.skip(edit self, layout: Layout, backlog: Backlog, mark: Mark) -> Mark {
  require mark.number < backlog.span.next.number

  if @following(layout, backlog, mark) is some(next) { return next }
  end = backlog.span.next
  @first_mark(layout, backlog, mark.segment() + 1, end.segment() + 1) else end
}

// Drops the fewest of the span's oldest records that make it fit the room. Those after the
// backlog's have to fit by themselves.
pub fn Reader.roll(edit self, layout: Layout, backlog: Backlog, span: Span) -> Span {
  var rolled = span
  while rolled.cost() > layout.record_bytes { rolled.first = @skip(layout, backlog, rolled.first) }
  rolled
}

// Returns the last mark that a segment has for this record or an earlier one, by a binary search.
fn Reader.seek(edit self, layout: Layout, backlog: Backlog, number: RecordNumber) -> Mark {
  var best = backlog.span.first, high = backlog.span.next.segment() + 1
  while best.segment() + 1 < high {
    middle = (best.segment() + 1 + high) / 2
    if @first_mark(layout, backlog, middle, high) is some(mark) and mark.number <= number {
      best = mark
    } else {
      high = middle
    }
  }

  best
}

// Reads one record after another.
pub type Cursor {
  pub readonly number: RecordNumber,  // the one that's next
  mark: Mark,                         // It may be behind that, or if that's damaged, ahead of it.
  reader: Reader,
}

pub fn Cursor.new(layout: Layout, backlog: Backlog, number: RecordNumber) -> Cursor {
  require number >= backlog.span.first.number

  var reader = Reader()
  mark = reader.seek(layout, backlog, number)
  Cursor { number, mark, reader }
}

// Returns the next record's text, or none if it's damaged. The drafted ones follow the backlog's.
pub fn Cursor.next(
  edit self,
  layout: Layout,
  backlog: Backlog,
  drafted: [RecordText],
) -> List<u8>? {
  require @number < backlog.span.next.number + drafted.size

  wanted = @number
  @number += 1
  if drafted.get(wanted - backlog.span.next.number) is some(text) { return copy text }
  while @mark.number < wanted { @mark = @reader.skip(layout, backlog, @mark) }
  if @mark.number > wanted { return none }
  start = @mark.position + length_bytes
  @mark = try @reader.following(layout, backlog, @mark)
  @reader.bytes(layout, backlog, start, @mark.position)
}
