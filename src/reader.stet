// Finds records in the stream, whether they're in the ring or still in the backlog.
import ./backlog { Backlog }
import ./image { Image, reads_from }
import ./layout { Layout, max_page_bytes, segment_bytes }
import ./records { Mark, RecordNumber, RecordText, Segment, Span, length_bytes, read_segment }
import ./tape { Tape, has_length, has_text }

// It keeps the last segment that it read from the ring. A full segment never changes.
pub type Reader { cached: Segment? = none }
  claim if @cached is some(segment) { segment.bytes.size == segment_bytes }

pub spec fn Reader.follows(self, tape: Tape) -> Bool {
  if @cached is some(segment) { tape.has_segment(segment) } else { true }
}

// The drive's reads, the backlog and the reader all agree with the tape, and nothing is damaged.
pub spec fn Reader.sees(self, tape: Tape, image: Image, layout: Layout, backlog: Backlog) -> Bool {
  @follows(tape) and reads_from(image) and backlog.completes(tape, image, layout)
}

pub fn Reader.new() -> Reader { Reader {} }

fn Reader.load(edit self, layout: Layout, index: Size) {
  claim every tape: Tape, image: Image {
    if succeeds
        and (old self).follows(tape)
        and reads_from(image)
        and tape.is_in_ring(image, layout, index) {
      @cached is some(segment) and segment.index == index and tape.has_segment(segment)
    }
  }

  if @cached?.index != index { @cached = read_segment(layout, index) }
}

// Returns this part of the stream, or none if any of it is damaged.
fn Reader.bytes(edit self, layout: Layout, backlog: Backlog, start: Size, end: Size) -> List<u8>? {
  require start <= end
  claim every tape: Tape, image: Image {
    if succeeds
        and (old self).sees(tape, image, layout, backlog)
        and start >= backlog.span.first.position {
      @follows(tape)
        and result is some(part)
        and part.size == end - start
        and tape.has_bytes(start, part)
    }
  }

  var bytes = List<u8>(), at = start
  while at < min(end, backlog.start()) {
    // The bytes gathered so far run from `start` up to `at`.
    invariant at == start + bytes.size and at <= end

    @load(layout, at / segment_bytes)
    segment = try @cached
    offset = at % segment_bytes
    count = min(end - at, segment_bytes - offset)
    bytes.extend(segment.bytes[offset..offset + count])
    at += count
  }

  if at < end {
    bytes.extend(backlog.bytes[at - backlog.start()..end - backlog.start()])
  }

  bytes
}

spec fn is_held(mark: Mark, tape: Tape, backlog: Backlog) -> Bool {
  tape.has_mark(mark) and mark.position >= backlog.span.first.position
}

// Where the record after this one starts, or none if this one's length is damaged.
fn Reader.following(edit self, layout: Layout, backlog: Backlog, mark: Mark) -> Mark? {
  claim every tape: Tape, image: Image {
    if succeeds and (old self).sees(tape, image, layout, backlog) and is_held(mark, tape, backlog) {
      @follows(tape)
        and result is some(next)
        and tape.has_mark(next)
        and next.number == mark.number + 1
    }
  }

  field = try @bytes(layout, backlog, mark.position, mark.position + length_bytes)
  prove every tape: Tape {
    if tape.has_mark(mark) and field.size == length_bytes and tape.has_bytes(mark.position, field) {
      field.load_le64(0) == tape.text(mark.number).size
    }
  } by {
    has_length(tape, mark.number, field)
  }

  length = field.load_le64(0)
  if length <= max_page_bytes { mark.after(Int(length)) } else { none }
}

// The mark of the first of these segments that isn't damaged.
fn Reader.first_mark(edit self, layout: Layout, backlog: Backlog, from: Size, to: Size) -> Mark? {
  claim every tape: Tape, image: Image {
    if succeeds
        and (old self).sees(tape, image, layout, backlog)
        and from > backlog.span.first.segment() {
      @follows(tape) and if result is some(mark) { is_held(mark, tape, backlog) }
    }
  }

  for index in from..to {
    if index >= backlog.from { return backlog.mark(index) }
    @load(layout, index)
    if @cached is some(segment) { return segment.mark }
  }

  none
}

// Steps over one record. If its length is damaged, that takes the others in the damage with it.
fn Reader.skip(edit self, layout: Layout, backlog: Backlog, mark: Mark) -> Mark {
  require mark.number < backlog.span.next.number
  claim every tape: Tape, image: Image {
    if succeeds and (old self).sees(tape, image, layout, backlog) and is_held(mark, tape, backlog) {
      @follows(tape) and is_held(result, tape, backlog) and result.number == mark.number + 1
    }
  }

  if @following(layout, backlog, mark) is some(next) { return next }
  end = backlog.span.next
  @first_mark(layout, backlog, mark.segment() + 1, end.segment() + 1) else end
}

// Drops the fewest of the span's oldest records that make it fit the room. Those after the
// backlog's have to fit by themselves.
pub fn Reader.roll(edit self, layout: Layout, backlog: Backlog, span: Span) -> Span {
  claim if succeeds {
    result.next == span.next and result.cost() <= layout.record_bytes
  }

  claim every tape: Tape, image: Image {
    if succeeds
        and (old self).sees(tape, image, layout, backlog)
        and is_held(span.first, tape, backlog) {
      @follows(tape) and tape.drops_only_for_room(span, result.first, layout.record_bytes)
    }
  }

  var rolled = span
  while rolled.cost() > layout.record_bytes { rolled.first = @skip(layout, backlog, rolled.first) }

  rolled
}

// Returns the last mark that a segment has for this record or an earlier one, by a binary search.
fn Reader.seek(edit self, layout: Layout, backlog: Backlog, number: RecordNumber) -> Mark {
  require number >= backlog.span.first.number
  claim if succeeds { result.number <= number }
  claim every tape: Tape, image: Image {
    if succeeds and (old self).sees(tape, image, layout, backlog) {
      @follows(tape) and is_held(result, tape, backlog)
    }
  }

  var best = backlog.span.first, high = backlog.span.next.segment() + 1
  while best.segment() + 1 < high {
    middle = (best.segment() + 1 + high) / 2
    if @first_mark(layout, backlog, middle, high) is some(mark) and mark.number <= number {
      best = mark
    } else {
      high = middle
    }
  }

  best
}

// Reads one record after another.
pub type Cursor {
  pub readonly number: RecordNumber,  // the one that's next
  mark: Mark,                         // It may be behind that, or if that's damaged, ahead of it.
  reader: Reader,
}

pub spec fn Cursor.follows(self, tape: Tape, backlog: Backlog) -> Bool {
  @reader.follows(tape) and is_held(@mark, tape, backlog) and @mark.number <= @number
}

pub fn Cursor.new(layout: Layout, backlog: Backlog, number: RecordNumber) -> Cursor {
  require number >= backlog.span.first.number
  claim if succeeds { result.number == number }
  claim every tape: Tape, image: Image {
    if succeeds and reads_from(image) and backlog.completes(tape, image, layout) {
      result.follows(tape, backlog)
    }
  }

  var reader = Reader()
  mark = reader.seek(layout, backlog, number)
  Cursor { number, mark, reader }
}

// Returns the next record's text, or none if it's damaged. The drafted ones follow the backlog's.
pub fn Cursor.next(
  edit self,
  layout: Layout,
  backlog: Backlog,
  drafted: [RecordText],
) -> List<u8>? {
  require @number < backlog.span.next.number + drafted.size
  claim @number == old @number + 1
  claim every tape: Tape, image: Image {
    if succeeds
        and reads_from(image)
        and backlog.completes(tape, image, layout)
        and tape.has_texts(backlog.span.next.number, drafted)
        and (old self).follows(tape, backlog) {
      result is some(text) and text == tape.text(old @number) and @follows(tape, backlog)
    }
  }

  wanted = @number
  @number += 1
  if drafted.get(wanted - backlog.span.next.number) is some(text) { return copy text }
  while @mark.number < wanted {
    invariant every tape: Tape, image: Image {
      if reads_from(image)
          and backlog.completes(tape, image, layout)
          and (old self).follows(tape, backlog) {
        @follows(tape, backlog) and @mark.number <= wanted
      }
    }

    @mark = @reader.skip(layout, backlog, @mark)
  }

  if @mark.number > wanted { return none }
  start = @mark.position + length_bytes
  @mark = try @reader.following(layout, backlog, @mark)
  text = try @reader.bytes(layout, backlog, start, @mark.position)
  prove every tape: Tape {
    if wanted >= 1
        and start == tape.position(wanted) + length_bytes
        and text.size == tape.text(wanted).size
        and tape.has_bytes(start, text) {
      text == tape.text(wanted)
    }
  } by {
    has_text(tape, wanted, text)
  }

  text
}
