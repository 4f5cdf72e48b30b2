// For claims: the texts of all the records that a store is ever given, and the stream that they
// make. A claim about every tape that agrees with a store covers the records of earlier runs too.
import bytes
import ./image { Image }
import ./layout { Layout, max_page_bytes, segment_bytes }
import ./records { Batch, Mark, RecordText, Segment, Span, Summary, length_bytes }
import ./sealed

pub spec data Tape { texts: List<RecordText> }

pub spec fn Tape.text(self, number: Int) -> [u8] {
  opaque

  claim result.size <= max_page_bytes

  if 1 <= number <= @texts.size { @texts[number - 1] } else { [] }
}

// What all the records before this one cost.
pub spec fn Tape.position(self, number: Int) -> Int {
  claim result >= 0
  decreases max(number, 0)

  if number <= 1 { 0 } else { @position(number - 1) + 8 + @text(number - 1).size }
}

spec fn Tape.byte(self, position: Int) -> Int {
  opaque
  @byte_from(1, position)
}

// The byte that's this far from a record's start.
spec fn Tape.byte_from(self, number: Int, offset: Int) -> Int {
  decreases max(offset, 0)

  text = @text(number)
  if offset < 8 + text.size {
    stored_byte(text, offset)
  } else {
    @byte_from(number + 1, offset - 8 - text.size)
  }
}

spec fn stored_byte(text: [u8], offset: Int) -> Int {
  if offset == 0 {
    text.size % 256
  } else if offset == 1 {
    text.size / 256
  } else if 8 <= offset < 8 + text.size {
    text[offset - 8]
  } else {
    0
  }
}

proof fn finds_byte(tape: Tape, number: Int, offset: Int) {
  require number >= 1 and offset >= 0
  claim tape.byte(tape.position(number) + offset) == tape.byte_from(number, offset)
  decreases number

  if number > 1 {
    finds_byte(tape, number - 1, offset + 8 + tape.text(number - 1).size)
  }
}

pub spec fn Tape.has_bytes(self, start: Int, part: [u8]) -> Bool {
  every i in 0..part.size { part[i] == @byte(start + i) }
}

// The stream has each record's length, and then its text.
pub proof fn has_length(tape: Tape, number: Int, field: [u8]) {
  require number >= 1 and field.size == length_bytes
  claim tape.has_bytes(tape.position(number), field)
    == (field.load_le64(0) == tape.text(number).size)

  prove every i in 0..8 {
    tape.byte(tape.position(number) + i) == stored_byte(tape.text(number), i)
  } by {
    finds_byte(tape, number, i)
  }
}

pub proof fn has_text(tape: Tape, number: Int, text: [u8]) {
  require number >= 1 and text.size == tape.text(number).size
  claim tape.has_bytes(tape.position(number) + length_bytes, text) == (text == tape.text(number))

  prove every i in 0..text.size {
    tape.byte(tape.position(number) + 8 + i) == tape.text(number)[i]
  } by {
    finds_byte(tape, number, 8 + i)
  }
}

pub spec fn Tape.has_mark(self, mark: Mark) -> Bool {
  mark.number >= 1 and mark.position == @position(mark.number)
}

pub spec fn Tape.has_span(self, span: Span) -> Bool {
  @has_mark(span.first) and @has_mark(span.next)
}

// The span may start at this mark instead: with any of the records before it, it wouldn't fit.
pub spec fn Tape.drops_only_for_room(self, span: Span, first: Mark, room: Int) -> Bool {
  @has_mark(first)
    and first.number >= span.first.number
    and every dropped in span.first.number..first.number {
      span.next.position - @position(dropped) > room
    }
}

// These are the texts of the records from that number on.
pub spec fn Tape.has_texts(self, from: Int, texts: [RecordText]) -> Bool {
  every i in 0..texts.size { texts[i] == @text(from + i) }
}

pub spec fn Tape.has_batch(self, batch: Batch) -> Bool {
  @has_span(batch.span) and @has_texts(batch.span.next.number - batch.texts.size, batch.texts)
}

pub spec fn Tape.has_segment(self, segment: Segment) -> Bool {
  opaque
  @has_mark(segment.mark) and @has_bytes(segment.index * segment_bytes, segment.bytes)
}

pub spec fn Tape.has_summary(self, summary: Summary) -> Bool {
  @has_span(summary.span) and @has_segment(summary.unfinished)
}

// The payload is the whole of this segment of the stream.
pub spec fn Tape.is_spelled_by(self, payload: [u8], index: Int) -> Bool {
  opaque
  any segment: Segment {
    bytes.spells(payload, segment)
      and segment.index == index
      and segment.bytes.size == segment_bytes
      and @has_segment(segment)
  }
}

pub spec fn Tape.is_in_ring(self, image: Image, layout: Layout, index: Size) -> Bool {
  layout.record_bytes > 0
    and sealed.value_in(image, layout.segment_place(index)) is some(payload)
    and @is_spelled_by(payload, index)
}
