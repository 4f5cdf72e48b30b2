// The numbered records. They lie end to end in one endless stream, each as its length and then its
// text, so the distance between two of them is just what those in between cost. The stream is cut
// into segments, which take a block each.
import bytes { Bytes }
import ./drive { Unreadable }
import ./image { Image, reads_from }
import ./layout { Layout, max_page_bytes, segment_bytes }
import ./sealed
import ./tape { Tape }

pub const length_bytes = 8

// Records are numbered from 1.
pub type RecordNumber = Size

pub type RecordText = List<u8> where it.size <= max_page_bytes

pub fn cost(text: RecordText) -> Size { length_bytes + text.size }

// Where a record starts in the stream, or will.
pub data Mark { number: RecordNumber, position: Size }

pub const first_mark = Mark { number: 1, position: 0 }

// Where the next record starts, if this one's text has that length.
pub fn Mark.after(self, length: Size) -> Mark {
  Mark { number: @number + 1, position: @position + length_bytes + length }
}

pub fn Mark.is_at_most(self, other: Mark) -> Bool {
  @number <= other.number and @position <= other.position
}

// The index of the segment that it's in.
pub fn Mark.segment(self) -> Size { @position / segment_bytes }

// The records that are held at some moment: those from `first`, up to but not including `next`.
pub data Span { first: Mark, next: Mark }

pub fn Span.cost(self) -> Int { @next.position - @first.position }

pub fn Span.fits(self, room: Size) -> Bool { @first.is_at_most(@next) and @cost() <= room }

// The records that a transaction appends, and the span that it leaves once the oldest have gone.
pub data Batch { texts: List<RecordText>, span: Span }

// Whether the batch's records reach from here to the end of its span.
pub fn Mark.leads_to(self, batch: Batch) -> Bool {
  batch.span.next.number == @number + batch.texts.size
    and batch.span.next.position == @position + batch.texts.sum(text => cost(text))
}

// Whether a transaction could append this batch, when these records are held.
pub fn Span.allows(self, batch: Batch, room: Size) -> Bool {
  @next.leads_to(batch) and @may_roll_to(batch.span, room)
}

// Whether the later span fits the room, and has only dropped records that this one holds.
pub fn Span.may_roll_to(self, later: Span, room: Size) -> Bool {
  @first.is_at_most(later.first) and later.first.is_at_most(@next) and later.fits(room)
}

// The mark is that of the first record that starts in this segment or after it. So a reader can
// start at any segment, whatever has become of the others.
pub data Segment { index: Size, mark: Mark, bytes: List<u8> }
  where index * segment_bytes <= mark.position

pub Segment is Bytes { is_saved = true }

pub fn Segment.seal(self) -> List<u8> {
  claim sealed.is_sealed(result) and bytes.spells(sealed.payload_of(result), self)

  sealed.seal(bytes.encode(self))
}

// Returns a full segment from the ring, unless it's damaged or unreadable, or another has taken its
// place.
pub fn read_segment(layout: Layout, index: Size) -> Segment? {
  claim if succeeds and result is some(found) {
    found.index == index and found.bytes.size == segment_bytes
  }

  claim every tape: Tape, image: Image {
    if succeeds and reads_from(image) and tape.is_in_ring(image, layout, index) {
      result is some(found) and tape.has_segment(found)
    }
  }

  payload = sealed.read(layout.segment_place(index)) catch Unreadable { .. } { none }
  segment = try bytes.try_decode<Segment>(try payload)
  if segment.index == index and segment.bytes.size == segment_bytes { segment } else { none }
}

// What a checkpoint says of the records. It has the segment that isn't full yet, since adding to
// that in the ring could tear the records that it already had.
pub data Summary { span: Span, unfinished: Segment }
  where unfinished.bytes.size < segment_bytes
    and unfinished.index * segment_bytes + unfinished.bytes.size == span.next.position

pub const no_records = Summary {
  span: Span { first: first_mark, next: first_mark },
  unfinished: Segment { index: 0, mark: first_mark, bytes: [] },
}
