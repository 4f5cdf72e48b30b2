// The end of the records' stream, which is kept in memory until a checkpoint has put it in the
// ring.
import ./layout { segment_bytes }
import ./records { Batch, Mark, RecordText, Segment, Span, Summary }

pub type Backlog {
  pub readonly span: Span,  // the records that are held, here or in the ring
  pub readonly from: Size,  // the index of the first segment that's here
  pub readonly bytes: List<u8>,
  marks: List<Mark>,  // one for each segment, of which the last isn't full
}
  claim @from * segment_bytes + @bytes.size == @span.next.position
  claim @marks.size == @bytes.size / segment_bytes + 1

pub fn Backlog.new(summary: Summary) -> Backlog {
  segment = summary.unfinished
  Backlog { span: summary.span, from: segment.index, bytes: segment.bytes, marks: [segment.mark] }
}

// The position in the stream of its first byte.
pub fn Backlog.start(self) -> Size { @from * segment_bytes }

pub fn Backlog.mark(self, index: Size) -> Mark {
  require @from <= index <= @span.next.segment()

  @marks[index - @from]
}

pub fn Backlog.add(edit self, batch: Batch) {
  for text in batch.texts { @push(text) }
  @span.first = batch.span.first
}

fn Backlog.push(edit self, text: RecordText) {
  @bytes.put_le64(u64(text.size))
  @bytes.extend(text)
  @span.next = @span.next.after(text.size)
  @marks.grow_to(@bytes.size / segment_bytes + 1, @span.next)
}

pub fn Backlog.full_segment(self, index: Size) -> Segment {
  require @from <= index < @span.next.segment()

  @segment_up_to(index, (index + 1) * segment_bytes)
}

// The summary for a checkpoint at the transaction that left this span.
pub fn Backlog.summary(self, span: Span) -> Summary {
  require @start() <= span.next.position <= @span.next.position

  Summary { span, unfinished: @segment_up_to(span.next.segment(), span.next.position) }
}

fn Backlog.segment_up_to(self, index: Size, end: Size) -> Segment {
  bytes = copy @bytes[index * segment_bytes - @start()..end - @start()]
  Segment { index, mark: @mark(index), bytes }
}

// Drops the segments before this one.
pub fn Backlog.let_go(edit self, index: Size) {
  require @from <= index <= @span.next.segment()

  @bytes.remove_range(0, (index - @from) * segment_bytes)
  @marks.remove_range(0, index - @from)
  @from = index
}
