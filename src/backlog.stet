// The end of the records' stream, which is kept in memory until a checkpoint has put it in the
// ring.
import ./checkpoints { Checkpoint }
import ./history { History }
import ./image { Image }
import ./layout { Layout, segment_bytes }
import ./records { Batch, Mark, RecordText, Segment, Span, Summary, cost }
import ./tape { Tape, has_length, has_text }

pub type Backlog {
  pub readonly span: Span,  // the records that are held, here or in the ring
  pub readonly from: Size,  // the index of the first segment that's here
  pub readonly bytes: List<u8>,
  marks: List<Mark>,  // one for each segment, of which the last isn't full
}
  claim @from * segment_bytes + @bytes.size == @span.next.position
  claim @marks.size == @bytes.size / segment_bytes + 1
  claim every i, mark in @marks { (@from + i) * segment_bytes <= mark.position }

pub spec fn Backlog.follows(self, tape: Tape) -> Bool {
  opaque
  tape.has_span(@span)
    and tape.has_bytes(@from * segment_bytes, @bytes)
    and every mark in @marks { tape.has_mark(mark) }
}

// It has what the whole history has appended, from where this checkpoint's part of the ring ends.
pub spec fn Backlog.is_left_by(self, history: History, checkpoint: Checkpoint) -> Bool {
  @span == history.span(history.last()) and @from == checkpoint.ring_end() and every tape: Tape {
    if history.is_on(tape) { @follows(tape) }
  }
}

// With the segments in this image's ring, it has every record in its span.
pub spec fn Backlog.completes(self, tape: Tape, image: Image, layout: Layout) -> Bool {
  @follows(tape) and every index: Size {
    if @span.first.segment() <= index < @from { tape.is_in_ring(image, layout, index) }
  }
}

pub fn Backlog.new(summary: Summary) -> Backlog {
  claim result.span == summary.span and result.from == summary.unfinished.index
  claim every tape: Tape {
    if tape.has_summary(summary) { result.follows(tape) }
  }

  segment = summary.unfinished
  Backlog { span: summary.span, from: segment.index, bytes: segment.bytes, marks: [segment.mark] }
}

// The position in the stream of its first byte.
pub fn Backlog.start(self) -> Size { @from * segment_bytes }

pub fn Backlog.mark(self, index: Size) -> Mark {
  require @from <= index <= @span.next.segment()
  claim index * segment_bytes <= result.position
  claim every tape: Tape {
    if @follows(tape) { tape.has_mark(result) }
  }

  @marks[index - @from]
}

pub fn Backlog.add(edit self, batch: Batch) {
  proved require @span.next.leads_to(batch)
  claim @span == batch.span and @from == old @from
  claim every tape: Tape {
    if (old self).follows(tape) and tape.has_batch(batch) { @follows(tape) }
  }

  for i, text in batch.texts {
    invariant @from == old @from and @span.next.number == old @span.next.number + i
    invariant @span.next.position
      == old @span.next.position + batch.texts[..i].sum(earlier => cost(earlier))

    @push(text)
  }

  @span.first = batch.span.first
}

fn Backlog.push(edit self, text: RecordText) {
  claim @from == old @from and @span.next == (old @span.next).after(text.size)
  claim every tape: Tape {
    if (old self).follows(tape) and text == tape.text(old @span.next.number) { @follows(tape) }
  }

  spec (size, number) = (@bytes.size, @span.next.number)
  @bytes.put_le64(u64(text.size))
  @bytes.extend(text)
  prove every tape: Tape {
    if (old self).follows(tape) and text == tape.text(number) {
      tape.has_bytes(@from * segment_bytes, @bytes)
    }
  } by {
    has_length(tape, number, @bytes[size..size + 8])
    has_text(tape, number, text)
  }

  @span.next = @span.next.after(text.size)
  @marks.grow_to(@bytes.size / segment_bytes + 1, @span.next)
}

pub fn Backlog.full_segment(self, index: Size) -> Segment {
  require @from <= index < @span.next.segment()
  claim result.index == index and result.bytes.size == segment_bytes
  claim every tape: Tape {
    if @follows(tape) { tape.has_segment(result) }
  }

  @segment_up_to(index, (index + 1) * segment_bytes)
}

// The summary for a checkpoint at the transaction that left this span.
pub fn Backlog.summary(self, span: Span) -> Summary {
  require @start() <= span.next.position <= @span.next.position
  claim result.span == span
  claim every tape: Tape {
    if @follows(tape) { tape.has_segment(result.unfinished) }
  }

  Summary { span, unfinished: @segment_up_to(span.next.segment(), span.next.position) }
}

fn Backlog.segment_up_to(self, index: Size, end: Size) -> Segment {
  bytes = copy @bytes[index * segment_bytes - @start()..end - @start()]
  Segment { index, mark: @mark(index), bytes }
}

// Drops the segments before this one.
pub fn Backlog.let_go(edit self, index: Size) {
  require @from <= index <= @span.next.segment()
  claim @from == index and @span == old @span
  claim every tape: Tape {
    if (old self).follows(tape) { @follows(tape) }
  }

  @bytes.remove_range(0, (index - @from) * segment_bytes)
  @marks.remove_range(0, index - @from)
  @from = index
}
