// How the journal writes to the records' ring.
part of journal

// Writes the segments that the transactions up to this span have filled, but for any whose records
// those have dropped too. What they go over was dropped by then, since the span fits in the ring.
fn write_segments(edit outbox: Outbox, layout: Layout, backlog: Backlog, span: Span) {
  spec first = max(backlog.from, span.first.segment())

  proved require span.fits(layout.record_bytes) and backlog.from <= span.next.segment()
  proved require every at: Address { at < layout.ring_start() or outbox.is_settled(at) }

  claim outbox.safe == old outbox.safe and outbox.sent >= old outbox.sent
  claim has_sent_segments(outbox, old outbox, layout, backlog, first, span.next.segment())

  // The segments that the span still needs are left alone.
  claim every index: Size {
    if span.first.segment() <= index < backlog.from {
      layout.record_bytes > 0 and outbox.agrees_with(old outbox, layout.segment_address(index))
    }
  }

  proof keeps_segments_apart(layout)
  for index in max(backlog.from, span.first.segment())..span.next.segment() {
    invariant outbox.safe == old outbox.safe and outbox.sent >= old outbox.sent
    invariant has_sent_segments(outbox, old outbox, layout, backlog, first, index)

    outbox.send_block(layout.segment_address(index), backlog.full_segment(index).seal())
  }
}

// These segments' blocks were last sent them, and all other blocks have been left as they were.
spec fn has_sent_segments(
  outbox: Outbox,
  earlier: Outbox,
  layout: Layout,
  backlog: Backlog,
  from: Size,
  to: Size,
) -> Bool {
  (every index: Size {
    if from <= index < to { has_sent_segment(outbox, layout, backlog, index) }
  })
    and every at: Address {
      outbox.agrees_with(earlier, at) or any index: Size {
        from <= index < to and layout.record_bytes > 0 and at == layout.segment_address(index)
      }
    }
}

spec fn has_sent_segment(outbox: Outbox, layout: Layout, backlog: Backlog, index: Size) -> Bool {
  if layout.record_bytes == 0 { return false }
  block = outbox.image.block(layout.segment_address(index))
  outbox.wrote_within(layout.segment_address(index), outbox.sent)
    and sealed.is_sealed(block)
    and every tape: Tape {
      if backlog.follows(tape) { tape.is_spelled_by(sealed.payload_of(block), index) }
    }
}
