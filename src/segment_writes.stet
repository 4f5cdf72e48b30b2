// How the journal writes to the records' ring.
part of journal

// Writes the segments that the transactions up to this span have filled, but for any whose records
// those have dropped too. What they go over was dropped by then, since the span fits in the ring.
fn write_segments(edit outbox: Outbox, layout: Layout, backlog: Backlog, span: Span) {
  for index in max(backlog.from, span.first.segment())..span.next.segment() {
    outbox.send_block(layout.segment_address(index), backlog.full_segment(index).seal())
  }
}
