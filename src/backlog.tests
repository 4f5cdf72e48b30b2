import ./drive { Drive, block_bytes }
import ./fake_drive { FakeDrive }
import ./layout { Layout }
import ./records { no_records, read_segment }

// The records' texts are all a's, all b's and so on.
fn backlog_of(lengths: [Size]) -> Backlog {
  var backlog = Backlog(no_records)
  for n, length in lengths { backlog.push(List.filled(length, 'a' + u8(n))) }
  backlog
}

test "a segment's mark is the first record that starts in it or after it" {
  backlog = backlog_of([4024, 4023, 4080, 0])
  expect List.filled_by(4, index => backlog.mark(index)) == [
    Mark { number: 1, position: 0 },
    Mark { number: 2, position: 4032 },
    Mark { number: 4, position: 12_151 },
    Mark { number: 4, position: 12_151 },
  ]
}

test "a summary has just the records up to its span, and a backlog can go on from it" {
  earlier = backlog_of([4000, 100])
  summary = backlog_of([4000, 100, 7, 4080]).summary(earlier.span)
  expect summary.unfinished.index == 1 and summary.unfinished.bytes == "b".repeat(84).bytes

  var shortened = earlier
  shortened.let_go(1)
  expect Backlog(summary) == shortened
}

test "a segment reads back from the ring, but not as one of another lap" {
  layout = Layout { pages: 1, log_blocks: 1, record_bytes: 8000 }
  segment = backlog_of([4000, 4000, 100]).full_segment(1)
  blank = List.filled(layout.segment_address(1) * block_bytes, u8(0))
  with Drive = FakeDrive.holding(blank + segment.seal()) {
    expect read_segment(layout, 1) == segment
    expect read_segment(layout, each(0, 3)) is none
  }
}

test "the largest segment fits in a block" {
  mark = Mark { number: 1 << 56, position: 1 << 56 }
  largest = Segment {
    index: (1 << 56) / segment_bytes,
    mark,
    bytes: List.filled(segment_bytes, u8(255)),
  }

  expect largest.seal().size == block_bytes
}
