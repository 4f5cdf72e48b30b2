import ./drive { Drive }
import ./fake_drive { FakeDrive }
import ./layout { read_label, segment_bytes }
import ./records { Mark, Segment, Span }

test "an empty store has its label and both checkpoints" {
  layout = Layout { pages: each(1, 9, 31_616, 31_617, 100_000), log_blocks: 4 }
  header = empty_store_header(layout)
  expect header.size == layout.log_start() * block_bytes
  with Drive = FakeDrive.holding(header) {
    expect read_label() == layout
    expect read(layout, each(CheckpointCopy.all)) is some(checkpoint)
      and checkpoint.last == 0
      and checkpoint.in_use.all(bits => bits == 0)
  }
}

test "the largest checkpoint fits in its place" {
  layout = Layout { pages: each(1, 31_616, 31_617, 64_384), log_blocks: 4 }
  in_use = List.filled(layout.pages.ceil_div(8), u8(255))
  largest = Checkpoint {
    run: u64.max_value(),
    last: 1 << 56,
    log_position: 1 << 56,
    in_use,
    durable: 1 << 56,
  }

  expect largest.seal().size <= layout.checkpoint_blocks() * block_bytes
}

test "the largest checkpoint with records fits in its place" {
  layout = Layout { pages: each(1, 31_616, 31_617, 64_384), log_blocks: 4, record_bytes: 1 }
  index = (1 << 56) / segment_bytes - 1
  mark = Mark { number: 1 << 56, position: (index + 1) * segment_bytes - 1 }
  unfinished = Segment { index, mark, bytes: List.filled(segment_bytes - 1, u8(255)) }
  largest = Checkpoint {
    run: u64.max_value(),
    last: 1 << 56,
    log_position: 1 << 56,
    in_use: List.filled(layout.pages.ceil_div(8), u8(255)),
    records: Summary { span: Span { first: mark, next: mark }, unfinished },
    durable: 1 << 56,
  }

  expect largest.seal().size <= layout.checkpoint_blocks() * block_bytes
}
