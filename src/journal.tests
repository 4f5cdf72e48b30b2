import ./drive { Drive }
import ./fake_drive { FakeDrive }
import ./records { RecordText, read_segment }

const small = Layout { pages: 8, log_blocks: 4 }

fn journal_at(checkpoint: Checkpoint) -> Journal {
  Journal.resume(Recovered { layout: small, checkpoint, source: :first, kept: [] }, 1)
}

fn empty_journal() -> Journal {
  journal_at(Checkpoint { run: 1, last: 0, log_position: 0, in_use: [0] })
}

fn add(text: Str) -> Edit { :add(copy text.bytes) }
fn set(text: Str) -> Edit { :replace(copy text.bytes) }

fn Journal.commit(edit self, page: Page, page_edit: Edit) {
  @send_transaction(@prepare(Draft { edits: Map.of_pairs([(page, page_edit)]) }))
}

test "a transaction is durable once its entry, its new pages and all before it have landed"
    with Drive = FakeDrive {} {
  var journal = empty_journal()
  journal.commit(0, add("a"))
  journal.commit(1, add("b"))
  (late, durable) = each(
    (small.page_address(0), 0),
    (small.log_address(0), 0),
    (small.page_address(1), 1),
    (small.log_address(1), 1),
  )
  Drive.land(write => write.at != late)
  journal.listen(wait: false)
  expect journal.committed() == 2 and journal.durable() == durable
  journal.listen(wait: true)
  expect journal.durable() == 2
}

test "an overwrite is held back, but can be read" with Drive = FakeDrive {} {
  var journal = empty_journal()
  journal.commit(0, add("old"))
  journal.commit(0, set("new"))
  expect journal.read(0) == "new".bytes and journal.held_pages() == 1
  expect entries.read_page(small, 0) == "old".bytes
}

test "the log has room until its last block is taken" with Drive = FakeDrive {} {
  var journal = empty_journal()
  for _ in 0..4 {
    expect journal.has_room_for(journal.prepare(Draft {}))
    journal.commit(0, set("a"))
  }

  expect not journal.has_room_for(journal.prepare(Draft {}))
}

test "an entry reads back across the end of the ring" with Drive = FakeDrive {} {
  var journal = journal_at(Checkpoint { run: 1, last: 6, log_position: 3, in_use: [1] })
  journal.commit(0, set("x".repeat(4080)))
  expect entries.read(small, 3) == (journal.log[0].entry, 5)
  expect journal.log[0].entry.number == 7
}

test "a checkpoint sends its note, the durable overwrites and each copy, and then frees the log"
    with Drive = FakeDrive {} {
  var journal = empty_journal()
  for page_edit in [add("one"), set("two"), set("three"), set("four")] {
    journal.commit(0, page_edit)
  }

  late = small.log_address(3)
  Drive.land(write => write.at != late)
  journal.listen(wait: false)
  journal.begin_checkpoint([1])

  expect checkpoints.read(small, :first)
    == Checkpoint { run: 1, last: 0, log_position: 0, in_use: [0], durable: 3 }

  // Transaction 4 becomes durable along with the note, which is too late for this checkpoint.
  for stage in [
    small.checkpoint_place(:first).start,
    small.page_address(0),
    small.checkpoint_place(:second).start,
    small.checkpoint_place(:first).start,
  ] {
    expect not journal.advance_checkpoint()
    expect Drive.now.pending.filter(write => write.at != late).map(write => write.at) == [stage]
    expect not journal.advance_checkpoint() and not journal.has_room_for(journal.prepare(Draft {}))
    Drive.land(_ => true)
    journal.listen(wait: false)
  }

  expect journal.advance_checkpoint() and journal.has_room_for(journal.prepare(Draft {}))
  expect journal.checkpointed == 3 and journal.durable() == 4
  expect entries.read_page(small, 0) == "three".bytes and journal.read(0) == "four".bytes
  expect checkpoints.read(small, each(CheckpointCopy.all))
    == Checkpoint { run: 1, last: 3, log_position: 3, in_use: [1], durable: 3 }
}

const with_ring = Layout { pages: 8, log_blocks: 8, record_bytes: 8064 }

fn journal_with_ring() -> Journal {
  checkpoint = Checkpoint { run: 1, last: 0, log_position: 0, in_use: [0] }
  Journal.resume(Recovered { layout: with_ring, checkpoint, source: :first, kept: [] }, 1)
}

// Commits a record that costs 3,008 bytes, and drops all the others.
fn Journal.replace_records(edit self) {
  first = @backlog.span.next
  texts: List<RecordText> = [List.filled(3000, u8(first.number))]
  @send_transaction(@prepare(Draft {
    batch: Batch { texts, span: Span { first, next: first.after(3000) } },
  }))
}

test "a checkpoint writes the full segments that its own records need, and carries the rest"
    with Drive = FakeDrive {} {
  var journal = journal_with_ring()
  for _ in 0..5 { journal.replace_records() }
  Drive.land(_ => true)
  journal.listen(wait: false)
  span = journal.backlog.span
  for _ in 0..2 { journal.replace_records() }
  expect journal.durable_span == span
  expect Drive.history.all(drive => drive.pending.all(write => write.at < with_ring.pages_start()))

  // Record 5 starts in segment 2, and ends in segment 3.
  journal.begin_checkpoint([0])
  Drive.land(_ => true)
  journal.listen(wait: false)
  expect not journal.advance_checkpoint()
  expect Drive.now.pending
      .filter(write => write.at >= with_ring.pages_start())
      .map(write => write.at)
    == [with_ring.segment_address(2)]
  expect read_segment(with_ring, 2) == journal.backlog.full_segment(2)

  while not journal.advance_checkpoint() {
    expect journal.backlog.from == 0
    journal.listen(wait: true)
  }

  expect journal.backlog.from == 3
  expect checkpoints.read(with_ring, each(CheckpointCopy.all)) is some(saved)
    and saved.records.span == span
    and saved.records.unfinished.bytes == List.filled(5 * 3008 - 3 * 4032, u8(5))
}
