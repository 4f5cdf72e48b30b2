// What the history says of the records.
part of history

pub spec fn History.batch(self, number: Int) -> Batch? {
  step = @step(number) else return none
  step.entry.batch
}

// The records that are held, once the transactions up to `number` have been applied.
pub spec fn History.span(self, number: Int) -> Span {
  decreases max(number - @start.last, 0)

  if number <= @start.last { return @start.records.span }
  if @batch(number) is some(batch) { batch.span } else { @span(number - 1) }
}

// The records always fit the room, and each transaction's follow on from the last's with no gap.
pub spec fn History.rolls_within(self, room: Size) -> Bool {
  opaque
  @start.records.span.fits(room) and every number in @start.last + 1..=@last() {
    if @batch(number) is some(batch) { @span(number - 1).allows(batch, room) }
  }
}

// Whether this may be the next entry, as far as its records go.
pub spec fn History.allows_batch(self, entry: Entry, room: Size) -> Bool {
  if entry.batch is some(batch) { @span(@last()).allows(batch, room) } else { true }
}

pub proof fn rolls_forward(history: History, room: Size, earlier: Int, later: Int) {
  require history.rolls_within(room) and earlier <= later
  claim history.span(later).fits(room)
    and history.span(earlier).first.is_at_most(history.span(later).first)
    and history.span(earlier).next.is_at_most(history.span(later).next)
  decreases max(later - history.start.last, 0)

  if later > history.start.last {
    rolls_forward(history, room, min(earlier, later - 1), later - 1)
  }
}

// The tape has the records that the first checkpoint carried, and all that were appended since.
pub spec fn History.is_on(self, tape: Tape) -> Bool {
  opaque
  tape.has_summary(@start.records) and every step in @steps {
    if step.entry.batch is some(batch) { tape.has_batch(batch) }
  }
}

// The checkpoint's records are those of its own transaction.
pub spec fn History.has_summary(self, checkpoint: Checkpoint) -> Bool {
  checkpoint.records.span == @span(checkpoint.last) and every tape: Tape {
    if @is_on(tape) { tape.has_segment(checkpoint.records.unfinished) }
  }
}

// The block is this segment of the records' stream.
pub spec fn History.has_segment(self, block: [u8], index: Size) -> Bool {
  sealed.is_sealed(block) and every tape: Tape {
    if @is_on(tape) { tape.is_spelled_by(sealed.payload_of(block), index) }
  }
}

// It agrees with just those tapes that the earlier history did, and that have this entry's records.
pub spec fn History.takes_in(self, earlier: History, entry: Entry) -> Bool {
  every tape: Tape {
    @is_on(tape)
      == (earlier.is_on(tape) and if entry.batch is some(batch) { tape.has_batch(batch) })
  }
}

// One more transaction leaves the records' past as it was.
pub proof fn extend_records(history: History, step: Step) {
  after = history.then(step)

  claim every number: Int {
    after.span(number)
      == if number > history.last() and step.entry.batch is some(batch) {
        batch.span
      } else {
        history.span(min(number, history.last()))
      }
  } by {
    extend_span(history, step, number)
  }

  claim every room: Size {
    after.rolls_within(room)
      == (history.rolls_within(room) and history.allows_batch(step.entry, room))
  }

  claim after.takes_in(history, step.entry)
}

proof fn extend_span(history: History, step: Step, number: Int) {
  claim history.then(step).span(number)
    == if number > history.last() and step.entry.batch is some(batch) {
      batch.span
    } else {
      history.span(min(number, history.last()))
    }

  decreases max(number - history.start.last, 0)

  if number > history.start.last { extend_span(history, step, number - 1) }
}
