// The engine's requests about records.
part of engine

// The records that are held, as the open transaction sees them.
pub fn Engine.span(self) -> Span { @draft.batch?.span else @journal.backlog.span }

// Adds a record, and drops the fewest of the oldest that make room for it.
pub fn Engine.append(edit self, take text: RecordText) -> RecordNumber {
  spec before = (old self).span()
  spec room = old @journal.layout.record_bytes

  // It's refused just if the transaction's own records would cost more than the room.
  claim (fails Refusal)
    == (before.next.position - old @journal.backlog.span.next.position + 8 + old text.size > room)
  claim if fails { @draft.batch == old @draft.batch }
  claim if succeeds {
    result == before.next.number
      and @span().next.number == result + 1
      and @span().cost() <= room
      and @draft.batch is some(batch)
      and batch.texts.last() == old text
  }

  // No record changes, and none goes unless it has to.
  claim every tape: Tape, image: Image {
    if succeeds
        and (old self).reads_back(tape, image)
        and reads_from(image)
        and tape.text(result) == old text {
      @is_on(tape)
    }
  }

  proof shows_records(self)
  held = @span()
  next = held.next.after(text.size)
  own_cost = next.position - @journal.backlog.span.next.position
  if own_cost > @journal.layout.record_bytes { fail Refusal.too_large_for_room(own_cost) }

  span = @oldest.roll(@journal.layout, @journal.backlog, Span { first: held.first, next })
  var texts = if @draft.batch.take() is some(batch) { take batch.texts } else { [] }
  texts.push(text)
  @draft.batch = Batch { texts, span }
  held.next.number
}

// Starts at this record, or at the oldest if it has gone. An edit or a commit ends a cursor's use.
pub fn Engine.cursor(self, from: RecordNumber) -> Cursor {
  claim if succeeds { result.number == max(from, @span().first.number) }
  claim every tape: Tape, image: Image {
    if succeeds and @reads_back(tape, image) and reads_from(image) {
      result.follows(tape, @journal.backlog)
    }
  }

  proof shows_records(self)
  Cursor(@journal.layout, @journal.backlog, max(from, @span().first.number))
}

// Returns the text of the record that the cursor is at, or none if that's damaged.
pub fn Engine.next_record(self, edit cursor: Cursor) -> List<u8>? {
  // I read what I appended, whether it's in the open transaction, the log or the ring.
  claim every tape: Tape, image: Image {
    if succeeds
        and @reads_back(tape, image)
        and reads_from(image)
        and (old cursor).follows(tape, @journal.backlog) {
      result is some(text)
        and text == tape.text(old cursor.number)
        and cursor.follows(tape, @journal.backlog)
    }
  }

  proof shows_records(self)
  drafted = if @draft.batch is some(batch) { batch.texts[..] } else { [] }
  cursor.next(@journal.layout, @journal.backlog, drafted)
}

// The tape has the committed records and the open transaction's, which has only dropped others to
// make room for its own.
spec fn Engine.is_on(self, tape: Tape) -> Bool {
  committed = @journal.backlog.span
  @journal.history.is_on(tape)
    and @oldest.follows(tape)
    and if @draft.batch is some(batch) {
      tape.has_batch(batch)
        and batch.span.next.number == committed.next.number + batch.texts.size
        and tape.drops_only_for_room(
          Span { first: committed.first, next: batch.span.next },
          batch.span.first,
          @journal.layout.record_bytes,
        )
    }
}

// The drive's reads have what this run last sent, and what earlier ones left in the ring.
spec fn Engine.reads_back(self, tape: Tape, image: Image) -> Bool {
  @is_on(tape)
    and @journal.outbox.is_shown_by(image)
    and has_earlier_segments(@journal.state(), tape, image)
}

proof fn shows_records(engine: Engine) {
  (journal, state) = (engine.journal, engine.journal.state())

  claim every tape: Tape, image: Image {
    if engine.reads_back(tape, image) {
      journal.backlog.completes(tape, image, journal.layout)
        and tape.has_span(engine.span())
        and engine.span().first.position >= journal.backlog.span.first.position
    }
  } by {
    leaves_ring(state, state.landed, image)
    rolls_forward(state.history, state.layout.record_bytes, state.durable, state.history.last())
  }
}
