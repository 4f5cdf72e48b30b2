// The same promise for the records, as far as reading one.
part of survival

pub data Reading {
  recovered: Recovered,
  span: Span?,      // none if the store is refused
  text: List<u8>?,  // none if the record isn't held, or is damaged
}

// Recovers from a power cut, and reads one record.
pub fn read_after_power_cut(engine: Engine, number: RecordNumber) -> Reading {
  spec state = engine.journal.state()

  // The records that are held are those of the last transaction kept.
  claim every image: Image {
    if succeeds
        and may_leave(state, image)
        and reads_from(image)
        and keeps_only_committed(state, result.recovered) {
      result.span == state.history.span(result.recovered.last())
    }
  }

  // Each of them has the text that it was given.
  claim every image: Image, tape: Tape {
    if succeeds
        and may_leave(state, image)
        and reads_from(image)
        and keeps_only_committed(state, result.recovered)
        and state.history.is_on(tape)
        and has_earlier_segments(state, tape, image)
        and result.span is some(span)
        and span.first.number <= number < span.next.number {
      result.text is some(text) and text == tape.text(number)
    }
  }

  recovered = recover_after_power_cut(engine)
  proof replays(state, recovered, recovered.kept.size)
  backlog = recovered.backlog() catch _ { return Reading { recovered, span: none, text: none } }
  span = backlog.span
  if not (span.first.number <= number < span.next.number) {
    return Reading { recovered, span, text: none }
  }

  proof rolls_forward(
    state.history,
    state.layout.record_bytes,
    min(state.durable, recovered.last()),
    recovered.last(),
  )
  var cursor = Cursor(recovered.layout, backlog, number)
  text = cursor.next(recovered.layout, backlog, [])
  Reading { recovered, span, text }
}

// This is proved of the durable transactions. For any that follow, it rests on the checksums.
spec fn keeps_only_committed(state: State, recovered: Recovered) -> Bool {
  every i in 0..recovered.kept.size {
    state.history.step(recovered.checkpoint.last + i + 1) is some(step)
      and recovered.kept[i].entry.batch == step.entry.batch
  }
}

// Replaying the first transactions after a checkpoint gives the records that they first did.
proof fn replays(state: State, recovered: Recovered, count: Size) {
  (replayed, room) = (recovered.history_of_first(count), state.layout.record_bytes)

  require state.history.rolls_within(room) and count <= recovered.kept.size

  claim if keeps_only_committed(state, recovered)
      and state.history.has_summary(recovered.checkpoint) {
    replayed.span(replayed.last()) == state.history.span(replayed.last())
      and replayed.rolls_within(room)
      and every tape: Tape {
        if state.history.is_on(tape) { replayed.is_on(tape) }
      }
  }

  decreases count

  if count > 0 {
    replays(state, recovered, count - 1)
    extend_records(recovered.history_of_first(count - 1), recovered.kept[count - 1].step())
  } else {
    rolls_forward(state.history, room, recovered.checkpoint.last, recovered.checkpoint.last)
  }
}
