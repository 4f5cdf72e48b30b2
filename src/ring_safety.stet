// For claims: the rules that keep the records safe from a power cut, and a lemma for each of the
// journal's steps.
import ./checkpoints { Checkpoint, Progress, Stage }
import ./drive { Address }
import ./history { History, Step, extend_records, rolls_forward }
import ./image { Image }
import ./layout { Layout }
import ./outbox { Outbox }
import ./safety { State }
import ./sealed
import ./tape { Tape }

pub spec fn keeps_records(state: State) -> Bool {
  opaque
  state.history.rolls_within(state.layout.record_bytes)
    and state.history.start.last
      <= state.landed.last
      <= next_checkpoint(state).last
      <= state.durable
    and state.history.has_summary(state.landed)
    and state.history.has_summary(next_checkpoint(state))
    and spares_earlier_runs(state)
    and has_segments_placed(state)
}

// The checkpoint that's on its way, or else the one that has landed.
pub spec fn next_checkpoint(state: State) -> Checkpoint {
  if state.progress is some(progress) { progress.checkpoint } else { state.landed }
}

// No power cut can bring back the records before this segment.
pub spec fn oldest_needed(state: State) -> Size {
  state.history.span(state.durable).first.segment()
}

// What an earlier run put in the ring is left alone for as long as it's needed.
spec fn spares_earlier_runs(state: State) -> Bool {
  every index: Size {
    if oldest_needed(state) <= index < state.history.start.ring_end() {
      state.layout.record_bytes > 0
        and state.outbox.last_write(state.layout.segment_address(index)) == 0
    }
  }
}

// Each later segment that's needed is in its place before a checkpoint relies on it, and stays
// there.
spec fn has_segments_placed(state: State) -> Bool {
  every index: Size {
    if max(oldest_needed(state), state.history.start.ring_end()) <= index < sent_end(state) {
      has_placed_segment(
        state.outbox,
        state.layout,
        state.history,
        index,
        placed_within(state, index),
      )
    }
  }
}

// The index of the first segment that hasn't been sent.
spec fn sent_end(state: State) -> Size {
  has_only_begun = state.progress is some(progress) and progress.stage is :begun
  if has_only_begun { state.landed.ring_end() } else { next_checkpoint(state).ring_end() }
}

// How many writes have to be safe for this segment to be in its place.
spec fn placed_within(state: State, index: Size) -> Size {
  if index >= state.landed.ring_end()
      and state.progress is some(progress)
      and progress.stage is :overwrites {
    progress.writes
  } else {
    state.outbox.safe
  }
}

// Its block was last sent this segment, among the first `writes` writes.
pub spec fn has_placed_segment(
  outbox: Outbox,
  layout: Layout,
  history: History,
  index: Size,
  writes: Size,
) -> Bool {
  layout.record_bytes > 0
    and outbox.wrote_within(layout.segment_address(index), writes)
    and history.has_segment(outbox.image.block(layout.segment_address(index)), index)
}

pub proof fn resumes(state: State) {
  require state.landed == state.history.start and state.progress is none
  require state.durable == state.history.last()
    and state.history.rolls_within(state.layout.record_bytes)
  require every at: Address { state.outbox.last_write(at) == 0 }
  claim keeps_records(state)

  rolls_forward(state.history, state.layout.record_bytes, state.landed.last, state.durable)
}

pub proof fn commits(before: State, outbox: Outbox, step: Step) {
  after = before.after_commit(outbox, step)

  require keeps_records(before) and before.durable <= before.history.last()
  require before.history.allows_batch(step.entry, before.layout.record_bytes)
  require leaves_ring_alone(before, outbox)

  claim keeps_records(after)

  extend_records(before.history, step)
}

pub spec fn leaves_ring_alone(before: State, outbox: Outbox) -> Bool {
  outbox.safe >= before.outbox.safe and every at: Address {
    at < before.layout.ring_start() or outbox.agrees_with(before.outbox, at)
  }
}

pub proof fn takes_notices(before: State, outbox: Outbox, durable: Int) {
  require keeps_records(before) and leaves_ring_alone(before, outbox) and before.durable <= durable
  claim keeps_records(State { ..before, outbox, durable })

  rolls_forward(before.history, before.layout.record_bytes, before.durable, durable)
}

pub proof fn begins_checkpoint(before: State, outbox: Outbox, progress: Progress) {
  require keeps_records(before) and leaves_ring_alone(before, outbox) and before.progress is none
  require progress.checkpoint.last == before.durable
    and before.history.has_summary(progress.checkpoint)
  require progress.stage is :begun
  claim keeps_records(State { ..before, outbox, progress })
}

// The checkpoint that's on its way has to write this segment.
pub spec fn is_due(state: State, index: Int) -> Bool {
  max(oldest_needed(state), state.landed.ring_end()) <= index < next_checkpoint(state).ring_end()
}

pub proof fn may_write_segments(state: State, progress: Progress) {
  span = progress.checkpoint.records.span

  require keeps_records(state) and state.has_landed(progress)

  claim span == state.history.span(progress.checkpoint.last)
  claim span.fits(state.layout.record_bytes) and span.first.segment() <= oldest_needed(state)
  claim state.landed.ring_end() <= span.next.segment()

  rolls_forward(
    state.history, state.layout.record_bytes, state.landed.last, progress.checkpoint.last,
  )
  rolls_forward(state.history, state.layout.record_bytes, progress.checkpoint.last, state.durable)
}

pub proof fn writes_segments(before: State, outbox: Outbox, progress: Progress) {
  require keeps_records(before) and before.has_landed(progress) and progress.stage is :begun
  require outbox.safe == before.outbox.safe
  require every index: Size {
    if is_due(before, index) {
      has_placed_segment(outbox, before.layout, before.history, index, outbox.sent)
    } else if oldest_needed(before) <= index < before.landed.ring_end()
        and before.layout.record_bytes > 0 {
      outbox.agrees_with(before.outbox, before.layout.segment_address(index))
    }
  }

  claim keeps_records(before.after_stage(outbox, progress, :overwrites))

  rolls_forward(
    before.history, before.layout.record_bytes, before.history.start.last, before.landed.last,
  )
}

pub proof fn sends_copy(before: State, outbox: Outbox, progress: Progress, stage: Stage) {
  require keeps_records(before) and leaves_ring_alone(before, outbox)
  require before.has_landed(progress) and progress.stage is not :begun
  require stage is :one_copy | :both_copies
  claim keeps_records(before.after_stage(outbox, progress, stage))
}

pub proof fn finishes(before: State, progress: Progress) {
  require keeps_records(before)
    and identical(before.progress, some(progress))
    and progress.stage is :both_copies
  claim keeps_records(State {
    ..before,
    landed: progress.checkpoint,
    progress: none,
    is_open: true,
  })
}

// What's assumed of earlier runs: the segments that they left in the ring are the tape's, and the
// image still has each one that this run hasn't written over.
pub spec fn has_earlier_segments(state: State, tape: Tape, image: Image) -> Bool {
  every index: Size {
    if state.history.start.records.span.first.segment() <= index < state.history.start.ring_end()
        and state.layout.record_bytes > 0
        and state.outbox.last_write(state.layout.segment_address(index)) == 0 {
      tape.is_in_ring(image, state.layout, index)
    }
  }
}

// The ring has every segment that this checkpoint relies on, but for those that can't come back.
pub spec fn has_ring(state: State, checkpoint: Checkpoint, image: Image) -> Bool {
  every tape: Tape, index: Size {
    if state.history.is_on(tape)
        and has_earlier_segments(state, tape, image)
        and oldest_needed(state) <= index < checkpoint.ring_end() {
      tape.is_in_ring(image, state.layout, index)
    }
  }
}

// That's so of any checkpoint that recovery could read, whatever becomes of the pending writes.
pub proof fn leaves_ring(state: State, checkpoint: Checkpoint, image: Image) {
  require keeps_records(state) and state.outbox.is_kept_by(image)
  require (checkpoint.last == state.landed.last and checkpoint.records == state.landed.records)
    or (state.progress is some(progress)
      and progress.stage is :one_copy | :both_copies
      and checkpoint == progress.checkpoint)
  claim state.history.has_summary(checkpoint)
  claim has_ring(state, checkpoint, image)

  room = state.layout.record_bytes
  rolls_forward(state.history, room, state.history.start.last, state.durable)
  rolls_forward(state.history, room, state.landed.last, next_checkpoint(state).last)
  prove every tape: Tape, index: Size {
    if state.history.is_on(tape)
        and has_earlier_segments(state, tape, image)
        and oldest_needed(state) <= index < checkpoint.ring_end() {
      tape.is_in_ring(image, state.layout, index)
    }
  } by {
    if index >= state.history.start.ring_end() {
      prove has_placed_segment(state.outbox, state.layout, state.history, index, state.outbox.safe)
    }
  }
}
