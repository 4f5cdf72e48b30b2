// Each of the journal's steps keeps the store safe. A lemma's `require` lines say what the step
// does.
part of safety

pub proof fn resumes(state: State) {
  require state.landed == state.history.start and state.progress is none
  require state.durable == state.history.last() and state.history.is_safe_until(state.durable, 0)
  require state.history.last() <= 1 << 56 and state.history.moves_forward()
  require every at: Address { state.outbox.last_write(at) == 0 }
  require not state.is_open
  require state.history.adds_only_unused(state.landed.last)
  claim state.is_safe()
}

pub proof fn blanks_log(before: State, outbox: Outbox) {
  after = State { ..before, outbox }

  require before.is_safe() and not before.is_open and before.progress is none
  require outbox.safe == before.outbox.safe
  require every at: Address {
    before.layout.log_start() <= at < before.layout.pages_start()
      or outbox.agrees_with(before.outbox, at)
  }

  claim after.is_safe()
}

// What a commit may send: its new pages, and its entry at the head of the log.
pub spec fn State.may_commit(self, outbox: Outbox, step: Step) -> Bool {
  count = step.blocks.size / block_bytes
  @is_open
    and @has_room_for(count)
    and @history.allows(step.entry, @landed.last, @layout.pages)
    and step.entry.run == @run
    and step.entry.number == @history.last() + 1
    and step.entry.is_sealed_as(step.blocks)
    and step.end == @history.position_after(@history.last()) + count
    and step.writes > 0
    and outbox.safe == @outbox.safe
    and outbox.has_sent(@next_place(), step.blocks, step.writes)
    and every at: Address {
      if @layout.page_at(at) is some(page)
          and step.entry.changes.get(page) is some(change)
          and change is :added(_) {
        is_result_of(outbox.image.block(at), change) and outbox.wrote_within(at, step.writes)
      } else {
        outbox.agrees_with(@outbox, at) or @next_place().covers(at, count)
      }
    }
}

pub spec fn State.after_commit(self, outbox: Outbox, step: Step) -> State {
  State { ..self, outbox, history: @history.then(step) }
}

pub proof fn commits(before: State, outbox: Outbox, step: Step) {
  after = before.after_commit(outbox, step)

  require before.is_safe() and before.may_commit(outbox, step)

  claim after.is_safe()

  commit_keeps_order(before, outbox, step)
  commit_keeps_entries(before, outbox, step)
  commit_keeps_pages(before, outbox, step)
  commit_awaits_its_writes(before, outbox, step)
  prove after.has_copies_saved() by {
    prove every at: Address {
      at >= before.layout.log_start() or outbox.agrees_with(before.outbox, at)
    }

    keeps_copies(before, after)
  }
}

proof fn commit_keeps_order(before: State, outbox: Outbox, step: Step) {
  after = before.after_commit(outbox, step)

  require before.is_ordered() and before.is_of_one_run() and before.may_commit(outbox, step)
  require before.history.adds_only_unused(before.landed.last)

  claim after.is_ordered() and after.is_of_one_run()
  claim after.history.adds_only_unused(after.landed.last) by { extend(before.history, step) }
}

proof fn commit_keeps_entries(before: State, outbox: Outbox, step: Step) {
  after = before.after_commit(outbox, step)

  require before.is_ordered() and before.has_entries_logged() and before.may_commit(outbox, step)

  claim after.has_entries_logged()

  keeps_positions_apart(before.layout)
  prove every number: Size {
    if number > after.landed.last { after.has_logged(number) }
  } by {
    prove before.has_logged(number)
    if number <= before.history.last() {
      start = before.history.position_after(number - 1)
      prove every position: Size {
        if start <= position < before.history.position_after(number) {
          outbox.agrees_with(before.outbox, before.layout.log_address(position))
        }
      }

      prove every n: Size {
        if start + n < before.history.position_after(number) {
          before.layout.log_place(start).address(n) == before.layout.log_address(start + n)
        }
      }
    }
  }
}

proof fn commit_keeps_pages(before: State, outbox: Outbox, step: Step) {
  after = before.after_commit(outbox, step)

  require before.is_ordered() and before.has_pages_placed() and before.may_commit(outbox, step)

  claim after.has_pages_placed()

  keeps_data_until(before.history, before.landed.last)
  prove every number: Size {
    every page in 0..after.layout.pages { after.has_placed(number, page) }
  } by {
    prove before.has_placed(number, page)
    at = before.layout.page_address(page)
    prove before.layout.page_at(at) == page
      and not before.next_place().covers(at, step.blocks.size / block_bytes)
    prove if after.history.leaves_alone(page, number, after.durable) {
      before.history.leaves_alone(page, number, before.durable)
    }
  }
}

proof fn commit_awaits_its_writes(before: State, outbox: Outbox, step: Step) {
  after = before.after_commit(outbox, step)
  count = step.blocks.size / block_bytes

  require before.is_ordered() and before.awaits_every_write() and before.may_commit(outbox, step)

  claim after.awaits_every_write()

  extend(before.history, step)
  prove every at: Address { after.awaits(at) } by {
    prove outbox.agrees_with(before.outbox, at)
        or after.commit_awaits(after.history.last(), at) by {
      prove every n: Size {
        if n < count {
          before.next_place().address(n) == before.layout.log_address(step.end - count + n)
        }
      }
    }
  }
}

// The copies that a step doesn't write to stay as they were.
proof fn keeps_copies(before: State, after: State) {
  require before.layout == after.layout
  claim every which: CheckpointCopy, checkpoint: Checkpoint, writes: Size, more: Size {
    place = before.layout.checkpoint_place(which)
    if has_saved(before.outbox, checkpoint, place, writes)
        and writes <= more
        and every at in place.start..place.start + place.size {
          after.outbox.agrees_with(before.outbox, at)
        } {
      has_saved(after.outbox, checkpoint, place, more)
    }
  }
}

// The step doesn't write to this copy, and expects nothing new of it.
spec fn leaves_copy_alone(before: State, after: State, which: CheckpointCopy) -> Bool {
  place = before.layout.checkpoint_place(which)
  (before.is_open or before.is_replaced(which))
    and identical(after.last_sent(which), before.last_sent(which))
    and before.saved_within(which) <= after.saved_within(which)
    and every at in place.start..place.start + place.size {
      after.outbox.agrees_with(before.outbox, at)
    }
}

// A step keeps the rules about copies, pages and pending writes, if it keeps them one at a time.
proof fn carries_over(before: State, after: State) {
  require before.is_safe()
    and before.layout == after.layout
    and after.outbox.last_write(0) == before.outbox.last_write(0)
  require every which: CheckpointCopy {
    after.has_copy(which) or leaves_copy_alone(before, after, which)
  }

  require every number: Size, page: Page {
    not before.has_placed(number, page) or after.has_placed(number, page)
  }

  require every at: Address { not before.awaits(at) or after.awaits(at) }
  claim after.has_copies_saved() by { keeps_copies(before, after) }
  claim after.has_pages_placed() and after.awaits_every_write()
}

pub proof fn takes_notices(before: State, outbox: Outbox, durable: Int) {
  after = State { ..before, outbox, durable }

  require before.is_safe()
  require outbox.safe >= before.outbox.safe
  require every at: Address { outbox.agrees_with(before.outbox, at) }
  require before.durable <= durable <= after.history.last()
  require after.history.is_safe_until(durable, outbox.safe)

  claim after.is_safe()

  carries_over(before, after)
}

pub proof fn begins_checkpoint(before: State, outbox: Outbox, progress: Progress) {
  after = State { ..before, outbox, progress }
  place = before.layout.checkpoint_place(before.note_copy)

  require before.is_safe()
    and before.progress is none
    and progress.checkpoint.last == before.durable
  require progress.checkpoint.run == before.run
  require progress.stage is :begun and progress.writes == outbox.sent
  require outbox.safe == before.outbox.safe
  require if before.durable > before.landed.last {
    has_saved(outbox, before.landed.note_for(progress.checkpoint), place, outbox.sent)
  } else {
    identical(outbox, before.outbox)
  }

  require every at: Address {
    place.start <= at < place.start + place.size or outbox.agrees_with(before.outbox, at)
  }

  claim after.is_safe()

  carries_over(before, after)
}

// The checkpoint's latest stage has landed.
pub spec fn State.has_landed(self, progress: Progress) -> Bool {
  identical(@progress, some(progress)) and progress.writes <= @outbox.safe
}

// The same store, once it has sent the checkpoint's next stage.
pub spec fn State.after_stage(self, outbox: Outbox, progress: Progress, stage: Stage) -> State {
  State { ..self, outbox, progress: Progress { ..progress, stage, writes: outbox.sent } }
}

pub proof fn overwrites(before: State, outbox: Outbox, progress: Progress) {
  after = before.after_stage(outbox, progress, :overwrites)
  last = progress.checkpoint.last

  require before.is_safe() and before.has_landed(progress) and progress.stage is :begun
  require outbox.safe == before.outbox.safe
  require every at: Address {
    if before.layout.page_at(at) is some(page)
        and before.history.latest_change(page, before.landed.last, last) is some(change)
        and change is :replaced(_) {
      is_result_of(outbox.image.block(at), change) and outbox.wrote_within(at, outbox.sent)
    } else {
      at >= before.layout.ring_start() or outbox.agrees_with(before.outbox, at)
    }
  }

  claim after.is_safe()

  prove every number: Size, page: Page {
    not before.has_placed(number, page) or after.has_placed(number, page)
  } by {
    finds_latest(before.history, page, before.landed.last, last)
  }

  prove every at: Address { not before.awaits(at) or after.awaits(at) } by {
    if before.layout.page_at(at) is some(page) {
      finds_latest(before.history, page, before.landed.last, last)
    }
  }

  carries_over(before, after)
}

pub proof fn sends_copy(before: State, outbox: Outbox, progress: Progress, stage: Stage) {
  after = before.after_stage(outbox, progress, stage)
  place = before.layout.checkpoint_place(
    if stage is :one_copy { before.note_copy.other() } else { before.note_copy }
  )

  require before.is_safe() and before.has_landed(progress)
  require (progress.stage, stage) is (:overwrites, :one_copy) | (:one_copy, :both_copies)
  require outbox.safe == before.outbox.safe
  require has_saved(outbox, progress.checkpoint, place, outbox.sent)
  require every at: Address {
    place.start <= at < place.start + place.size or outbox.agrees_with(before.outbox, at)
  }

  claim after.is_safe()

  carries_over(before, after)
}

pub proof fn finishes(before: State, progress: Progress) {
  after = State { ..before, landed: progress.checkpoint, progress: none, is_open: true }

  require before.is_safe() and before.has_landed(progress) and progress.stage is :both_copies

  claim after.is_safe()

  carries_over(before, after)
}

// The blocks that each step writes to have no write waiting for its notice.
pub proof fn may_send_transaction(state: State, entry: Entry, count: Size) {
  require state.is_safe() and state.is_open and state.has_room_for(count)
  require state.history.allows(entry, state.landed.last, state.layout.pages)
  claim every page, change in entry.changes {
    change is not :added(_) or state.outbox.is_settled(state.layout.page_address(page))
  } by {
    prove state.awaits(state.layout.page_address(page))
  }

  claim every n: Size {
    n >= count or state.outbox.is_settled(state.next_place().address(n))
  } by {
    // Positions within one lap of the log are in different blocks.
    keeps_positions_apart(state.layout)
    prove state.awaits(state.next_place().address(n))
  }
}

pub proof fn may_overwrite(state: State, progress: Progress) {
  last = progress.checkpoint.last

  require state.is_safe() and state.has_landed(progress)

  claim every at: Address {
    at < state.layout.ring_start() or state.outbox.is_settled(at)
  }

  claim every page in 0..state.layout.pages {
    state.history.latest_change(page, state.landed.last, last) is not some(:replaced(_))
      or state.outbox.is_settled(state.layout.page_address(page))
  } by {
    finds_latest(state.history, page, state.landed.last, last)
    prove state.awaits(state.layout.page_address(page))
  }
}

pub proof fn may_send_copy(state: State) {
  require state.is_safe()
  require if state.progress is some(progress) { progress.writes <= state.outbox.safe }
  claim every at: Address {
    at >= state.layout.log_start() or state.outbox.is_settled(at)
  }
}

// A page's place has its last contents, unless those are a replacement that's still in the log.
pub proof fn shows_page(state: State, image: Image, number: Size, page: Page) {
  require state.is_safe() and state.outbox.is_shown_by(image) and page < state.layout.pages
  claim if state.history.last_filling(number, page) is some(change)
      and (change is :added(_) or number <= state.landed.last) {
    change.is_in_place(image, state.layout, page)
  } by {
    prove state.has_placed(number, page)
  }
}
