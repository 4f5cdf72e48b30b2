// Each of the journal's steps keeps the store safe. A lemma's `require` lines say what the step
// does.
part of safety

pub proof fn resumes(state: State) {
  require state.landed == state.history.start and state.progress is none
  require state.durable == state.history.last() and state.history.is_safe_until(state.durable, 0)
  require state.history.last() <= 1 << 56 and state.history.moves_forward()
  require every at: Address { state.outbox.is_settled(at) }
  require state.history.adds_only_unused(state.landed.last)
  claim state.is_safe()
}

pub proof fn appends(before: State, outbox: Outbox, step: Step) {
  after = State { ..before, outbox, history: before.history.then(step) }
  count = step.end - before.history.position_after(before.history.last())

  require before.is_safe()
    and before.history.allows(step.entry, before.landed.last, before.layout.pages)
  require outbox.safe == before.outbox.safe and step.writes == outbox.sent
  require before.history.last() < 1 << 56
  require count >= 0 and before.has_room_for(count)
  require every at: Address {
    if before.layout.page_at(at) is some(page)
        and step.entry.changes.get(page) is some(change)
        and change is :added(_) {
      is_result_of(outbox.image.block(at), change) and outbox.wrote_within(at, step.writes)
    } else {
      outbox.agrees_with(before.outbox, at) or before.next_place().covers(at, count)
    }
  }

  claim after.is_safe()

  extend(before.history, step)
  keeps_data_until(before.history, before.landed.last)
  prove after.is_ordered()
  prove after.history.adds_only_unused(after.landed.last)
  prove every number: Size {
    every page in 0..after.layout.pages { after.has_placed(number, page) }
  } by {
    prove before.has_placed(number, page)
  }

  prove every at: Address { after.awaits(at) } by {
    prove before.awaits(at)
    prove every number: Size {
      if before.commit_awaits(number, at) and outbox.agrees_with(before.outbox, at) {
        after.commit_awaits(number, at)
      }
    }

    prove outbox.agrees_with(before.outbox, at)
        or after.commit_awaits(after.history.last(), at) by {
      prove every n: Size {
        if n < count {
          before.next_place().address(n) == before.layout.log_address(step.end - count + n)
        }
      }
    }
  }
}

pub proof fn takes_notices(before: State, outbox: Outbox, durable: Int) {
  after = State { ..before, outbox, durable }

  require before.is_safe()
  require outbox.safe >= before.outbox.safe
  require every at: Address { outbox.agrees_with(before.outbox, at) }
  require before.durable <= durable <= after.history.last()
  require after.history.is_safe_until(durable, outbox.safe)

  claim after.is_safe()

  prove every number: Size {
    every page in 0..after.layout.pages { after.has_placed(number, page) }
  } by {
    prove before.has_placed(number, page)
  }

  prove every at: Address { after.awaits(at) } by { prove before.awaits(at) }
}

pub proof fn overwrites(before: State, outbox: Outbox, progress: Progress) {
  after = State { ..before, outbox, progress }

  require before.is_safe()
    and before.progress is none
    and progress.checkpoint.last == before.durable
  require progress.copies_sent == 0 and progress.writes == outbox.sent
  require outbox.safe == before.outbox.safe
  require every at: Address {
    if before.layout.page_at(at) is some(page)
        and before.history.latest_change(page, before.landed.last, before.durable) is some(change)
        and change is :replaced(_) {
      is_result_of(outbox.image.block(at), change) and outbox.wrote_within(at, outbox.sent)
    } else {
      outbox.agrees_with(before.outbox, at)
    }
  }

  claim after.is_safe()

  prove every number: Size {
    every page in 0..after.layout.pages { after.has_placed(number, page) }
  } by {
    prove before.has_placed(number, page)
    finds_latest(before.history, page, before.landed.last, before.durable)
  }

  prove every at: Address { after.awaits(at) } by {
    prove before.awaits(at)
    if before.layout.page_at(at) is some(page) {
      finds_latest(before.history, page, before.landed.last, before.durable)
    }
  }
}

pub proof fn sends_copy(before: State, outbox: Outbox, progress: Progress) {
  after = State {
    ..before,
    outbox,
    progress: Progress { ..progress, copies_sent: progress.copies_sent + 1, writes: outbox.sent },
  }

  require before.is_safe()
    and identical(before.progress, some(progress))
    and progress.writes <= before.outbox.safe
  require progress.copies_sent < 2
  require outbox.safe == before.outbox.safe
  require every at: Address {
    at < before.layout.log_start() or outbox.agrees_with(before.outbox, at)
  }

  claim after.is_safe()

  prove every number: Size {
    every page in 0..after.layout.pages { after.has_placed(number, page) }
  } by {
    prove before.has_placed(number, page)
  }

  prove every at: Address { after.awaits(at) } by { prove before.awaits(at) }
}

pub proof fn finishes(before: State, progress: Progress) {
  require before.is_safe()
    and identical(before.progress, some(progress))
    and progress.writes <= before.outbox.safe
  require progress.copies_sent >= 2
  claim State { ..before, landed: progress.checkpoint, progress: none }.is_safe()

  after = State { ..before, landed: progress.checkpoint, progress: none }
  prove every number: Size {
    every page in 0..after.layout.pages { after.has_placed(number, page) }
  } by {
    prove before.has_placed(number, page)
  }

  prove every at: Address { after.awaits(at) } by { prove before.awaits(at) }
}

// The blocks that each step writes to have no write waiting for its notice.
pub proof fn may_append(state: State, entry: Entry, count: Size) {
  require state.is_safe() and state.has_room_for(count)
  require state.history.allows(entry, state.landed.last, state.layout.pages)
  claim every page, change in entry.changes {
    change is not :added(_) or state.outbox.is_settled(state.layout.page_address(page))
  } by {
    prove state.awaits(state.layout.page_address(page))
  }

  claim every n: Size {
    n >= count or state.outbox.is_settled(state.next_place().address(n))
  } by {
    keeps_positions_apart(state.layout)
    prove state.awaits(state.next_place().address(n))
  }
}

pub proof fn may_overwrite(state: State) {
  require state.is_safe() and state.progress is none
  claim every page in 0..state.layout.pages {
    state.history.latest_change(page, state.landed.last, state.durable) is not some(:replaced(_))
      or state.outbox.is_settled(state.layout.page_address(page))
  } by {
    finds_latest(state.history, page, state.landed.last, state.durable)
    prove state.awaits(state.layout.page_address(page))
  }
}

pub proof fn may_send_copy(state: State) {
  require state.is_safe()
    and state.progress is some(progress)
    and progress.writes <= state.outbox.safe
  claim every at: Address {
    at >= state.layout.log_start() or state.outbox.is_settled(at)
  } by {
    prove state.awaits(at)
  }
}
