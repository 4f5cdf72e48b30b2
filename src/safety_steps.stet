// Each of the journal's steps keeps the store safe. A lemma's `require` lines say what the step
// does.
part of safety

pub proof fn resumes(state: State) {
  require state.landed == state.history.start and state.progress is none
  require state.durable == state.history.last() and state.history.is_safe_until(state.durable, 0)
  require state.history.last() <= 1 << 56
  require state.history.adds_only_unused(state.landed.last)
  claim state.is_safe()
}

pub proof fn appends(before: State, outbox: Outbox, step: Step) {
  after = State { ..before, outbox, history: before.history.then(step) }

  require before.is_safe()
    and before.history.allows(step.entry, before.landed.last, before.layout.pages)
  require outbox.safe == before.outbox.safe and step.writes == outbox.sent
  require before.history.last() < 1 << 56
  require every page in 0..before.layout.pages {
    at = before.layout.page_address(page)
    if step.entry.changes.get(page) is some(change) and change is :added(_) {
      is_result_of(outbox.image.block(at), change) and outbox.wrote_within(at, step.writes)
    } else {
      outbox.agrees_with(before.outbox, at)
    }
  }

  claim after.is_safe()

  extend(before.history, step)
  keeps_data_until(before.history, before.landed.last)
  prove after.is_ordered()
  prove after.history.adds_only_unused(after.landed.last)
  prove every number: Size {
    every page in 0..after.layout.pages { after.has_placed(number, page) }
  } by {
    prove before.has_placed(number, page)
  }
}

pub proof fn takes_notices(before: State, outbox: Outbox, durable: Int) {
  after = State { ..before, outbox, durable }

  require before.is_safe()
  require outbox.safe >= before.outbox.safe
  require every at: Address { outbox.agrees_with(before.outbox, at) }
  require before.durable <= durable <= after.history.last()
  require after.history.is_safe_until(durable, outbox.safe)

  claim after.is_safe()

  prove every number: Size {
    every page in 0..after.layout.pages { after.has_placed(number, page) }
  } by {
    prove before.has_placed(number, page)
  }
}

pub proof fn overwrites(before: State, outbox: Outbox, progress: Progress) {
  after = State { ..before, outbox, progress }

  require before.is_safe()
    and before.progress is none
    and progress.checkpoint.last == before.durable
  require progress.copies_sent == 0 and progress.writes == outbox.sent
  require outbox.safe == before.outbox.safe
  require every page in 0..before.layout.pages {
    at = before.layout.page_address(page)
    if before.history.latest_change(page, before.landed.last, before.durable) is some(change)
        and change is :replaced(_) {
      is_result_of(outbox.image.block(at), change) and outbox.wrote_within(at, outbox.sent)
    } else {
      outbox.agrees_with(before.outbox, at)
    }
  }

  claim after.is_safe()

  prove every number: Size {
    every page in 0..after.layout.pages { after.has_placed(number, page) }
  } by {
    prove before.has_placed(number, page)
    finds_latest(before.history, page, before.landed.last, before.durable)
  }
}

pub proof fn sends_copy(before: State, outbox: Outbox, progress: Progress) {
  after = State {
    ..before,
    outbox,
    progress: Progress { ..progress, copies_sent: progress.copies_sent + 1, writes: outbox.sent },
  }

  require before.is_safe()
    and identical(before.progress, some(progress))
    and progress.writes <= before.outbox.safe
  require progress.copies_sent < 2
  require outbox.safe == before.outbox.safe
  require every at: Address {
    at < before.layout.log_start() or outbox.agrees_with(before.outbox, at)
  }

  claim after.is_safe()

  prove every number: Size {
    every page in 0..after.layout.pages { after.has_placed(number, page) }
  } by {
    prove before.has_placed(number, page)
  }
}

pub proof fn finishes(before: State, progress: Progress) {
  require before.is_safe()
    and identical(before.progress, some(progress))
    and progress.writes <= before.outbox.safe
  require progress.copies_sent >= 2
  claim State { ..before, landed: progress.checkpoint, progress: none }.is_safe()

  after = State { ..before, landed: progress.checkpoint, progress: none }
  prove every number: Size {
    every page in 0..after.layout.pages { after.has_placed(number, page) }
  } by {
    prove before.has_placed(number, page)
  }
}
