// What the journal's claims say about the blocks that it has sent, and the lemmas that they need.
part of journal

// How many writes have to be safe for this change to be in its page's place. It's none while the
// change is only in the log.
spec fn Journal.placed_within(self, number: Int, step: Step, change: Change) -> Int? {
  match change {
    :freed => none
    :added(_) if step.writes == 0 => none  // An earlier run placed it, and recovery checked it.
    :added(_) if number > @checkpointed + @safe_count => step.writes
    :added(_) => @outbox.safe
    :replaced(_) if number <= @checkpointed => @outbox.safe
    :replaced(_) => {
      progress = @progress else return none
      if number > progress.checkpoint.last { return none }
      if progress.copies_sent == 0 { progress.writes } else { @outbox.safe }
    }
  }
}

spec fn Journal.has_placed(self, number: Size, page: Page) -> Bool {
  step = @history.step(number) else return true
  change = step.entry.changes.get(page) else return true
  writes = @placed_within(number, step, change) else return true
  at = @layout.page_address(page)
  not @history.leaves_alone(page, number, @checkpointed + @safe_count)
    or (is_result_of(@outbox.image.block(at), change) and @outbox.wrote_within(at, writes))
}

proof fn latest_change_is_last(log: [Logged], from: Size, page: Page) {
  claim if latest_change(log, from, page) is some(change) {
    any i in from..log.size {
      log[i].entry.changes.get(page) == change
        and every later in i + 1..log.size { not log[later].entry.changes.has(page) }
    }
  } else {
    every i in from..log.size { not log[i].entry.changes.has(page) }
  }

  decreases max(log.size - from, 0)

  if from < log.size { latest_change_is_last(log, from + 1, page) }
}

// What `overwrite_pages` takes for a page's latest durable change agrees with the history.
spec fn Journal.agrees_on_latest(self, page: Page) -> Bool {
  durable = @checkpointed + @safe_count
  latest = latest_change(@log[..@safe_count], 0, page)
  (latest is not some(:replaced(_)) or @history.has_data(durable, page)) and every number: Size {
    if number <= durable
        and @history.change(number, page) is some(change)
        and @history.leaves_alone(page, number, durable) {
      if number <= @checkpointed { latest is none } else { latest == change }
    }
  }
}

proof fn finds_latest(journal: Journal, page: Page) {
  claim journal.agrees_on_latest(page)

  (log, first) = (journal.log[..journal.safe_count], journal.checkpointed + 1)
  latest_change_is_last(log, 0, page)
  prove every i in 0..log.size {
    journal.history.change(first + i, page) == log[i].entry.changes.get(page)
  }

  prove every number in first..first + log.size {
    journal.history.change(number, page) == log[number - first].entry.changes.get(page)
  }

  prove every i in 0..log.size {
    if log[i].entry.changes.get(page) is some(:replaced(_))
        and journal.history.leaves_alone(page, first + i, journal.durable()) {
      journal.history.has_data(journal.durable(), page)
    }
  } by {
    keeps_data(journal.history, page, first + i, journal.durable())
  }
}
