// For claims: the checkpoint that recovery read, and every transaction since, including those that
// have left the log. It says what the store should be like as of any of them.
part record_history

import ./checkpoints { Checkpoint }
import ./entries { Change, Entry }
import ./layout { Page }
import ./records { Batch, Span }
import ./sealed
import ./space { is_marked }
import ./tape { Tape }

pub spec data History { start: Checkpoint, steps: List<Step> }

pub spec data Step {
  entry: Entry,
  end: Size,  // the position in the log after it
  writes: Size,  // how many writes had been sent once its own had, or 0 if an earlier run sent them
  blocks: List<u8>,  // the entry as it was sent, if this run sent it
}

pub spec fn History.last(self) -> Int { @start.last + @steps.size }

pub spec fn History.step(self, number: Int) -> Step? {
  if @start.last < number <= @last() { @steps[number - @start.last - 1] } else { none }
}

// Where the entry after this transaction's starts.
pub spec fn History.position_after(self, number: Int) -> Size {
  if @step(number) is some(step) { step.end } else { @start.log_position }
}

// What this transaction did to the page.
pub spec fn History.change(self, number: Int, page: Page) -> Change? {
  step = @step(number) else return none
  step.entry.changes.get(page)
}

// Whether the page is in use, once the transactions up to `number` have been applied.
pub spec fn History.has_data(self, number: Int, page: Page) -> Bool {
  decreases max(number - @start.last, 0)

  if number <= @start.last { return is_marked(@start.in_use, page) }
  if @change(number, page) is some(change) {
    change is not :freed
  } else {
    @has_data(number - 1, page)
  }
}

pub spec fn History.follows_on(self, earlier: History) -> Bool {
  @start == earlier.start
    and @steps.size >= earlier.steps.size
    and every i in 0..earlier.steps.size { identical(@steps[i], earlier.steps[i]) }
}

pub spec fn History.then(self, step: Step) -> History {
  History { start: @start, steps: @steps + [step] }
}

// The checkpoint's number, its position in the log and its map all belong to one transaction.
pub spec fn History.has_checkpoint(self, checkpoint: Checkpoint, page_count: Size) -> Bool {
  @start.last <= checkpoint.last <= @last()
    and checkpoint.log_position == @position_after(checkpoint.last)
    and checkpoint.in_use.size == page_count.ceil_div(8)
    and every page in 0..page_count {
      is_marked(checkpoint.in_use, page) == @has_data(checkpoint.last, page)
    }
}

// Whether this may be the next entry, while a recovery could still stop at transaction `from`.
pub spec fn History.allows(self, entry: Entry, from: Size, page_count: Size) -> Bool {
  every page, change in entry.changes {
    page < page_count
      and if change is :added(_) {
        every number: Size { number < from or not @has_data(number, page) }
      } else {
        @has_data(@last(), page)
      }
  }
}

pub spec fn History.moves_forward(self) -> Bool {
  every earlier in @start.last..=@last() {
    every later in earlier..=@last() { @position_after(earlier) <= @position_after(later) }
  }
}

// No transaction after `from` adds a page that has had data since then.
pub spec fn History.adds_only_unused(self, from: Size) -> Bool {
  every number: Size, earlier: Size, page: Page {
    if from <= earlier < number and @change(number, page) is some(:added(_)) {
      not @has_data(earlier, page)
    }
  }
}

// It's `earlier` with one more transaction, which leaves the past as it was.
pub spec fn History.extends(self, earlier: History, entry: Entry) -> Bool {
  @last() == earlier.last() + 1 and every number: Size, page: Page {
    @has_data(number, page)
      == if number > earlier.last() and entry.changes.get(page) is some(change) {
        change is not :freed
      } else {
        earlier.has_data(number, page)
      }
  }
}

pub proof fn extend(history: History, step: Step) {
  claim history.then(step).extends(history, step.entry)

  prove every number: Size, page: Page {
    history.then(step).has_data(number, page)
      == if number > history.last() and step.entry.changes.get(page) is some(change) {
        change is not :freed
      } else {
        history.has_data(number, page)
      }
  }
}

pub proof fn begins(history: History) {
  require history.steps.is_empty()
  claim every number: Size, page: Page {
    history.has_data(number, page) == is_marked(history.start.in_use, page)
  }
}

// None of the transactions after `from`, up to `to`, changed the page.
pub spec fn History.leaves_alone(self, page: Page, from: Int, to: Int) -> Bool {
  every number: Size {
    if from < number <= to { @change(number, page) is none }
  }
}

// A page has data if the last transaction that changed it didn't free it.
pub proof fn keeps_data_until(history: History, to: Size) {
  claim every from: Size, page: Page {
    if from <= to and history.fills(from, page) and history.leaves_alone(page, from, to) {
      history.has_data(to, page)
    }
  }
}

spec fn History.fills(self, number: Int, page: Page) -> Bool {
  @change(number, page) is some(:added(_) | :replaced(_))
}

// The transactions up to this one only wait for the first `safe` writes.
pub spec fn History.is_safe_until(self, last: Int, safe: Size) -> Bool {
  every number: Size {
    if number <= last and @step(number) is some(step) { step.writes <= safe }
  }
}

// The last thing that the transactions after `from`, up to `to`, did to the page.
pub spec fn History.latest_change(self, page: Page, from: Int, to: Int) -> Change? {
  decreases max(to - from, 0)

  if from >= to {
    none
  } else {
    @latest_change(page, from + 1, to) else @change(from + 1, page)
  }
}

pub proof fn finds_latest(history: History, page: Page, from: Int, to: Int) {
  require history.start.last <= from <= to <= 1 << 56
  claim (history.latest_change(page, from, to) is none) == history.leaves_alone(page, from, to)
  claim every number: Size {
    if from < number <= to
        and history.change(number, page) is some(change)
        and history.leaves_alone(page, number, to) {
      history.latest_change(page, from, to) == change
    }
  }

  claim if history.latest_change(page, from, to) is some(:replaced(_)) {
    history.has_data(to, page)
  }

  decreases to - from

  if from < to { finds_latest(history, page, from + 1, to) }
}

// What this transaction put in the page, unless an earlier run put that in its place.
pub spec fn History.filling(self, number: Int, page: Page) -> Change? {
  step = @step(number) else return none
  change = step.entry.changes.get(page) else return none
  if change is :replaced(_) or (change is :added(_) and step.writes > 0) { change } else { none }
}

// The same, if no transaction has changed the page since.
pub spec fn History.last_filling(self, number: Int, page: Page) -> Change? {
  if @leaves_alone(page, number, @last()) { @filling(number, page) } else { none }
}
