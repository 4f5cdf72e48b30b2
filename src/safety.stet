// For claims: the rules that keep a store safe from a power cut, stated on what the journal has
// sent and what the drive has announced. The journal claims that they always hold, and each of its
// steps has a lemma in safety_steps.stet.
part safety_steps

import ./checkpoints { Checkpoint, Progress }
import ./entries { Change, is_result_of }
import ./history { History, Step, extend, finds_latest, keeps_data_until }
import ./layout { Layout, Page }
import ./outbox { Outbox }
import ./drive { Address }

pub spec data State {
  layout: Layout,
  outbox: Outbox,
  history: History,
  landed: Checkpoint,  // the last checkpoint that was finished or recovered
  durable: Int,
  progress: Progress?,
}

pub spec fn State.is_safe(self) -> Bool {
  opaque

  @is_ordered() and @history.adds_only_unused(@landed.last) and @has_pages_placed()
}

// A checkpoint only covers durable transactions, and those have no writes left to wait for.
spec fn State.is_ordered(self) -> Bool {
  opaque
  @history.start.last <= @landed.last <= @durable <= @history.last() <= 1 << 56
    and (if @progress is some(progress) { @landed.last <= progress.checkpoint.last <= @durable })
    and @history.is_safe_until(@durable, @outbox.safe)
}

// A page's place has its latest durable contents, unless those are still held back in the log. So
// a checkpoint is only saved once every page that it covers has landed.
spec fn State.has_pages_placed(self) -> Bool {
  opaque
  every number: Size {
    every page in 0..@layout.pages { @has_placed(number, page) }
  }
}

spec fn State.has_placed(self, number: Size, page: Page) -> Bool {
  if page >= @layout.pages { return true }
  step = @history.step(number) else return true
  change = step.entry.changes.get(page) else return true
  writes = @placed_within(number, step, change) else return true
  at = @layout.page_address(page)
  not @history.leaves_alone(page, number, @durable)
    or (is_result_of(@outbox.image.block(at), change) and @outbox.wrote_within(at, writes))
}

// How many writes have to be safe for this change to be in its page's place. It's none while the
// change is only in the log.
spec fn State.placed_within(self, number: Int, step: Step, change: Change) -> Int? {
  match change {
    :freed => none
    :added(_) if step.writes == 0 => none  // An earlier run placed it, and recovery checked it.
    :added(_) => step.writes
    :replaced(_) if number <= @landed.last => @outbox.safe
    :replaced(_) => {
      progress = @progress else return none
      if number > progress.checkpoint.last { return none }
      if progress.copies_sent == 0 { progress.writes } else { @outbox.safe }
    }
  }
}
