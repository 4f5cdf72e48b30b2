// For claims: the rules that keep a store safe from a power cut, stated on what the journal has
// sent and what the drive has announced. The journal claims that they always hold, and each of its
// steps has a lemma in safety_steps.stet.
part safety_steps

import ./checkpoints { Checkpoint, Progress, RunId, Stage }
import ./entries { Change, Entry, is_result_of }
import ./history { History, Step, extend, finds_latest, keeps_data_until }
import ./image { Image }
import ./layout { CheckpointCopy, Layout, Page, keeps_positions_apart }
import ./outbox { Outbox }
import ./ring_safety { keeps_records }
import ./sealed
import ./drive { Address, Place, block_bytes }

pub spec data State {
  layout: Layout,
  outbox: Outbox,
  history: History,
  landed: Checkpoint,  // the last checkpoint that was finished or recovered
  durable: Int,
  progress: Progress?,
  run: RunId,
  is_open: Bool,  // whether this run has finished a checkpoint
  note_copy: CheckpointCopy,
}

pub spec fn State.keeps_all_safe(self) -> Bool { @is_safe() and keeps_records(self) }

pub spec fn State.is_safe(self) -> Bool {
  opaque

  @is_ordered()
    and @history.adds_only_unused(@landed.last)
    and @has_pages_placed()
    and @awaits_every_write()
    and @is_of_one_run()
    and @has_entries_logged()
    and @has_copies_saved()
}

// A checkpoint only covers durable transactions, and those have no writes left to wait for.
spec fn State.is_ordered(self) -> Bool {
  opaque
  @history.start.last <= @landed.last <= @durable <= @history.last() <= 1 << 56
    and (if @progress is some(progress) { @landed.last <= progress.checkpoint.last <= @durable })
    and @history.is_safe_until(@durable, @outbox.safe)
    and @history.moves_forward()
}

// Recovery only follows the run that its checkpoint names, so this run logs nothing until one does.
spec fn State.is_of_one_run(self) -> Bool {
  opaque
  (if @progress is some(progress) {
    progress.checkpoint.run == @run and (@is_open or progress.checkpoint.last == @history.last())
  }) and if @is_open { @landed.run == @run } else { @durable == @history.last() }
}

// Every entry since the checkpoint that has landed is still in the log, as it was sent.
spec fn State.has_entries_logged(self) -> Bool {
  opaque
  every number: Size {
    if @is_open and number > @landed.last { @has_logged(number) }
  }
}

pub spec fn State.has_logged(self, number: Size) -> Bool {
  step = @history.step(number) else return true
  start = @history.position_after(number - 1)
  step.entry.run == @run
    and step.entry.number == number
    and step.entry.is_sealed_as(step.blocks)
    and step.end == start + step.blocks.size / block_bytes
    and step.writes > 0
    and @outbox.has_sent(@layout.log_place(start), step.blocks, step.writes)
    and every page, _ in step.entry.changes { page < @layout.pages }
}

// Each copy has the checkpoint that has landed, the note or the next checkpoint, and at most one is
// on its way. The label is never written.
pub spec fn State.has_copies_saved(self) -> Bool {
  opaque
  @has_copy(@note_copy) and @has_copy(@note_copy.other()) and @outbox.last_write(0) == 0
}

pub spec fn State.has_copy(self, which: CheckpointCopy) -> Bool {
  (not @is_open and not @is_replaced(which))
    or has_saved(@outbox, @last_sent(which), @layout.checkpoint_place(which), @saved_within(which))
}

// How many writes have to be safe for this copy to have what it was last sent.
pub spec fn State.saved_within(self, which: CheckpointCopy) -> Size {
  if @is_latest_stage(which) and @progress is some(progress) {
    progress.writes
  } else {
    @outbox.safe
  }
}

// Whether this copy has been sent the checkpoint that's on its way.
pub spec fn State.is_replaced(self, which: CheckpointCopy) -> Bool {
  progress = @progress else return false
  progress.stage is :both_copies or (progress.stage is :one_copy and which != @note_copy)
}

// Whether this copy was sent a note for the checkpoint that's on its way.
spec fn State.was_sent_note(self, which: CheckpointCopy) -> Bool {
  which == @note_copy and @progress is some(progress) and progress.checkpoint.last > @landed.last
}

// What this copy was last sent.
pub spec fn State.last_sent(self, which: CheckpointCopy) -> Checkpoint {
  progress = @progress else return @landed
  if @is_replaced(which) { progress.checkpoint } else { @before_replacing(which) }
}

// What it had before the checkpoint that's on its way last wrote to it.
pub spec fn State.sent_before(self, which: CheckpointCopy) -> Checkpoint {
  if @is_replaced(which) { @before_replacing(which) } else { @landed }
}

// What this copy has while a checkpoint's overwrites are on their way.
spec fn State.before_replacing(self, which: CheckpointCopy) -> Checkpoint {
  if @progress is some(progress) and @was_sent_note(which) {
    @landed.note_for(progress.checkpoint)
  } else {
    @landed
  }
}

// Whether the latest stage is the one that writes to this copy.
pub spec fn State.is_latest_stage(self, which: CheckpointCopy) -> Bool {
  progress = @progress else return false
  match progress.stage {
    :overwrites => false
    :one_copy => which != @note_copy
    :begun => @was_sent_note(which)
    :both_copies => which == @note_copy
  }
}

// Whether this copy has writes that may still be waiting for their notices.
pub spec fn State.is_writing(self, which: CheckpointCopy) -> Bool {
  @is_latest_stage(which) and @progress is some(progress) and progress.writes > @outbox.safe
}

pub spec fn has_saved(outbox: Outbox, checkpoint: Checkpoint, place: Place, writes: Size) -> Bool {
  opaque
  any blocks: List<u8> {
    checkpoint.is_sealed_as(blocks) and outbox.has_sent(place, blocks, writes)
  }
}

// A page's place has its latest durable contents, unless those are still held back in the log. So
// a checkpoint is only saved once every page that it covers has landed.
spec fn State.has_pages_placed(self) -> Bool {
  opaque
  every number: Size {
    every page in 0..@layout.pages { @has_placed(number, page) }
  }
}

pub spec fn State.has_placed(self, number: Size, page: Page) -> Bool {
  if page >= @layout.pages { return true }
  step = @history.step(number) else return true
  change = step.entry.changes.get(page) else return true
  writes = @placed_within(number, step, change) else return true
  at = @layout.page_address(page)
  not @history.leaves_alone(page, number, @durable)
    or (is_result_of(@outbox.image.block(at), change) and @outbox.wrote_within(at, writes))
}

// How many writes have to be safe for this change to be in its page's place. It's none while the
// change is only in the log.
pub spec fn State.placed_within(self, number: Int, step: Step, change: Change) -> Int? {
  match change {
    :freed => none
    :added(_) if step.writes == 0 => none  // An earlier run placed it, and recovery checked it.
    :added(_) => step.writes
    :replaced(_) if number <= @landed.last => @outbox.safe
    :replaced(_) => {
      progress = @progress else return none
      if number > progress.checkpoint.last or progress.stage is :begun { return none }
      if progress.stage is :overwrites { progress.writes } else { @outbox.safe }
    }
  }
}

// Every write that's waiting for its notice is one that a checkpoint or a commit waits for. That's
// why the block isn't written again too soon.
spec fn State.awaits_every_write(self) -> Bool {
  opaque
  every at: Address { @awaits(at) }
}

spec fn State.awaits(self, at: Address) -> Bool {
  @outbox.is_settled(at)
    or @checkpoint_awaits(at)
    or @opening_awaits(at)
    or any number: Size { @commit_awaits(number, at) }
}

spec fn State.checkpoint_awaits(self, at: Address) -> Bool {
  progress = @progress else return false
  @outbox.last_write(at) <= progress.writes
    and if @layout.page_at(at) is some(page) {
      @history.has_data(progress.checkpoint.last, page)
    } else {
      at < @layout.log_start() or at >= @layout.ring_start()
    }
}

// Opening may blank some of the log. Its checkpoint waits for that, and so every commit does.
spec fn State.opening_awaits(self, at: Address) -> Bool {
  not @is_open
    and @layout.log_start() <= at < @layout.pages_start()
    and if @progress is some(progress) { @outbox.last_write(at) <= progress.writes }
}

spec fn State.commit_awaits(self, number: Size, at: Address) -> Bool {
  step = @history.step(number) else return false
  number > @durable
    and @outbox.last_write(at) <= step.writes
    and if @layout.page_at(at) is some(page) {
      step.entry.changes.get(page) is some(:added(_))
    } else {
      any position: Size {
        @history.position_after(number - 1) <= position < step.end
          and at == @layout.log_address(position)
      }
    }
}

// Where the next entry goes.
pub spec fn State.next_place(self) -> Place {
  @layout.log_place(@history.position_after(@history.last()))
}

// The log can take this many more blocks, and keep all that follows the checkpoint that has landed.
pub spec fn State.has_room_for(self, blocks: Int) -> Bool {
  @history.position_after(@history.last()) + blocks - @history.position_after(@landed.last)
    <= @layout.log_blocks
}
