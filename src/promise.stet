// For claims: what a power cut has to leave on a drive for recovery to keep the durable
// transactions. recovery.stet proves that it's enough, and survival.stet that it's always left.
import ./checkpoints { Checkpoint, choose, is_damaged }
import ./entries { Entry }
import ./history { History }
import ./image { Image }
import ./layout { CheckpointCopy, Layout }

pub spec data Promise {
  image: Image,
  layout: Layout,
  first: Checkpoint?,  // what each copy holds, unless it's damaged
  second: Checkpoint?,
  checkpoint: Checkpoint,  // the one that recovery will use
  history: History,
  durable: Size,
}

pub spec fn Promise.is_kept(self) -> Bool {
  @layout.is_label_of(@image) and @has_checkpoint() and @has_log()
}

pub spec fn Promise.has_checkpoint(self) -> Bool {
  shows_copy(@image, @layout, :first, @first)
    and shows_copy(@image, @layout, :second, @second)
    and choose(@first, @second) is some((chosen, _))
    and chosen == @checkpoint
}

spec fn shows_copy(image: Image, layout: Layout, which: CheckpointCopy, held: Checkpoint?) -> Bool {
  if held is some(whole) {
    whole.is_in(image, layout, which)
  } else {
    is_damaged(image, layout, which)
  }
}

pub spec fn Promise.has_log(self) -> Bool {
  @checkpoint.last <= @durable
    and @checkpoint.log_position == @history.position_after(@checkpoint.last)
    and every number: Size {
      if @checkpoint.last < number <= @durable { @has_entry(number) and @has_new_pages(number) }
    }
}

pub spec fn Promise.has_entry(self, number: Size) -> Bool {
  step = @history.step(number) else return false
  step.entry.run == @checkpoint.run
    and step.entry.number == number
    and step.entry.is_in(@image, @layout, @history.position_after(number - 1), step.end)
    and every page, _ in step.entry.changes { page < @layout.pages }
}

// Each page that the transaction added is in its place, unless a later durable one has changed it.
pub spec fn Promise.has_new_pages(self, number: Size) -> Bool {
  every page: Size {
    if @history.change(number, page) is some(change)
        and change is :added(_)
        and @history.leaves_alone(page, number, @durable) {
      change.is_in_place(@image, @layout, page)
    }
  }
}

// How many durable transactions follow the checkpoint.
pub spec fn Promise.count(self) -> Int { @durable - @checkpoint.last }

// This is the entry of the transaction that's `index` places along from the first of those.
pub spec fn Promise.is_entry(self, index: Int, entry: Entry) -> Bool {
  @history.step(@checkpoint.last + index + 1) is some(step) and entry == step.entry
}
