// Works out which transactions a drive has kept. It only reads.
//
// A failed read is an `Unreadable`, and what becomes of that depends on the block:
// - If it may hold part of a transaction, it's `Recovered.unreadable`. Unless the loss is accepted,
//   the store is then refused with `Damage.unreadable_block`.
// - If it has the label or the only whole checkpoint, that's `Damage.unreadable_header`.
// - If it's anywhere in the log, it also goes in `LogSearch.unreadable`, for opening to mend.
// - Once the store is open, it just makes a page or a record damaged, as a spoiled block does.
part losses, recovery_rules

import ./backlog { Backlog }
import ./checkpoints { Checkpoint, Number }
import ./drive { Address, Drive, DriveError, Unreadable, read_block }
import ./entries { Entry }
import ./history { History, Step, extend_records }
import ./image { Image, reads_from }
import ./layout { CheckpointCopy, Layout, Page, read_label }
import ./promise { Promise }
import ./records { RecordNumber }
import ./sealed
import ./tape { Tape }

// Something that no power cut could have caused.
pub type Damage =
  | no_label
  | no_checkpoint
  | impossible_entry(Number)
  | lost_transaction(Number)
  | unreadable_block(Address)   // The store can do without it, if the operator accepts the loss.
  | unreadable_header(Address)  // It's in the label, or in the checkpoint's only whole copy.
  | bad_page(Page)
  | bad_record(RecordNumber)

pub Damage is Shown {
  fn text(self) -> LogLine {
    match self {
      :no_label => "this isn't a store, or its label is damaged"
      :no_checkpoint => "both copies of the checkpoint are damaged"
      :impossible_entry(number) => "transaction {number} doesn't fit the store"
      :lost_transaction(number) => "durable transaction {number} is damaged; to drop it and all that follow, run `cabinet recover STORE --accept-loss`"
      :unreadable_block(at) => "block {at} can't be read; try again, or to drop any transaction that needs it and all that follow, run `cabinet recover STORE --accept-loss`"
      :unreadable_header(at) => "block {at} can't be read, and the store can't be opened without it; try again, or use a backup"
      :bad_page(page) => "page {page} is damaged"
      :bad_record(number) => "record {number} is damaged"
    }
  }
}

// An entry that was found whole.
pub data Found {
  entry: Entry,
  end: Size,               // the position in the log after it
  lost_pages: List<Page>,  // its new pages that don't hold what it gave them
}

pub spec fn Found.step(self) -> Step { Step { entry: @entry, end: @end, writes: 0, blocks: [] } }

pub data Recovered {
  layout: Layout,
  checkpoint: Checkpoint,
  source: CheckpointCopy,
  kept: List<Found>,  // the transactions after the checkpoint

  // A block that couldn't be read, and may hold part of a transaction that would have been kept.
  unreadable: Address? = none,
}

// The log, as far as it can be followed from the checkpoint.
data FollowedLog {
  found: List<Found> = [],
  unreadable_pages: Set<Page> = Set(),  // These are new pages, and they count as lost.
  unreadable_entry: Address? = none,    // The next entry may be in this block.
}

spec fn FollowedLog.was_all_readable(self) -> Bool {
  @unreadable_pages.is_empty() and @unreadable_entry is none
}

pub fn Recovered.last(self) -> Int { @checkpoint.last + @kept.size }

pub spec fn Recovered.is_sound(self) -> Bool {
  is_unbroken(@kept, @checkpoint) and @checkpoint.in_use.size == @layout.pages.ceil_div(8)
}

pub spec fn Recovered.history(self) -> History { @history_of_first(@kept.size) }

pub spec fn Recovered.history_of_first(self, count: Size) -> History {
  claim result.start == @checkpoint
  claim if count <= @kept.size {
    result.steps.size == count
      and every i in 0..count { identical(result.steps[i], @kept[i].step()) }
  }

  decreases count

  found = @kept.get(count - 1) else return History { start: @checkpoint, steps: [] }
  @history_of_first(count - 1).then(found.step())
}

// The records that the kept transactions leave. It fails unless they add up.
pub fn Recovered.backlog(self) -> Backlog {
  claim succeeds == @history().rolls_within(@layout.record_bytes)
  claim if succeeds { result.is_left_by(@history(), @checkpoint) }

  if not @checkpoint.records.span.fits(@layout.record_bytes) { fail Damage.no_checkpoint }
  var backlog = Backlog(@checkpoint.records)
  for i, found in @kept {
    invariant @history_of_first(i).rolls_within(@layout.record_bytes)
    invariant backlog.is_left_by(@history_of_first(i), @checkpoint)

    proof extend_records(@history_of_first(i), found.step())
    batch = found.entry.batch else continue
    if not backlog.span.allows(batch, @layout.record_bytes) {
      proof stays_broken(self, i + 1, @kept.size)
      fail Damage.impossible_entry(found.entry.number)
    }

    backlog.add(batch)
  }

  backlog
}

pub fn recover() -> Recovered {
  claim never uses Drive except [Drive.read]
  claim if succeeds {
    result.is_sound() and is_whole(result.kept, result.kept.size)
  }

  // Each page that the kept transactions added, and didn't change again, is in its place.
  claim every image: Image {
    if succeeds and reads_from(image) { has_new_pages(result.kept, image, result.layout) }
  }

  claim every image: Image {
    if succeeds and reads_from(image) { result.unreadable is none }
  }

  // It keeps every durable transaction, and never takes one of them for damage.
  claim every promise: Promise {
    if reads_from(promise.image) and promise.is_kept() {
      if succeeds {
        result.layout == promise.layout
          and result.checkpoint == promise.checkpoint
          and starts_as_promised(result.kept, promise)
      } else {
        fails DriveError or (fails Damage.impossible_entry(number) and number > promise.durable)
      }
    }
  }

  layout = read_layout()

  // This fails if the drive is smaller than its label says, but not if the block is unreadable.
  _ = read_block(layout.total_blocks() - 1) catch Unreadable { .. } { [] }
  (checkpoint, source) = read_checkpoint(layout)
  log = read_log(layout, checkpoint)
  count = longest_whole_prefix(log.found)
  prove every promise: Promise {
    if reads_from(promise.image) and promise.is_kept() { is_whole(log.found, promise.count()) }
  } by {
    durable_prefix_is_whole(log.found, promise)
  }

  unreadable = log.unreadable_after(count, layout)
  Recovered { layout, checkpoint, source, kept: copy log.found[..count], unreadable }
}

// Returns an unreadable block that may be the reason why only `count` transactions are kept. A page
// only counts if nothing but unreadable pages keeps a longer prefix from being whole.
fn FollowedLog.unreadable_after(self, count: Size, layout: Layout) -> Address? {
  claim if result is some(at) {
    at == @unreadable_entry or @unreadable_pages.has(at - layout.pages_start())
  }

  var missing = Set<Page>()
  for found in @found[count..] {
    update_missing(edit missing, found)
    if not @unreadable_pages.has_all(missing) { continue }
    page = missing.keys().first() else break
    return layout.page_address(page)
  }

  @unreadable_entry
}

pub fn read_layout() -> Layout {
  label = read_label() catch Unreadable { at } { fail Damage.unreadable_header(at) }
  label else fail Damage.no_label
}

pub fn read_checkpoint(layout: Layout) -> (Checkpoint, CheckpointCopy) {
  claim if succeeds { result.0.in_use.size == layout.pages.ceil_div(8) }
  claim every promise: Promise {
    if reads_from(promise.image) and promise.layout == layout and promise.has_checkpoint() {
      fails DriveError or (succeeds and result.0 == promise.checkpoint)
    }
  }

  var damage = Damage.no_checkpoint
  first = read_copy(layout, :first, edit damage)
  second = read_copy(layout, :second, edit damage)
  checkpoints.choose(first, second) else fail damage
}

// `damage` is what to report if neither copy is whole. A failed read is worth another try.
fn read_copy(layout: Layout, which: CheckpointCopy, edit damage: Damage) -> Checkpoint? {
  checkpoints.read(layout, which) catch Unreadable { at } {
    damage = :unreadable_header(at)
    none
  }
}

// The entries follow on from the checkpoint, in its run, with no number skipped.
spec fn is_unbroken(log: [Found], checkpoint: Checkpoint) -> Bool {
  every i in 0..log.size {
    log[i].entry.run == checkpoint.run
      and log[i].entry.number == checkpoint.last + i + 1
      and checkpoint.log_position <= log[i].end
      and every earlier in 0..i { log[earlier].end <= log[i].end }
  }
}

fn read_log(layout: Layout, checkpoint: Checkpoint) -> FollowedLog {
  claim if succeeds { is_unbroken(result.found, checkpoint) }
  claim every image: Image {
    if succeeds and reads_from(image) { result.was_all_readable() }
  }

  claim every image: Image {
    if succeeds and reads_from(image) {
      every found in result.found { found.was_checked(image, layout) }
    }
  }

  claim every promise: Promise {
    if is_reading(promise, layout, checkpoint) {
      if succeeds {
        starts_as_promised(result.found, promise)
      } else {
        fails DriveError or (fails Damage.impossible_entry(number) and number > promise.durable)
      }
    }
  }

  var log = FollowedLog {}, position = checkpoint.log_position
  loop {
    invariant is_unbroken(log.found, checkpoint)
      and position == (log.found.last()?.end else checkpoint.log_position)
    invariant every image: Image {
      if reads_from(image) {
        log.was_all_readable() and every found in log.found { found.was_checked(image, layout) }
      }
    }

    invariant every promise: Promise {
      if is_reading(promise, layout, checkpoint) {
        (every i in 0..min(log.found.size, promise.count()) {
          promise.is_entry(i, log.found[i].entry)
        })
          and (log.found.size >= promise.count()
            or (promise.has_entry(checkpoint.last + log.found.size + 1)
              and position == promise.history.position_after(checkpoint.last + log.found.size)))
      }
    }

    number = checkpoint.last + log.found.size + 1
    next = entries.read(layout, position) catch Unreadable { at } {
      if entries.may_start_at(layout, position, checkpoint.run, number) {
        log.unreadable_entry = at
      }

      none
    }

    (entry, end) = next else break
    if entry.run != checkpoint.run or entry.number != number { break }

    // This is how it's known that no durable entry is impossible.
    prove every promise: Promise {
      if is_reading(promise, layout, checkpoint) and number <= promise.durable {
        every page, _ in entry.changes { page < layout.pages }
      }
    }

    lost_pages = lost_pages_of(layout, entry, edit log.unreadable_pages)
    log.found.push(Found { entry, end, lost_pages })
    position = end
  }

  log
}

fn lost_pages_of(layout: Layout, entry: Entry, edit unreadable: Set<Page>) -> List<Page> {
  claim every image: Image {
    if reads_from(image) { identical(unreadable, old unreadable) }
  }

  claim every image: Image {
    if succeeds and reads_from(image) {
      every page: Page { result.has(page) == is_lost(entry, page, image, layout) }
    }
  }

  claim if fails Damage.impossible_entry(number) {
    number == entry.number and any page, _ in entry.changes { page >= layout.pages }
  }

  var lost = List<Page>()
  for page, change in entry.changes {
    invariant every image: Image {
      if reads_from(image) {
        identical(unreadable, old unreadable) and every other: Page {
          lost.has(other) == (not _rest.has(other) and is_lost(entry, other, image, layout))
        }
      }
    }

    if page >= layout.pages { fail Damage.impossible_entry(entry.number) }
    :added(checksum) = change else continue
    contents = entries.read_page(layout, page) catch Unreadable { .. } {
      _ = unreadable.add(page)
      none
    }

    is_there = contents is some(found) and sealed.checksum(found) == checksum
    if not is_there { lost.push(page) }
  }

  lost
}

// Keeping the first `count` transactions would leave this page without its contents. A page that a
// later one of them replaced or freed doesn't need its first contents, and may rightly have lost
// them to an overwrite.
spec fn is_missing(log: [Found], count: Int, page: Page) -> Bool {
  latest = log.get(count - 1) else return false
  latest.lost_pages.has(page)
    or (not latest.entry.changes.has(page) and is_missing(log, count - 1, page))
}

spec fn is_whole(log: [Found], count: Int) -> Bool {
  every page: Page { not is_missing(log, count, page) }
}

fn longest_whole_prefix(log: [Found]) -> Size {
  claim result <= log.size and is_whole(log, result)
  claim every longer in result + 1..=log.size { not is_whole(log, longer) }

  var missing = Set<Page>(), longest = 0
  for i, found in log {
    // `missing` is what the store would lack if recovery stopped just before this entry.
    invariant every page: Page { missing.has(page) == is_missing(log, i, page) }

    update_missing(edit missing, found)
    if missing.is_empty() { longest = i + 1 }
  }

  longest
}

fn update_missing(edit missing: Set<Page>, found: Found) {
  claim every page: Page {
    missing.has(page)
      == (found.lost_pages.has(page)
        or ((old missing).has(page) and not found.entry.changes.has(page)))
  }

  for page, _ in found.entry.changes { _ = missing.swap_remove(page) }
  missing.extend(found.lost_pages)
}
