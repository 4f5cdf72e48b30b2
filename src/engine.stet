// The storage engine: numbered pages and a rolling history of records, changed by transactions that
// are kept in order.
part engine_records

import ./checkpoints { Number, RunId }
import ./drive { Address, Drive, DriveError }
import ./entries { Change, Contents, Draft, Entry, Prepared, is_recorded }
import ./history { History, begins, extend, rolls_forward }
import ./image { Image, reads_from }
import ./journal { Journal }
import ./layout { Page }
import ./reader { Cursor, Reader }
import ./records { Batch, RecordNumber, RecordText, Span }
import ./recovery { Damage, Recovered }
import ./ring_safety { has_earlier_segments, leaves_ring }
import ./space { Space, Use }
import ./tape { Tape }

// A request that was turned down. The store and the open transaction are as they were.
pub type Refusal =
  | no_such_page(Page)
  | beyond_last_page(highest: Page)
  | full
  | too_large_for_log(blocks: Size)
  | too_large_for_room(bytes: Size)

pub Refusal is Shown {
  fn text(self) -> LogLine {
    match self {
      :no_such_page(page) => "page {page} isn't in use"
      :beyond_last_page(highest) => "the store's highest page is {highest}"
      :full => "the store is full"
      :too_large_for_log(blocks) => "the transaction needs {blocks} blocks, and the log has fewer"
      :too_large_for_room(bytes) => "the transaction's records would cost {bytes} bytes, and the store's room for records is less"
    }
  }
}

pub type Engine {
  pub readonly journal: Journal,
  space: Space,
  draft: Draft = Draft {},    // the open transaction
  oldest: Reader = Reader(),  // for the records that roll off
}
  claim every page, drafted in @draft.edits {
    if drafted is :add(_) {
      @space.pages.get(page) is some(:reserved)
    } else {
      @space.is_live(page)
    }
  }
  // The open transaction's records follow on from the committed ones.
  claim if @draft.batch is some(batch) { @journal.backlog.span.next.leads_to(batch) }
  claim @journal.is_open
  // A page stays taken while it has data as of any transaction that a recovery could stop at, from
  // the checkpoint that has landed onward.
  claim @space.pages.size == @journal.layout.pages
  claim follows(@space, @journal.history, @journal.landed.last)

spec fn follows(space: Space, history: History, from: Number) -> Bool {
  (every page in 0..space.pages.size {
    every number: Number {
      if number >= from {
        space.pages[page].has_data_at(number) == history.has_data(number, page)
      }
    }
  })
    and every use in space.pages {
      match use {
        :live(since) => since <= history.last()
        :freed(_, until) => until <= history.last()
        else => true
      }
    }
}

// Recovers the store. The last transaction that it kept is `journal.committed()`. If a durable one
// is known to be lost, or a failed read may have cost any, it fails and changes nothing, unless
// that's accepted.
pub fn Engine.open(accepts_loss: Bool = false) -> Engine {
  // An earlier run's writes may still be in a cache, and their notices went with that run.
  claim before recovery.recover() { Drive.flush returned _ }
  claim Drive.flush.calls.size <= 1

  // Nothing is written over a loss that hasn't been accepted.
  claim never uses Drive.write except [Engine.resume]
  claim before Engine.resume(_, _) {
    accepts_loss or any recovery.search_log(found, skips_entries) returned search {
      not skips_entries and recovery.find_loss(found, search) is none
    }
  }

  Drive.flush()
  recovered = recovery.recover()
  search = recovery.search_log(recovered, accepts_loss)
  if not accepts_loss and recovery.find_loss(recovered, search) is some(loss) { fail loss }
  Engine.resume(recovered, search.unreadable)
}

// Takes over what recovery kept, mends the log's unreadable blocks, and saves a checkpoint.
fn Engine.resume(recovered: Recovered, unreadable: Set<Address>) -> Engine {
  proved require recovered.is_sound()

  var space = Space(recovered.layout.pages, recovered.checkpoint.in_use)
  proof begins(recovered.history_of_first(0))
  for i, found in recovered.kept {
    invariant space.pages.size == recovered.layout.pages
    invariant follows(space, recovered.history_of_first(i), recovered.checkpoint.last)
    invariant recovered.history_of_first(i).adds_only_unused(recovered.checkpoint.last)

    if not is_possible(space, found.entry) { fail Damage.impossible_entry(found.entry.number) }
    proof extend(recovered.history_of_first(i), found.step())
    apply(edit space, found.entry)
  }

  // This run's entries won't be followed until a checkpoint names it, so there's always one to
  // save.
  run: RunId = Random.bytes(8).load_le64(0)
  var journal = Journal.resume(recovered, run)
  if not unreadable.is_empty() { journal.blank_spare_blocks(unreadable) }
  journal.begin_checkpoint(space.in_use_at(journal.durable()))
  while not journal.advance_checkpoint() { journal.listen(wait: true) }
  space.release(journal.checkpointed)
  Engine { journal, space }
}

fn is_possible(space: Space, entry: Entry) -> Bool {
  every page, change in entry.changes {
    if change is :added(_) {
      space.pages.get(page) is some(:vacant | :reserved)
    } else {
      space.is_live(page)
    }
  }
}

fn apply(edit space: Space, entry: Entry) {
  proved require is_possible(space, entry)
  claim space.pages.size == old space.pages.size and every page in 0..space.pages.size {
    space.pages[page] == changed((old space.pages)[page], entry.changes.get(page), entry.number)
  }

  for page, change in entry.changes {
    invariant space.pages.size == old space.pages.size and every other in 0..space.pages.size {
      space.pages[other]
        == if _rest.has(other) {
          (old space.pages)[other]
        } else {
          changed((old space.pages)[other], entry.changes.get(other), entry.number)
        }
    }

    match change {
      :added(_) => space.fill(page, entry.number)
      :replaced(_) => {}
      :freed => space.free(page, entry.number)
    }
  }
}

spec fn changed(use: Use, change: Change?, number: Number) -> Use {
  match (use, change) {
    (_, some(:added(_))) => :live(number)
    (:live(since), some(:freed)) => :freed(since, number)
    else => use
  }
}

// Whether the page is in use, as the open transaction sees it.
pub fn Engine.has(self, page: Page) -> Bool {
  if @draft.edits.get(page) is some(drafted) { drafted is not :free } else { @space.is_live(page) }
}

pub fn Engine.has_uncommitted_edits(self) -> Bool {
  not @draft.edits.is_empty() or @draft.batch is not none
}

// Returns the page as the open transaction sees it, or none if it isn't in use.
pub fn Engine.get(self, page: Page) -> List<u8>? {
  // I read what I last wrote: in the open transaction, or else in the last that changed the page.
  claim match @draft.edits.get(page) {
    some(:add(contents) | :replace(contents)) => succeeds and result == contents
    some(:free) => succeeds and result is none
    none => if succeeds {
      (result is not none)
        == (page < @journal.layout.pages
          and @journal.history.has_data(@journal.history.last(), page))
    }
  }

  claim every image: Image, number: Number {
    if not @draft.edits.has(page)
        and @has(page)
        and @journal.outbox.is_shown_by(image)
        and reads_from(image)
        and @journal.history.last_filling(number, page) is some(change) {
      fails DriveError or (succeeds and result is some(contents) and change.gives(contents))
    }
  }

  if not @has(page) { return none }
  if @draft.edits.get(page) is some(:add(contents) | :replace(contents)) { return copy contents }
  contents = @journal.read(page) else fail Damage.bad_page(page)
  contents
}

// Puts the contents in an unused page. If only freed pages are left, it waits until one is safe.
pub fn Engine.add(edit self, take contents: Contents) -> Page {
  // It never takes a page that's in use, whether by a put or otherwise, committed or not.
  claim if succeeds {
    not (old @draft.edits).has(result)
      and not (old @journal.history).has_data(old @journal.history.last(), result)
  }

  loop {
    if @space.reserve() is some(page) {
      @draft.edits[page] = :add(contents)
      return page
    }

    if not @space.has_freed_pages() { fail Refusal.full }
    @work_toward_checkpoint()
  }
}

pub fn Engine.set(edit self, page: Page, take contents: Contents) {
  if not @has(page) { fail Refusal.no_such_page(page) }
  @fill(page, contents)
}

// Puts the contents in this page, in use or not. If an earlier transaction freed it, this waits
// until no power cut could bring it back. A free by the open transaction just gives way to a
// replacement.
pub fn Engine.put(edit self, page: Page, take contents: Contents) {
  // It's only refused if the store has no such page. Otherwise nothing but the drive can stop it.
  claim if page < old @journal.layout.pages {
    succeeds or fails DriveError
  } else {
    fails Refusal.beyond_last_page(highest) and highest == old @journal.layout.pages - 1
  }

  // It drafts the contents, which is what `get` then returns, and no other edit.
  claim if succeeds {
    @draft.edits.get(page) is some(:add(drafted) | :replace(drafted)) and drafted == old contents
  }

  claim every other: Page {
    (other == page and succeeds)
      or (@draft.edits.get(other) == (old @draft.edits).get(other)
        and @has(other) == (old self).has(other))
  }

  claim identical(@journal.history, old @journal.history) and @draft.batch == old @draft.batch

  // An unused page is filled as `add` fills one, so its contents stay out of the log.
  claim if succeeds {
    (@draft.edits.get(page) is some(:add(_)))
      == not @journal.history.has_data(@journal.history.last(), page)
  }

  if page >= @space.pages.size { fail Refusal.beyond_last_page(@space.pages.size - 1) }
  while @space.pages[page] is :freed(_, _) { @work_toward_checkpoint() }
  if @space.pages[page] is :vacant { @space.reserve_page(page) }
  @draft.may_list = true
  @fill(page, contents)
}

// A page that's only reserved has no data to replace, even if the open transaction has filled it.
fn Engine.fill(edit self, page: Page, take contents: Contents) {
  proved require @space.pages.get(page) is some(:live(_) | :reserved)

  @draft.edits[page] = if @space.is_live(page) { :replace(contents) } else { :add(contents) }
}

pub fn Engine.free(edit self, page: Page) {
  if not @has(page) { fail Refusal.no_such_page(page) }
  if @space.is_live(page) {
    @draft.edits[page] = :free
  } else {
    _ = @draft.edits.swap_remove(page)
    @space.cancel_reservation(page)
  }
}

pub fn Engine.abort(edit self) {
  for page, drafted in @draft.edits {
    if drafted is :add(_) { @space.cancel_reservation(page) }
  }

  @draft.clear()
}

// Commits the open transaction for ordering alone: it's only ever kept whole, and along with all
// the earlier ones. This waits for the drive only if the log is full.
pub fn Engine.commit(edit self) -> Number {
  // A page that's written at once has no data that any recovery could need.
  claim before Journal.send_transaction(_, transaction) {
    every page, _ in transaction.new_pages { (old @space.pages).get(page) is some(:reserved) }
  }

  // The transaction gets the next number, and has just the open transaction's edits.
  claim if succeeds {
    result == old @journal.history.last() + 1
      and result == @journal.history.last()
      and every page: Page {
        is_recorded((old @draft.edits).get(page), @journal.history.change(result, page))
      }
  }

  // It has just its records too, and they stay as they were given.
  claim if succeeds {
    @journal.history.batch(result) == old @draft.batch and @draft.batch is none
  }

  claim every tape: Tape {
    if succeeds and (old self).is_on(tape) { @is_on(tape) }
  }

  transaction = @prepare_to_fit()
  number = transaction.entry.number
  @log_transaction(transaction)
  @poll()
  number
}

// Prepares the open transaction, and makes room for it in the log. More may become durable during
// that wait, and the entry has to say so, so it's then prepared again.
fn Engine.prepare_to_fit(edit self) -> Prepared {
  loop {
    invariant identical(@journal.history, old @journal.history) and identical(@draft, old @draft)
    invariant @oldest == old @oldest

    transaction = @journal.prepare(@draft)
    blocks = transaction.log_blocks()
    if blocks > @journal.layout.log_blocks { fail Refusal.too_large_for_log(blocks) }
    if @journal.has_room_for(transaction) { return transaction }
    while not @journal.has_room_for(transaction) {
      invariant identical(@journal.history, old @journal.history) and identical(@draft, old @draft)
      invariant @oldest == old @oldest

      @work_toward_checkpoint()
    }
  }
}

fn Engine.log_transaction(edit self, take transaction: Prepared) {
  require @journal.has_room_for(transaction)

  // This is checked as it runs, since where the oldest record starts was read from the drive.
  require transaction.entry.batch is not some(batch)
    or @journal.backlog.span.may_roll_to(batch.span, @journal.layout.record_bytes)
  proved require transaction.entry.batch == @draft.batch
  proved require transaction.entry.run == @journal.run
  proved require transaction.entry.number == @journal.committed() + 1
  proved require transaction.entry.durable == @journal.durable()
  proved require every page: Page {
    is_recorded(@draft.edits.get(page), transaction.entry.changes.get(page))
  }

  claim @journal.history.last() == transaction.entry.number
  claim every page: Page {
    @journal.history.change(transaction.entry.number, page) == transaction.entry.changes.get(page)
  }

  claim @journal.history.batch(transaction.entry.number) == transaction.entry.batch
  claim @draft.batch is none and @oldest == old @oldest
  claim @journal.history.takes_in(old @journal.history, transaction.entry)

  apply(edit @space, transaction.entry)
  @draft.clear()
  @journal.send_transaction(transaction)
}

// Waits until this transaction, and so every earlier one, would survive a power cut.
pub fn Engine.wait_until_durable(edit self, number: Number) {
  require number <= @journal.committed()
  claim if succeeds { @journal.durable() >= number }
  claim identical(@journal.history, old @journal.history)

  while @journal.durable() < number { @listen(wait: true) }
}

// Acts on the notices that have arrived, without waiting for any.
pub fn Engine.poll(edit self) {
  claim @journal.durable() >= (old @journal).durable()
  claim identical(@journal.history, old @journal.history)
  claim @draft.batch == old @draft.batch and @oldest == old @oldest

  @listen(wait: false)

  // Checkpoints are batched, so that a busy page is overwritten once for many transactions.
  is_worthwhile = @journal.reclaimable_blocks() >= @journal.layout.log_blocks.ceil_div(4)
  if is_worthwhile and not @journal.is_checkpointing() { @begin_checkpoint() }
}

// Drops the open transaction, and waits until all the others are durable and in their pages.
pub fn Engine.close(edit self) {
  claim if succeeds { @journal.log.is_empty() }

  @abort()
  @wait_until_durable(@journal.committed())
  while not @journal.log.is_empty() { @work_toward_checkpoint() }
}

// Takes one step toward emptying the log, which mustn't be empty and at rest already.
fn Engine.work_toward_checkpoint(edit self) {
  claim identical(@journal.history, old @journal.history)
    and identical(@draft, old @draft)
    and @journal.run == old @journal.run
  claim @oldest == old @oldest
  claim every page: Page { @space.is_live(page) == (old @space).is_live(page) }

  if not @journal.is_checkpointing() and @journal.safe_count > 0 {
    @begin_checkpoint()
  } else {
    @listen(wait: true)
  }
}

fn Engine.begin_checkpoint(edit self) {
  @journal.begin_checkpoint(@space.in_use_at(@journal.durable()))
  @advance_checkpoint()
}

fn Engine.listen(edit self, wait: Bool) {
  @journal.listen(wait)
  @advance_checkpoint()
}

fn Engine.advance_checkpoint(edit self) {
  if @journal.advance_checkpoint() { @space.release(@journal.checkpointed) }
}
