// The log, and the order of the writes around it. Only this module writes to an open store.
part held_pages, page_writes, segment_writes

import ./backlog { Backlog }
import ./checkpoints { Checkpoint, Number, Progress, RunId, Stage }
import ./drive { Address, Place, Unreadable, block_bytes }
import ./entries { Change, Contents, Draft, Edit, Entry, Prepared }
import ./history { History, Step, extend, extend_records, keeps_data_until }
import ./image { Image, reads_from }
import ./layout { CheckpointCopy, Layout, Page, keeps_positions_apart, keeps_segments_apart }
import ./outbox { Outbox }
import ./records { Batch, Span }
import ./recovery { Recovered }
import ./ring_safety
import ./safety { State }
import ./sealed
import ./space { is_marked }
import ./tape { Tape }

pub data Logged {
  entry: Entry,
  end: Size,     // the position in the log after it
  writes: Size,  // how many writes had been sent once all of its own had
}

pub type Journal {
  pub readonly layout: Layout,
  pub readonly run: RunId,
  pub readonly outbox: Outbox,
  pub readonly checkpointed: Number,
  pub readonly log: List<Logged> = [],  // the transactions after `checkpointed`
  pub readonly safe_count: Size = 0,    // how many of those are durable
  tail: Size,                           // where the first of those starts
  head: Size,                           // where the next will start
  held: Map<Page, Held> = Map(),
  pub readonly backlog: Backlog,
  pub readonly durable_span: Span,  // the records as of the last durable transaction
  note_copy: CheckpointCopy,        // It takes a checkpoint's note, and is replaced last.
  pub readonly landed: Checkpoint,  // the last checkpoint that was finished or recovered
  saved_blocks: List<u8> = [],      // what the copies were sent, unless an earlier run sent it
  progress: Progress? = none,
  pub readonly history: ProofOnly<History>,
  pub readonly is_open: ProofOnly<Bool> = proof_only(false),  // whether this run has finished one
}
  // A transaction only counts as durable once its writes, and all before them, have been announced.
  claim @safe_count <= @log.size and every i in 0..@safe_count { @log[i].writes <= @outbox.safe }
  claim if @progress is some(progress) { progress.covers <= @safe_count }
  // The log is what has happened since the checkpoint that landed.
  claim @landed.last == @checkpointed and @landed.log_position == @tail
  claim @history.last() == @checkpointed + @log.size
  claim @head == @history.position_after(@history.last())
  claim every i, logged in @log {
    logged.entry.number == @checkpointed + i + 1
      and @history.step(@checkpointed + i + 1) is some(step)
      and identical(step.entry, logged.entry)
      and step.end == logged.end
      and step.writes == logged.writes
  }
  // None of this run's entries calls a transaction durable too soon.
  claim every step in @history.steps {
    step.writes == 0 or step.entry.durable <= @checkpointed + @safe_count
  }
  // A checkpoint's number, position in the log and map of the pages belong to one transaction.
  claim @history.has_checkpoint(@landed, @layout.pages)
  claim if @is_open { @landed.durable == @landed.last }
  claim if @progress is some(progress) {
    progress.checkpoint.last == @checkpointed + progress.covers
      and progress.checkpoint.durable == progress.checkpoint.last
      and progress.checkpoint.run == @run
      and @history.has_checkpoint(progress.checkpoint, @layout.pages)
  }
  claim if @progress is not some(progress) or progress.stage is :both_copies {
    @outbox.has_sent(@layout.checkpoint_place(@note_copy), @saved_blocks, @outbox.sent)
  }
  claim holds_replacements(@held, @history, @checkpointed, @history.last())
  claim @backlog.is_left_by(@history, @landed)
  claim @durable_span == @history.span(@checkpointed + @safe_count)
  // The store is safe from a power cut, whichever pending writes it loses.
  claim @state().keeps_all_safe()
  // No transaction is rewritten, and none stops being durable.
  claim every method {
    @history.follows_on(old @history)
      and @checkpointed + @safe_count >= old @checkpointed + old @safe_count
  }

pub spec fn Journal.state(self) -> State {
  State {
    layout: @layout,
    outbox: @outbox,
    history: @history,
    landed: @landed,
    durable: @checkpointed + @safe_count,
    progress: @progress,
    run: @run,
    is_open: @is_open,
    note_copy: @note_copy,
  }
}

// Takes over the transactions that recovery kept. They were read from a drive that had been
// flushed, so they have no writes to wait for.
pub fn Journal.resume(recovered: Recovered, run: RunId) -> Journal {
  proved require recovered.is_sound()
  proved require recovered.history().adds_only_unused(recovered.checkpoint.last)
  claim if succeeds { identical(result.history, recovered.history()) }
  claim if succeeds {
    result.outbox.sent == 0 and not result.is_open and not result.is_checkpointing()
  }

  claim if succeeds {
    result.layout == recovered.layout and result.checkpointed == recovered.checkpoint.last
  }

  log = recovered.kept.map(found => Logged { entry: found.entry, end: found.end, writes: 0 })
  backlog = recovered.backlog()
  var held = Map<Page, Held>()
  spec history = recovered.history()
  for i, logged in log {
    invariant holds_replacements(
      held,
      history,
      recovered.checkpoint.last,
      recovered.checkpoint.last + i,
    )

    hold_back(edit held, logged.entry)
  }

  // The copy that recovery didn't use may be torn, so it has to be written first. If there's a log
  // to cover, the note comes first. If not, the note's copy is only written at the end.
  maybe_torn = recovered.source.other()
  note_copy = if log.is_empty() { recovered.source } else { maybe_torn }

  tail = recovered.checkpoint.log_position
  journal = Journal {
    layout: recovered.layout,
    run,
    outbox: Outbox(),
    checkpointed: recovered.checkpoint.last,
    safe_count: log.size,
    tail,
    head: log.last()?.end else tail,
    log,
    held,
    durable_span: backlog.span,
    backlog,
    note_copy,
    history: proof_only(history),
    landed: recovered.checkpoint,
  }

  proof safety.resumes(journal.state())
  proof ring_safety.resumes(journal.state())
  journal
}

// Writes zeros to any of these blocks of the log that hold no kept entry, since a drive mends a bad
// sector when it's written. Otherwise a later recovery that came to one would have to refuse.
pub fn Journal.blank_spare_blocks(edit self, blocks: Set<Address>) {
  proved require @outbox.sent == 0 and not @is_open and not @is_checkpointing()

  // It only writes to the log, and never over an entry that's still there.
  claim before Outbox.send_block(_, at, _) {
    old @layout.log_start() <= at < old @layout.pages_start() and every position: Size {
      if old @tail <= position < old @head { at != (old @layout).log_address(position) }
    }
  }

  spec before = @state()
  proof keeps_positions_apart(@layout)
  for position in @head..@tail + @layout.log_blocks {
    invariant every at: Address {
      @outbox.agrees_with(before.outbox, at)
        or any done: Size { @head <= done < position and at == @layout.log_address(done) }
    }

    at = @layout.log_address(position)
    if blocks.has(at) { @outbox.send_block(at, [u8(0); block_bytes]) }
  }

  proof safety.blanks_log(before, @outbox)
  proof ring_safety.takes_notices(before, @outbox, before.durable)
}

pub fn Journal.committed(self) -> Number { @checkpointed + @log.size }
pub fn Journal.durable(self) -> Number { @checkpointed + @safe_count }
pub fn Journal.held_pages(self) -> Size { @held.size }

pub fn Journal.prepare(self, draft: Draft) -> Prepared {
  entries.prepare(@run, @committed() + 1, @durable(), draft)
}

pub fn Journal.has_room_for(self, transaction: Prepared) -> Bool {
  @head + transaction.log_blocks() - @tail <= @layout.log_blocks
}

// Sends a transaction's new pages and its entry, and waits for none of them.
pub fn Journal.send_transaction(edit self, take transaction: Prepared) {
  require @has_room_for(transaction)
  proved require @is_open and transaction.entry.run == @run
  proved require transaction.entry.number == @committed() + 1
  proved require transaction.entry.durable == @durable()
  proved require @history.allows(transaction.entry, @landed.last, @layout.pages)
  proved require @history.allows_batch(transaction.entry, @layout.record_bytes)

  // It never writes over an entry that's still in the log.
  claim before Outbox.send_block(_, at, _) {
    every position: Size {
      if old @tail <= position < old @head { at != (old @layout).log_address(position) }
    }
  }

  // It never writes to a page that a power cut could bring back: one that has data as of the
  // checkpoint that has landed, or as of any transaction since.
  claim before Outbox.send_block(_, at, _) {
    every page in 0..old @layout.pages {
      every number: Number {
        if at == (old @layout).page_address(page) and number >= old @landed.last {
          not (old @history).has_data(number, page)
        }
      }
    }
  }

  // The only pages that it writes are the new ones.
  claim before Outbox.send_block(_, at, _) {
    at < old @layout.pages_start() or transaction.new_pages.has(at - old @layout.pages_start())
  }

  claim @log.size == old @log.size + 1 and @log[@log.size - 1].writes == @outbox.sent
  claim @history.extends(old @history, transaction.entry)
  claim @history.takes_in(old @history, transaction.entry)
  claim @history.step(@history.last()) is some(step) and identical(step.entry, transaction.entry)
  claim @layout == old @layout and @checkpointed == old @checkpointed and @is_open

  spec before = @state()
  proof safety.may_send_transaction(before, transaction.entry, transaction.log_blocks())
  send_new_pages(edit @outbox, @layout, transaction.new_pages)
  @outbox.send(transaction.sealed_entry, @layout.log_place(@head))
  @head += transaction.log_blocks()
  spec held = @held
  hold_back(edit @held, transaction.entry)
  if transaction.entry.batch is some(batch) { @backlog.add(batch) }

  spec step = Step {
    entry: transaction.entry,
    end: @head,
    writes: @outbox.sent,
    blocks: transaction.sealed_entry,
  }

  proof extend(@history, step)
  proof extend_records(@history, step)
  proof holds_one_more(held, @held, @history, @checkpointed, step)
  proof safety.commits(before, @outbox, step)
  proof ring_safety.commits(before, @outbox, step)
  @history = proof_only(@history.then(step))
  @log.push(Logged { entry: transaction.entry, end: @head, writes: @outbox.sent })
}

// Takes in the drive's notices. With `wait`, it waits for at least one.
pub fn Journal.listen(edit self, wait: Bool) {
  spec before = @state()
  @outbox.listen(wait)
  while @log.get(@safe_count) is some(next) and next.writes <= @outbox.safe {
    invariant @durable_span == @history.span(@checkpointed + @safe_count)

    if next.entry.batch is some(batch) { @durable_span = batch.span }
    @safe_count += 1
  }

  proof safety.takes_notices(before, @outbox, @checkpointed + @safe_count)
  proof ring_safety.takes_notices(before, @outbox, @checkpointed + @safe_count)
}

pub fn Journal.is_checkpointing(self) -> Bool { @progress is not none }

// How many of the log's blocks a checkpoint would make free, if it began now.
pub fn Journal.reclaimable_blocks(self) -> Int { @durable_end() - @tail }

fn Journal.durable_end(self) -> Size {
  if @safe_count == 0 { @tail } else { @log[@safe_count - 1].end }
}

// Begins a checkpoint at the last durable transaction. `in_use` is the map of the pages as of then.
pub fn Journal.begin_checkpoint(edit self, take in_use: List<u8>) {
  require not @is_checkpointing()
  proved require in_use.size == @layout.pages.ceil_div(8) and every page in 0..@layout.pages {
    is_marked(in_use, page) == @history.has_data(@durable(), page)
  }

  claim @progress is some(progress) and progress.stage is :begun and progress.writes == @outbox.sent

  // It only writes to a copy of the checkpoint.
  claim before Outbox.send_block(_, at, _) { at < old @layout.log_start() }

  checkpoint = Checkpoint {
    run: @run,
    last: @durable(),
    log_position: @durable_end(),
    in_use,
    records: @backlog.summary(@durable_span),
    durable: @durable(),
  }

  spec before = @state()
  proof safety.may_send_copy(before)

  // A checkpoint that covers nothing overwrites nothing, and needs no note.
  if @safe_count > 0 {
    note = @landed.note_for(checkpoint).seal()
    send_note(edit @outbox, note, @saved_blocks, @layout.checkpoint_place(@note_copy))
  }

  progress = Progress { checkpoint, covers: @safe_count, stage: :begun, writes: @outbox.sent }
  proof safety.begins_checkpoint(before, @outbox, progress)
  proof ring_safety.begins_checkpoint(before, @outbox, progress)
  @progress = progress
}

// The note usually differs from what's saved in its place only in the first block. The rest is the
// map of the pages, which can be hundreds.
fn send_note(edit outbox: Outbox, note: [u8], saved: [u8], place: Place) {
  require block_bytes <= note.size <= place.size * block_bytes and note.size % block_bytes == 0
  proved require outbox.has_sent(place, saved, outbox.sent)
  proved require every n: Size { outbox.is_settled(place.address(n)) }

  claim outbox.has_sent(place, note, outbox.sent)
  claim outbox.safe == old outbox.safe and outbox.sent >= old outbox.sent
  claim every at: Address {
    place.start <= at < place.start + place.size or outbox.agrees_with(old outbox, at)
  }

  is_rest_saved = saved.size == note.size and saved[block_bytes..] == note[block_bytes..]
  outbox.send(if is_rest_saved { note[..block_bytes] } else { note }, place)
}

// Moves a checkpoint on, as far as the notices allow. Returns true if that finished it.
pub fn Journal.advance_checkpoint(edit self) -> Bool {
  claim result or identical(@landed, old @landed)
  claim @is_open == (result or old @is_open) and @run == old @run
  claim identical(@history, old @history)
    and @layout == old @layout
    and @checkpointed >= old @checkpointed

  // Nothing leaves the log until both copies have landed.
  claim (@checkpointed == old @checkpointed and @tail == old @tail)
    or (old @progress is some(progress)
      and progress.stage is :both_copies
      and progress.writes <= @outbox.safe)

  // If there's nothing to overwrite, the first copy can follow at once.
  if @landed_stage() is some(:begun) { @send_overwrites() }
  match @landed_stage() {
    none | some(:begun) => {}
    some(:overwrites | :one_copy) => @send_next_copy()
    some(:both_copies) => {
      @finish_checkpoint()
      return true
    }
  }

  false
}

// The checkpoint's latest stage, if the drive has announced all of that.
fn Journal.landed_stage(self) -> Stage? {
  if @progress is some(progress) and progress.writes <= @outbox.safe {
    progress.stage
  } else {
    none
  }
}

// Puts what the checkpoint covers in the pages and the ring.
fn Journal.send_overwrites(edit self) {
  proved require @landed_stage() is some(:begun)

  // It writes nothing until the note has landed.
  claim before Outbox.send_block(_, _, _) {
    old @progress is some(progress)
      and progress.stage is :begun
      and progress.writes <= old @outbox.safe
  }

  // The ring only gets the records of durable transactions.
  claim before write_segments(_, _, _, span) {
    old @progress is some(progress)
      and progress.checkpoint.last <= (old self).durable()
      and span == (old @history).span(progress.checkpoint.last)
  }

  // The next stage will wait for all that this one sends.
  claim @progress is some(progress)
    and progress.stage is :overwrites
    and progress.writes == @outbox.sent

  spec before = @state()
  progress = @progress else panic("no checkpoint has begun")
  prove every page: Page {
    latest_change(@log[..progress.covers], 0, page)
      == @history.latest_change(page, @checkpointed, progress.checkpoint.last)
  } by {
    log_agrees_with_history(self, page, 0, progress.covers)
  }

  proof safety.may_overwrite(before, progress)
  proof ring_safety.may_write_segments(before, progress)
  overwrite_pages(edit @outbox, @layout, @log[..progress.covers])
  write_segments(edit @outbox, @layout, @backlog, progress.checkpoint.records.span)
  proof safety.overwrites(before, @outbox, progress)
  proof ring_safety.writes_segments(before, @outbox, progress)
  @progress = Progress { ..progress, stage: :overwrites, writes: @outbox.sent }
}

fn Journal.send_next_copy(edit self) {
  proved require @landed_stage() is some(:overwrites | :one_copy)

  // It writes no page, and writes nothing until the stage before has landed.
  claim before Outbox.send_block(_, at, _) {
    at < old @layout.log_start()
      and old @progress is some(progress)
      and progress.stage is not :begun
      and progress.writes <= old @outbox.safe
  }

  // The next stage will wait for all that this one sends.
  claim @progress is some(progress) and progress.writes == @outbox.sent

  spec before = @state()
  edit progress = @progress else panic("no checkpoint has begun")
  (which, stage) = if progress.stage is :overwrites {
    (@note_copy.other(), Stage.one_copy)
  } else {
    (@note_copy, Stage.both_copies)
  }

  proof safety.may_send_copy(before)
  @saved_blocks = progress.checkpoint.seal()
  @outbox.send(@saved_blocks, @layout.checkpoint_place(which))
  proof safety.sends_copy(before, @outbox, progress, stage)
  proof ring_safety.sends_copy(before, @outbox, progress, stage)
  progress.stage = stage
  progress.writes = @outbox.sent
}

// Drops what the checkpoint covers from the log and from memory.
fn Journal.finish_checkpoint(edit self) {
  proved require @landed_stage() is some(:both_copies)
  claim @is_open and @checkpointed >= old @checkpointed

  spec before = @state()
  progress = @progress.take() else panic("no checkpoint has begun")
  proof safety.finishes(before, progress)
  proof ring_safety.finishes(before, progress)
  @log.remove_range(0, progress.covers)
  @safe_count -= progress.covers
  @checkpointed = progress.checkpoint.last
  @tail = progress.checkpoint.log_position
  @is_open = proof_only(true)
  let_go(edit @held, @checkpointed)
  @backlog.let_go(progress.checkpoint.ring_end())
  @landed = progress.checkpoint
}
