// The log, and the order of the writes around it. Only this module writes to an open store.
import ./checkpoints { Checkpoint, Number, RunId }
import ./entries { Contents, Edit, Entry, Prepared }
import ./layout { Layout, Page }
import ./outbox { Outbox }
import ./sealed

pub data Logged {
  entry: Entry,
  end: Size,     // the position in the log after it
  writes: Size,  // how many writes had been sent once all of its own had
}

// A page's latest contents, which so far are only in the log.
data Held { number: Number, contents: Contents }

pub type Journal {
  pub readonly layout: Layout,
  run: RunId,
  pub readonly outbox: Outbox = Outbox(),
  pub readonly checkpointed: Number,
  pub readonly log: List<Logged> = [],  // the transactions after `checkpointed`
  pub readonly safe_count: Size = 0,    // how many of those are durable
  tail: Size,                           // where the first of those starts
  head: Size,                           // where the next will start
  held: Map<Page, Held> = Map(),
}
  // A transaction only counts as durable once its writes, and all before them, have been announced.
  claim @safe_count <= @log.size and every i in 0..@safe_count { @log[i].writes <= @outbox.safe }

pub fn Journal.new(layout: Layout, run: RunId, checkpoint: Checkpoint) -> Journal {
  start = checkpoint.log_position
  Journal { layout, run, checkpointed: checkpoint.last, tail: start, head: start }
}

pub fn Journal.committed(self) -> Number { @checkpointed + @log.size }
pub fn Journal.durable(self) -> Number { @checkpointed + @safe_count }
pub fn Journal.held_pages(self) -> Size { @held.size }

// Returns a live page's contents, or none if they're damaged.
pub fn Journal.read(self, page: Page) -> List<u8>? {
  if @held.get(page) is some(held) { copy held.contents } else { entries.read_page(@layout, page) }
}

pub fn Journal.prepare(self, edits: Map<Page, Edit>) -> Prepared {
  entries.prepare(@run, @committed() + 1, edits)
}

pub fn Journal.has_room_for(self, transaction: Prepared) -> Bool {
  @head + transaction.log_blocks() - @tail <= @layout.log_blocks
}

// Sends a transaction's new pages and its entry, and waits for none of them.
pub fn Journal.append(edit self, take transaction: Prepared) {
  require @has_room_for(transaction)
  claim if succeeds {
    @log.size == old @log.size + 1 and @log[@log.size - 1].writes == @outbox.sent
  }

  for page, contents in transaction.new_pages {
    @outbox.send_block(@layout.page_address(page), sealed.seal(contents))
  }

  @outbox.send(transaction.sealed_entry, n => @layout.log_address(@head + n))
  end = @head + transaction.log_blocks()
  @remember(Logged { entry: transaction.entry, end, writes: @outbox.sent })
}

fn Journal.remember(edit self, take logged: Logged) {
  for page, change in logged.entry.changes {
    if change is :replaced(contents) {
      @held[page] = Held { number: logged.entry.number, contents }
    }
  }

  @head = logged.end
  @log.push(logged)
}

// Takes in the drive's notices. With `wait`, it waits for at least one.
pub fn Journal.listen(edit self, wait: Bool) {
  @outbox.listen(wait)
  while @log.get(@safe_count) is some(next) and next.writes <= @outbox.safe { @safe_count += 1 }
}
