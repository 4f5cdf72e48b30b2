// Drives an open store from standard input, and prints the replies.
import io
import streams
import system { Stdin }
import tasks
import unix { SignalKind }
import ./drive { DriveError }
import ./engine { Engine, Refusal }
import ./journal { Journal }
import ./layout { max_page_bytes }
import ./output { Listing, page_line, print_line }
import ./records { RecordNumber }
import ./recovery { Damage }
import ./requests { Mistake, Request }
import ./shutdown { Shutdown }

// This leaves room for "set" or "put", a page's number and the spaces.
const max_line_bytes = max_page_bytes + 64

const chunk_bytes = 1 << 16
const poll_interval = 250ms

pub data BadLine { number: Size, reason: LogLine }

pub type Ending = closed | power_cut | signaled(SignalKind)

// Carries out requests until one is refused, the input ends or a signal comes. Going on after a
// refusal could commit part of a transaction. Unless the power is to be cut, it then closes the
// store.
pub fn run(edit engine: Engine, edit shutdown: Shutdown) -> Ending {
  // An orderly end leaves no committed transaction for a power cut to take.
  claim if succeeds and result is not :power_cut { is_all_durable(engine) }

  ending = serve_and_close(edit engine, edit shutdown) catch e {
    // After a signal, only the store's failures matter. Ctrl-C ends a whole pipeline.
    if e is DriveError(_) | Damage(_) { fail e }
    signal = shutdown.signal() else fail e
    return :signaled(signal)
  }

  if ending is :closed and shutdown.signal() is some(signal) { :signaled(signal) } else { ending }
}

spec fn is_all_durable(engine: Engine) -> Bool {
  engine.journal.safe_count == engine.journal.log.size
}

fn serve_and_close(edit engine: Engine, edit shutdown: Shutdown) -> Ending {
  claim fails DriveError or (succeeds and result is :power_cut) or is_all_durable(engine)

  var lines = streams.LineReader.new_fail_fast(max_line_bytes)
  ending = serve(edit engine, edit shutdown, edit lines) catch e {
    // The transactions before the failure were committed, so they're saved if the drive still
    // works.
    engine.close()
    match e {
      Mistake(mistake) => fail BadLine { number: lines.number, reason: "{mistake}" }
      Refusal(refusal) => fail BadLine { number: lines.number, reason: "{refusal}" }
      streams.LineTooLong(line) => fail BadLine {
        number: line.number,
        reason: "{Mistake.line_too_long}",
      }
      else => fail e
    }
  }

  if ending is :closed {
    engine.close()
    if not shutdown.is_asked_for() { confirm_durable(edit engine, edit shutdown) }
  }

  ending
}

fn serve(edit engine: Engine, edit shutdown: Shutdown, edit lines: streams.LineReader) -> Ending {
  while lines.next(() => next_chunk(edit engine, edit shutdown)) and not shutdown.is_asked_for() {
    if lines.line().trim().is_empty() { continue }
    if carry_out(edit engine, edit shutdown, requests.parse(lines.line())) is some(ending) {
      return ending
    }
  }

  if engine.has_uncommitted_edits() { fail Mistake.uncommitted }
  :closed
}

// Keeps listening to the drive while the input is quiet, so that the last transactions before a
// lull become durable too. A signal ends the input.
fn next_chunk(edit engine: Engine, edit shutdown: Shutdown) -> List<u8>? {
  while not shutdown.is_asked_for() {
    input = tasks.limit_waits(poll_interval, () => Stdin.read(chunk_bytes))
    engine.poll()
    match take input {
      :ok(chunk) => return chunk
      :closed => return none
      :timed_out | :canceled => {}
      :failed(reason) => fail io.error("standard input", reason)
      :malformed => fail io.error("standard input", :other)
    }
  }

  none
}

fn carry_out(edit engine: Engine, edit shutdown: Shutdown, request: Request) -> Ending? {
  match request {
    :add(contents) => {
      page = engine.add(contents)
      reply(edit engine, edit shutdown, "page {page}")
    }
    :set(page, contents) => engine.set(page, contents)
    :put(page, contents) => engine.put(page, contents)
    :free(page) => engine.free(page)
    :get(page) => reply(edit engine, edit shutdown, page_line(engine, page))
    :append(text) => {
      number = engine.append(text)
      reply(edit engine, edit shutdown, "record {number}")
    }
    :read(from, count) => reply_with_records(edit engine, edit shutdown, from, count)
    :records => reply(edit engine, edit shutdown, records_line(engine))
    :commit => {
      number = engine.commit()
      reply(edit engine, edit shutdown, "ordered {number}")
    }
    :commit_durable => {
      number = engine.commit()
      engine.wait_until_durable(number)
      confirm_durable(edit engine, edit shutdown)
    }
    :sync => {
      engine.wait_until_durable(engine.journal.committed())
      confirm_durable(edit engine, edit shutdown)
    }
    :abort => engine.abort()
    :status => reply(edit engine, edit shutdown, status_line(engine.journal))
    :crash => return :power_cut
  }

  none
}

// A signal cuts a long reply short, or else the reader could hold up a shutdown for hours.
fn reply_with_records(
  edit engine: Engine,
  edit shutdown: Shutdown,
  from: RecordNumber,
  count: Size?,
) {
  var listing = Listing(engine, from, count)
  while listing.advance(engine) is some(interruption) {
    piece = match take interruption {
      :full(full) => full
      :damaged(number) => listing.add_line("{Damage.bad_record(number)}") else continue
    }

    reply(edit engine, edit shutdown, piece)
    if shutdown.is_asked_for() { return }
  }

  if listing.add_line("end") is some(piece) { reply(edit engine, edit shutdown, piece) }
  if listing.take_piece() is some(piece) { reply(edit engine, edit shutdown, piece) }
}

fn records_line(engine: Engine) -> Text {
  span = engine.span()
  durable = engine.journal.durable_span.next.number - 1
  "first {span.first.number}, next {span.next.number}, durable {durable}"
}

fn status_line(journal: Journal) -> Text {
  "committed {journal.committed()}, durable {journal.durable()}, checkpointed {journal.checkpointed}, pages held back {journal.held_pages()}"
}

fn confirm_durable(edit engine: Engine, edit shutdown: Shutdown) {
  // Whoever asked has waited for every transaction so far.
  proved require is_all_durable(engine)

  reply(edit engine, edit shutdown, "durable {engine.journal.durable()}")
}

// Keeps listening to the drive for as long as the reader holds up the line. If a signal comes
// meanwhile, it gives up and fails.
fn reply(edit engine: Engine, edit shutdown: Shutdown, line: [u8]) {
  _ = tasks.all(
    () => {
      keep_listening(edit engine, edit shutdown)
      tasks.cancel_siblings()
    },
    () => {
      print_line(line)
      tasks.cancel_siblings()
    },
  )
}

// Listens at intervals until it's canceled or a signal comes, and once more then.
fn keep_listening(edit engine: Engine, edit shutdown: Shutdown) {
  claim if is_all_durable(old engine) { is_all_durable(engine) }

  while tasks.sleep(poll_interval) is :woke and not shutdown.is_asked_for() { engine.poll() }

  engine.poll()
}
