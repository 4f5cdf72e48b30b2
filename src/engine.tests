import ./drive { DriveError }
import ./entries { Edit }
import ./fake_drive { FakeDrive, empty_drive }
import ./layout { CheckpointCopy, Layout, Room }
import ./records { Mark, first_mark }

const small = Layout { pages: 4, log_blocks: 8 }
const two_pages = Layout { pages: 2, log_blocks: 8 }

fn text(contents: Str) -> Contents { copy contents.bytes }

test "a transaction sees its own edits, and an abort undoes them" with Drive = empty_drive(small) {
  var engine = Engine.open()
  expect engine.add(text("a")) == 0 and engine.add(text("b")) == 1 and engine.commit() == 1
  engine.set(0, text("A"))
  engine.free(1)
  expect engine.add(text("c")) == 2
  expect engine.get(0) == text("A") and engine.get(1) is none and engine.get(2) == text("c")
  engine.abort()
  expect engine.get(0) == text("a") and engine.get(1) == text("b") and engine.get(2) is none
  expect engine.add(text("d")) == 2
}

test "an ordered commit doesn't wait, and a durable one doesn't flush"
    with Drive = empty_drive(small) {
  var engine = Engine.open()
  Drive.waits = 0
  for _ in 0..3 {
    _ = engine.add(text("a"))
    _ = engine.commit()
  }

  expect Drive.waits == 0 and engine.journal.durable() == 0
  engine.wait_until_durable(3)
  expect Drive.now.pending.is_empty() and engine.journal.durable() == 3
  engine.close()
  expect Drive.flushes == 1
}

test "a freed page is passed over while there's another, and then waited for"
    with Drive = empty_drive(two_pages) {
  var engine = Engine.open()
  expect engine.add(text("a")) == 0 and engine.commit() == 1
  engine.free(0)
  expect engine.commit() == 2 and engine.add(text("b")) == 1 and engine.journal.durable() == 0
  expect engine.add(text("c")) == 0 and engine.journal.checkpointed == 2
  expect engine.add(text("d")) fails Refusal.full
}

test "a page that the open transaction frees isn't free for it"
    with Drive = empty_drive(Layout { pages: 1, log_blocks: 8 }) {
  var engine = Engine.open()
  expect engine.add(text("a")) == 0 and engine.commit() == 1
  engine.free(0)
  expect engine.add(text("b")) fails Refusal.full
  expect engine.set(0, text("b")) fails Refusal.no_such_page(0)
  expect engine.free(each(0, 1)) fails Refusal.no_such_page(_)
}

test "a put fills any page, add passes over it, and an abort undoes it"
    with Drive = empty_drive(small) {
  var engine = Engine.open()
  Drive.waits = 0
  engine.put(1, text("a"))
  expect engine.commit() == 1
  engine.put(1, text("A"))
  engine.put(0, text("b"))
  engine.put(0, text("B"))
  engine.put(3, text("c"))
  expect engine.add(text("d")) == 2 and Drive.waits == 0
  expect engine.add(text("e")) fails Refusal.full
  expect engine.put(each(4, 1 << 56), text("e")) fails Refusal.beyond_last_page(3)
  for page, contents in ["B", "A", "d", "c"] { expect engine.get(page) == text(contents) }
  engine.abort()
  expect engine.get(1) == text("a") and engine.get(3) is none and engine.add(text("f")) == 0
}

test "a put waits for a freed page, and the transaction's other edits stay"
    with Drive = empty_drive(Layout { ..two_pages, record_bytes: 30 }) {
  var engine = Engine.open()
  expect engine.add(text("a")) == 0 and engine.commit() == 1
  engine.free(0)
  expect engine.commit() == 2 and engine.add(text("b")) == 1 and engine.append(text("r")) == 1
  engine.put(0, text("c"))
  expect engine.journal.checkpointed == 2 and Drive.flushes == 1 and engine.commit() == 3
  expect engine.get(0) == text("c")
    and engine.get(1) == text("b")
    and engine.all_records() == ["1: r"]
}

test "a put replaces a page that the open transaction freed"
    with Drive = empty_drive(Layout { pages: 1, log_blocks: 8 }) {
  var engine = Engine.open()
  Drive.waits = 0
  expect engine.add(text("a")) == 0 and engine.commit() == 1
  engine.free(0)
  engine.put(0, text("b"))
  expect engine.commit() == 2 and engine.get(0) == text("b")
  expect engine.journal.held_pages() == 1 and Drive.waits == 0
}

test "a transaction may fill the log, but not exceed it"
    with Drive = empty_drive(Layout { pages: 2, log_blocks: 2 }) {
  var engine = Engine.open()
  large = text("x".repeat(4080))
  expect engine.add(large) == 0 and engine.add(large) == 1 and engine.commit() == 1
  engine.set(0, large)
  expect engine.commit() == 2
  for page in 0..2 { engine.set(page, large) }
  expect engine.commit() fails Refusal.too_large_for_log(3)
  engine.set(1, text("small"))
  expect engine.commit() == 3
}

// Fills a new store in one transaction, by adds or by puts to its highest pages. Returns how many
// blocks that took in the log, and how many were sent in all.
fn cost_of_filling(count: Size, uses_put: Bool) -> (Int, Int) {
  with Drive = FakeDrive {
    ..empty_drive(Layout { pages: 70_000, log_blocks: 8 }),
    keeps_history: false,
  } {
    var engine = Engine.open()
    for n in 0..count {
      if uses_put { engine.put(69_999 - 3 * n, text("{n}")) } else { _ = engine.add(text("{n}")) }
    }

    _ = engine.commit()
    logged = engine.journal.log[0].end
    engine.close()
    (logged, engine.journal.outbox.sent)
  }
}

// The larger counts of adds nearly fill one, two and three blocks of the log.
test "filling a new store by put costs no more than by add, however high the pages" {
  count = each(1, 288, 560, 834)
  (by_put, by_add) = (cost_of_filling(count, true), cost_of_filling(count, false))
  expect by_put.0 <= by_add.0 and by_put.1 <= by_add.1
}

test "checkpoints keep up in the background, so that nobody waits"
    with Drive = empty_drive(Layout { pages: 1, log_blocks: 16 }) {
  var engine = Engine.open()
  _ = engine.add(text(""))
  Drive.waits = 0
  for n in 0..100 {
    engine.set(0, text("{n}"))
    _ = engine.commit()
    Drive.land(_ => true)
  }

  expect Drive.waits == 0 and engine.get(0) == text("99")
}

test "a closed store opens with all of its transactions" with Drive = empty_drive(small) {
  var engine = Engine.open()
  expect engine.add(text("a")) == 0 and engine.commit() == 1
  engine.set(0, text("b"))
  expect engine.commit() == 2 and engine.add(text("uncommitted")) == 1
  engine.close()
  expect Drive.now.pending.is_empty() and engine.journal.held_pages() == 0
  reopened = Engine.open()
  expect reopened.journal.committed() == 2 and reopened.get(0) == text("b") and not reopened.has(1)

  _ = Drive.now.safe.swap_remove(reopened.journal.layout.page_address(0))
  expect reopened.get(0) fails Damage.bad_page(0)
}

// The drive lands nothing until the log is full, so that a single checkpoint covers all of it.
test "a checkpoint of a whole default log writes every page that was replaced" {
  set_time_limit(120s)
  (count, per_transaction, is_cut_off) = (2048, each(1, 2048), each(false, true))
  with Drive = FakeDrive {
    ..empty_drive(Layout { pages: count, log_blocks: count }),
    keeps_history: false,
  } {
    var engine = Engine.open()
    for _ in 0..count { _ = engine.add(text("old")) }
    _ = engine.commit()
    engine.close()
    for page in 0..count {
      engine.set(page, text("new {page}"))
      if (page + 1) % per_transaction == 0 { _ = engine.commit() }
    }

    expect engine.journal.log.size == count / per_transaction
    Drive.land(_ => true)
    if not is_cut_off { engine.close() }
    reopened = Engine.open()
    expect reopened.journal.held_pages() == 0
    for page in 0..count { expect reopened.get(page) == text("new {page}") }
  }
}

test "after a refused write nothing more is sent, and the failure is reported" {
  refused = each(0..10)
  with Drive = FakeDrive { ..empty_drive(Layout { pages: 2, log_blocks: 2 }), refuses: refused } {
    var durable = 0
    expect replace_a_page(edit durable) fails DriveError { message: "refused" }
    expect Drive.history.size == refused
    with Drive = Drive.now.after_power_cut(_ => :lost) {
      expect Engine.open().journal.committed() >= durable
    }
  }
}

// Makes 10 writes, in every stage of a commit and a checkpoint. It closes the store even after a
// failure, as a session does.
fn replace_a_page(edit durable: Int) {
  var engine = Engine.open()
  {
    page = engine.add(text("first"))
    for contents in ["a", "b"] {
      engine.set(page, text(contents))
      engine.wait_until_durable(engine.commit())
      durable = engine.journal.durable()
      engine.close()
    }
  } catch e {
    engine.close()
    fail e
  }
}

test "a logged transaction that doesn't fit the pages in use is reported as damage" {
  (page, page_edit) = each((0, Edit.add([1])), (1, Edit.replace([1])), (1, Edit.free))
  with Drive = empty_drive(Layout { pages: 2, log_blocks: 4 }) {
    var engine = Engine.open()
    expect engine.add([1]) == 0 and engine.commit() == 1
    engine.close()
    var journal = copy engine.journal
    journal.send_transaction(journal.prepare(Draft { edits: Map.of_pairs([(page, page_edit)]) }))
    expect Engine.open() fails Damage.impossible_entry(2)
  }
}

test "a logged transaction whose records don't add up is reported as damage" {
  (first, next) = each(
    (first_mark, Mark { number: 3, position: 9 }),
    (first_mark, Mark { number: 2, position: 10 }),
    (Mark { number: 2, position: 9 }, Mark { number: 2, position: 9 }),
  )
  layout = Layout { pages: 2, log_blocks: 4, record_bytes: 50 }
  with Drive = empty_drive(layout) {
    var journal = copy Engine.open().journal
    journal.send_transaction(journal.prepare(Draft {
      batch: Batch { texts: [[1]], span: Span { first, next } },
    }))

    expect Engine.open() fails Damage.impossible_entry(1)
  }
}

fn Engine.all_records(self) -> List<Text> {
  var cursor = @cursor(0), lines = List<Text>()
  while cursor.number < @span().next.number {
    number = cursor.number
    contents = @next_record(edit cursor) else panic("record {number} is damaged")
    lines.push("{number}: {contents.utf8_lossy()}")
  }

  lines
}

test "an append drops the fewest records that make room, and an abort brings them back"
    with Drive = empty_drive(Layout { ..two_pages, record_bytes: 30 }) {
  var engine = Engine.open()
  for n, contents in ["ab", "cd", "ef"] { expect engine.append(text(contents)) == n + 1 }
  expect engine.has_uncommitted_edits() and engine.commit() == 1
  expect engine.append(text("gh")) == 4
  expect engine.all_records() == ["2: cd", "3: ef", "4: gh"]
  expect engine.append(text("ijk")) == 5 and engine.all_records() == ["4: gh", "5: ijk"]
  engine.abort()
  expect engine.all_records() == ["1: ab", "2: cd", "3: ef"] and not engine.has_uncommitted_edits()
  expect engine.append(text("")) == 4
}

test "a transaction's own records may fill the room, but not exceed it"
    with Drive = empty_drive(Layout { ..two_pages, record_bytes: 20 }) {
  var engine = Engine.open()
  expect engine.append(text("old")) == 1 and engine.commit() == 1
  expect engine.append(text("ab")) == 2
  expect engine.append(text("cde")) fails Refusal.too_large_for_room(21)
  expect engine.append(text("cd")) == 3 and engine.commit() == 2
  engine.close()
  expect Engine.open().all_records() == ["2: ab", "3: cd"]
}

test "a transaction's records have to fit in the log"
    with Drive = empty_drive(Layout { pages: 2, log_blocks: 1, record_bytes: 10_000 }) {
  var engine = Engine.open()
  expect engine.append(text("x".repeat(4000))) == 1 and engine.commit() == 1
  expect engine.append(text("x".repeat(4080))) == 2
  expect engine.commit() fails Refusal.too_large_for_log(2)
}

// Commits 6,000 readings with the default log, and returns how many blocks that sent.
fn blocks_sent(record_bytes: Room, uses_pages: Bool = false) -> Int {
  layout = Layout { pages: 16_384, log_blocks: 2048, record_bytes }
  with Drive = FakeDrive { ..empty_drive(layout, eagerness: 0.9), keeps_history: false } {
    var engine = Engine.open()
    for _ in 0..6000 {
      reading = text("x".repeat(40))
      _ = if uses_pages { engine.add(reading) } else { engine.append(reading) }
      _ = engine.commit()
    }

    engine.close()
    engine.journal.outbox.sent
  }
}

test "appending a reading sends the drive fewer blocks than adding it, full or not" {
  set_time_limit(120s)
  appended = blocks_sent(each(48, 20_000, 1 << 20))
  expect appended < blocks_sent(0, uses_pages: true)
  expect appended < 6200
}

test "opening reads none of the records, and rolling reads each block once"
    with Drive = FakeDrive {
      ..empty_drive(Layout { ..two_pages, record_bytes: 48 * 8400 }),
      keeps_history: false,
    } {
  var engine = Engine.open()
  for _ in 0..100 { commit_readings(edit engine, 84) }
  engine.close()

  // Opening does read the drive's last block, to see that it's there.
  earlier = Drive.read.calls.size
  engine = Engine.open()
  ring_start = engine.journal.layout.ring_start()
  expect Drive.read.calls[earlier..].count(call => call.args.at >= ring_start) == 1

  opened = Drive.read.calls.size
  for _ in 0..840 { commit_readings(edit engine, 1) }
  expect Drive.read.calls.size - opened == 10
}

fn commit_readings(edit engine: Engine, count: Int) {
  for _ in 0..count { _ = engine.append(text("x".repeat(40))) }
  _ = engine.commit()
}

test "a checkpoint's note takes one block, however large the store" {
  layout = Layout { pages: each(2, 100_000), log_blocks: 8, record_bytes: each(0, 9000) }
  with Drive = empty_drive(layout) {
    var engine = Engine.open()
    for _ in 0..3 {
      _ = engine.add(text("a")) catch Refusal.full { 0 }
      if layout.record_bytes > 0 { _ = engine.append(text("x".repeat(3000))) }
      engine.wait_until_durable(engine.commit())
      earlier = engine.journal.outbox.sent
      engine.begin_checkpoint()
      expect engine.journal.outbox.sent == earlier + 1
      expect CheckpointCopy.all
          .filter_map(which => checkpoints.read(layout, which)?.durable)
          .sorted()
        == [engine.journal.checkpointed, engine.journal.durable()]
      engine.close()
    }
  }
}
