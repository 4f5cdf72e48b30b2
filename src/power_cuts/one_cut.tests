// One power cut, at any moment of a run, leaves a prefix of the transactions.
import random
import /src/drive { Drive }
import /src/engine { Engine }
import /src/fake_drive { FakeDrive, Fate, empty_drive }
import /src/layout { Layout, segment_bytes }
import ./model {
  Model, Step, any_fate, check_pending_writes, cut_in_every_way, kept_after_cut, run, short_run,
  small, small_with_room,
}

test "any steps survive a power cut at any moment" (steps: [Step; 14], seed: u8, is_eager: Bool) {
  var rng = random.new(seed)
  layout = each(small, small_with_room)
  for instant in run(
    empty_drive(layout, if is_eager { 0.7 } else { 0.0 }, seed),
    Model(layout),
    steps,
  ) {
    check_pending_writes(layout, instant)
    _ = kept_after_cut(instant, _ => any_fate(edit rng))
  }
}

test "every combination of lost, landed and damaged writes leaves a prefix" {
  set_time_limit(120s)
  damaged = each(Fate.garbled, Fate.torn(0b0000_1111), Fate.torn(0b1111_1110))
  for instant in short_run(each(0..3)) { cut_in_every_way(instant, [:lost, :landed, damaged]) }
}

test "every mix of a write's old and new sectors leaves a prefix" {
  set_time_limit(120s)
  for instant in short_run(0) {
    latest = instant.drive.pending.size - 1
    for sectors in 0..256 {
      _ = kept_after_cut(instant, n => if n == latest { :torn(u8(sectors)) } else { :landed })
    }
  }
}

// The puts find a page vacant, in use, freed by their own transaction, and freed by the one before.
test "every combination of lost, landed and damaged writes leaves a prefix of the puts" {
  set_time_limit(120s)
  transactions: List<List<Step>> = [
    [:put(1, true), :add(false)],
    [:put(1, false), :free(0), :put(0, true)],
    [:free(1)],
    [:put(1, true)],
  ]
  steps = transactions.flat_map(edits => edits + [:commit])
  layout = Layout { pages: 2, log_blocks: each(2, 16) }
  damaged = each(Fate.garbled, Fate.torn(0b0000_1111))
  for instant in run(empty_drive(layout, seed: each(0..3)), Model(layout), steps) {
    check_pending_writes(layout, instant)
    cut_in_every_way(instant, [:lost, :landed, damaged])
  }
}

// Its entry only fits in the log because the new pages are listed.
test "a transaction of many puts is kept whole or not at all" {
  set_time_limit(120s)
  pages = List.filled_by(600, n => 400 + n)
  fake = empty_drive(Layout { pages: 1000, log_blocks: 2 })
  sent = with Drive = FakeDrive { ..fake, keeps_history: false } {
    var engine = Engine.open()
    for page in pages { engine.put(page, concat(["{page}"])) }
    expect engine.commit() == 1
    copy Drive.now
  }

  // The first page, another, the last, or either block of the entry.
  unlucky = each(0, 300, 599, 600, 601)
  fate = each(Fate.landed, Fate.lost, Fate.garbled)
  with Drive = sent.after_power_cut(n => if n == unlucky { fate } else { :landed }) {
    engine = Engine.open()
    expect engine.journal.committed() == if fate is :landed { 1 } else { 0 }
    for page in 0..1000 {
      is_kept = fate is :landed and pages.has(page)
      expect engine.get(page) == if is_kept { some(concat(["{page}"])) } else { none }
    }
  }
}

// The ring has two blocks, and these records take it around twice.
test "every combination of lost, landed and damaged writes leaves the records whole" {
  set_time_limit(120s)
  layout = Layout { pages: 1, log_blocks: 4, record_bytes: 2 * segment_bytes }
  steps =
    [3000, 40, 4080, 3000, 0, 4080, 3000].flat_map(length => [Step.append(length), Step.commit])
  damaged = each(Fate.garbled, Fate.torn(0b0000_1111), Fate.torn(0b1111_1110))
  instants = run(empty_drive(layout, seed: each(0..3)), Model(layout), steps)
  expect instants.any(
    instant => instant.drive.pending.any(write => write.at >= layout.ring_start())
  )
  for instant in instants {
    check_pending_writes(layout, instant)
    cut_in_every_way(instant, [:lost, :landed, damaged])
  }
}
