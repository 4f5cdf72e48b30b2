// A power cut or a kill, and then another during recovery or the run that follows.
import random
import /src/checkpoints { Checkpoint }
import /src/drive { block_bytes }
import /src/fake_drive { FakeDrive, empty_drive }
import /src/layout { Layout, Page, segment_bytes }
import ./model {
  Model, Step, any_fate, any_step, check_pending_writes, cut_in_every_way, kept_after_cut, run,
  short_run, small,
}

// The next run reads the dead one's pending writes as if they had landed, and reports them as kept.
test "what's kept after a kill survives a power cut, though it was still in the drive's cache" {
  set_time_limit(120s)
  killed = short_run(each(0..3)).filter(instant => not instant.drive.pending.is_empty())
  expect not killed.is_empty()
  for kill in killed {
    for instant in run(kill.drive.after_kill(), kill.model, [:commit]) {
      cut_in_every_way(instant, [:lost, :landed, :garbled])
    }
  }
}

test "a store survives one power cut or kill after another, even during recovery" {
  set_time_limit(120s)
  layout = Layout { pages: each(4, 12), log_blocks: each(4, 13) }
  cut_again_and_again(layout, kill_chance: each(0.0, 0.5), seed: each(0..20))
}

test "records survive one power cut or kill after another, in a ring of any size" {
  set_time_limit(120s)
  record_bytes = each(100, segment_bytes, 2 * segment_bytes + 1, 4 * segment_bytes)
  layout = Layout { pages: 4, log_blocks: each(8, 30), record_bytes }
  cut_again_and_again(layout, kill_chance: 0.3, seed: each(0..8))
}

fn cut_again_and_again(layout: Layout, kill_chance: F64, seed: Int) {
  var rng = random.new(seed)
  var fake = empty_drive(layout), model = Model(layout)
  for _ in 0..12 {
    fake.eagerness = rng.float() * 0.6
    fake.rng = random.new(rng.below(1000))
    instants =
      run(fake, model, List.filled_by(any_length(edit rng), _ => any_step(edit rng, layout)))
    for instant in instants {
      check_pending_writes(layout, instant)
      _ = kept_after_cut(instant, _ => any_fate(edit rng))
    }

    cut = instants[rng.below(instants.size)]
    model = cut.model
    fake = if rng.chance(kill_chance) {
      cut.drive.after_kill()
    } else {
      cut.drive.after_power_cut(_ => any_fate(edit rng))
    }
  }
}

// With no steps, the cut is likely to come during recovery.
fn any_length(edit rng: random.Rng) -> Size {
  if rng.chance(0.3) { 0 } else { rng.below(40) }
}

test "a transaction that recovery dropped doesn't come back, even if the one before is redone" {
  instants = run(empty_drive(small), Model(small), [:commit, :add(false), :commit])
  cut = instants.first_where(instant => instant.drive.pending.size == 3)
    else panic("no such moment")
  only_second = cut.drive.after_power_cut(n => if n == 0 { :lost } else { :landed })
  for instant in run(only_second, cut.model, [:commit]) {
    _ = kept_after_cut(instant, _ => :landed)
  }
}

// A store that's full but for these pages.
fn nearly_full_drive(layout: Layout, vacant: [Page], seed: Int) -> FakeDrive {
  var in_use = List.filled(layout.pages / 8, u8(255))
  for page in vacant { in_use[page / 8] ^= u8(1) << (page % 8) }
  checkpoint = Checkpoint { run: 0, last: 0, log_position: 0, in_use }.seal()
  expect checkpoint.size == layout.checkpoint_blocks() * block_bytes
  FakeDrive {
    ..FakeDrive.holding(concat([layout.label(), checkpoint, checkpoint])),
    rng: random.new(seed),
  }
}

test "a checkpoint of several blocks survives a power cut, and then one during recovery" {
  set_time_limit(120s)
  var rng = random.new(each(0..2))

  // Each of the checkpoint's three blocks has the bit of one usable page.
  layout = Layout { pages: 66_000, log_blocks: 4 }
  usable: List<Page> = [7, 40_000, 65_999]
  fill_all: List<Step> = [:add(false), :add(false), :add(false), :commit_durably]
  steps = fill_all + [:set(0, true), :free(1), :free(2), :commit, :add(false), :commit]
  for instant in run(nearly_full_drive(layout, usable, rng.below(1000)), Model { usable }, steps) {
    check_pending_writes(layout, instant)
    if instant.drive.pending.all(write => write.at >= layout.log_start()) { continue }
    cut_in_every_way(instant, [:lost, :landed])
    cut = instant.drive.after_power_cut(_ => any_fate(edit rng))
    again = run(cut, instant.model, [])
    _ = kept_after_cut(again[rng.below(again.size)], _ => any_fate(edit rng))
  }
}
