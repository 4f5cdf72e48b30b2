// A power cut, and then a block that can't be read.
import random
import /src/drive { Address, Drive }
import /src/engine { Engine }
import /src/fake_drive { FakeDrive }
import /src/layout { Layout }
import /src/recovery { Damage }
import ./damage {
  checkpoint_is_torn, expect_whole_now_and_later, is_in_checkpoint, moments_with_recoveries,
}
import ./model { Instant, any_fate, kept_after_cut, open_and_check, small, small_with_room }

type Opening = opened(Engine) | refused(unreadable: Address)

// A refusal has to name a block that can't be read. Only one that comes before the log may be said
// to shut the store for good.
fn try_opening(layout: Layout) -> Opening {
  engine = Engine.open() catch e {
    match e {
      Damage(:unreadable_block(at)) if at >= layout.log_start() => return :refused(at)
      Damage(:unreadable_header(at)) if at < layout.log_start() => return :refused(at)
      else => fail e
    }
  }

  :opened(engine)
}

test "after any power cut, no unreadable block costs a transaction until that's accepted" {
  set_time_limit(120s)
  var rng = random.new(each(0..6))
  layout = each(small, Layout { ..small, log_blocks: 13 }, small_with_room)
  for instant in moments_with_recoveries(layout, edit rng) {
    cut = instant.drive.after_power_cut(_ => any_fate(edit rng))
    kept = with Drive = copy cut { Engine.open().journal.committed() }
    for at in 1..layout.total_blocks() {
      with Drive = FakeDrive { ..cut, unreadable: at } {
        opening = try_opening(layout)
        if opening is :opened(engine) {
          expect engine.journal.committed() == kept
          expect_whole_now_and_later(engine, instant.model)
          continue
        }

        expect opening is :refused(named) and named == at
        expect Drive.history.is_empty()
        if is_in_checkpoint(layout, at) {
          expect checkpoint_is_torn(layout, cut)
          continue
        }

        accepted = Engine.open(accepts_loss: true).journal.committed()
        expect accepted <= kept and Engine.open().journal.committed() == accepted
      }
    }
  }
}

// Fails one read, and then works again.
type FlakyDrive { failing: Int?, reads: Int = 0 }

FlakyDrive is Drive {
  forward write, notices, flush

  fn read(edit self, at: Address) -> List<u8>? {
    @reads += 1
    if @failing == @reads { none } else { Drive.read(at) }
  }
}

// Returns the last transaction that opening keeps, and how many reads it makes.
fn count_opening_reads(fake: FakeDrive) -> (Int, Int) {
  with Drive = copy fake {
    with Drive = FlakyDrive { failing: none } { (Engine.open().journal.committed(), Drive.reads) }
  }
}

test "after any power cut, no read that fails just once costs a transaction" {
  set_time_limit(120s)
  var rng = random.new(each(0..3))
  layout = each(small, small_with_room)
  for instant in moments_with_recoveries(layout, edit rng) {
    cut = instant.drive.after_power_cut(_ => any_fate(edit rng))
    (kept, reads) = count_opening_reads(cut)
    for failing in 1..=reads {
      with Drive = copy cut {
        has_opened = with Drive = FlakyDrive { failing } { try_opening(layout) is :opened(_) }
        if not has_opened { expect Drive.history.is_empty() }
        expect open_and_check(instant.model).journal.committed() == kept
      }
    }
  }
}

test "a power cut while opening mends the log costs nothing" {
  set_time_limit(120s)
  var rng = random.new(each(0..3))
  layout = Layout { ..small, log_blocks: 13 }
  for instant in moments_with_recoveries(layout, edit rng) {
    cut = instant.drive.after_power_cut(_ => any_fate(edit rng))
    (kept, reads) = count_opening_reads(cut)

    // Opening ends its reads with a search of the whole log, kept entries and all.
    with Drive = copy cut {
      failing = reads - rng.below(layout.log_blocks)
      with Drive = FlakyDrive { failing } { expect try_opening(layout) is :opened(_) }
      for drive in Drive.history {
        expect kept_after_cut(Instant { ..instant, drive }, _ => any_fate(edit rng)) == kept
      }
    }
  }
}
