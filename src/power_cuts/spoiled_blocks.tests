// A power cut, and then one spoiled block.
import random
import /src/checkpoints
import /src/drive { Drive }
import /src/engine { Engine }
import /src/entries
import /src/fake_drive { FakeDrive, Write, empty_drive }
import /src/layout { CheckpointCopy, Layout }
import /src/recovery { Damage }
import ./damage {
  checkpoint_is_torn, expect_whole_now_and_later, is_in_checkpoint, moments_with_recoveries,
}
import ./model {
  Instant, Model, Store, any_fate, any_step, expect_records, run, small, small_with_room,
}

// A transaction's entry as the drive saw it, and how many transactions it had announced by then.
data SeenEntry { number: Int, writes: List<Write> = [], announced: Int }

fn entries_seen(layout: Layout, instants: [Instant]) -> List<SeenEntry> {
  var seen = List<SeenEntry>()
  for instant in instants {
    pending = instant.drive.pending
    write = pending.last() else continue
    is_new = not seen.any(entry => entry.writes.has(write))
    if not (is_new and layout.log_start() <= write.at < layout.pages_start()) { continue }

    number = instant.model.states.size - 1
    if seen.size < number {
      announced = seen.count(entry => entry.writes.all(sent => tag_of(sent) < tag_of(pending[0])))
      seen.push(SeenEntry { number, announced })
    }

    seen[number - 1].writes.push(write)
  }

  seen
}

fn tag_of(write: Write) -> Int { write.tag else panic("an earlier run sent this write") }

fn SeenEntry.is_whole(self, layout: Layout) -> Bool {
  position = @writes[0].at - layout.log_start()
  entries.read(layout, position) is some((entry, _)) and entry.number == @number
}

fn is_noted_in_checkpoint(layout: Layout, number: Int) -> Bool {
  CheckpointCopy.all.any(
    which => checkpoints.read(layout, which) is some(saved) and saved.durable >= number
  )
}

// The store is refused just if an entry that's still whole came after a lost transaction's notices,
// or a checkpoint had noted that transaction.
fn check_spoiled_drive(layout: Layout, take fake: FakeDrive, model: Model, seen: [SeenEntry]) {
  with Drive = take fake {
    // The spoiled block may be in one copy of the checkpoint, while the cut tore the other.
    recovered = recovery.recover() catch Damage.no_checkpoint { return }
    kept = recovered.checkpoint.last + recovered.kept.size
    if seen.any(entry => entry.announced > kept and entry.is_whole(layout))
        or is_noted_in_checkpoint(layout, kept + 1) {
      expect Engine.open() fails Damage.lost_transaction(first) and first == kept + 1
      expect Drive.history.is_empty()
      expect Engine.open(accepts_loss: true).journal.committed() == kept
    }

    var engine = Engine.open()
    expect engine.journal.committed() == kept
    if layout.record_bytes > 0 {
      expect_records(engine, model.states[kept].value, allows_damage: true)
      expect_appending_to_go_on(edit engine, model.states[kept].value)
    }
  }
}

// It goes on until the kept records have all rolled off, damaged or not.
fn expect_appending_to_go_on(edit engine: Engine, kept: Store) {
  for n in 1..=6 {
    expect engine.append(List.filled(2008, u8(n))) == kept.records.size + n
    _ = engine.commit()
  }

  engine.close()
  var cursor = engine.cursor(0)
  expect cursor.number == kept.records.size + 3
  for n in 3..=6 {
    expect engine.next_record(edit cursor) == List.filled(2008, u8(n))
  }
}

test "whichever block is spoiled at any moment, a loss that the log shows is refused" {
  set_time_limit(120s)
  var rng = random.new(each(0..12))
  layout = each(small, Layout { ..small, log_blocks: 13 }, small_with_room)
  fake = empty_drive(layout, each(0.0, 0.5), rng.below(1000))
  instants = run(fake, Model(layout), List.filled_by(50, _ => any_step(edit rng, layout)))
  seen = entries_seen(layout, instants)
  for instant in instants {
    for at in 1..layout.total_blocks() {
      var cut = instant.drive.after_power_cut(_ => any_fate(edit rng))
      cut.spoil(at, rng.below(32))
      check_spoiled_drive(layout, cut, instant.model, seen)
    }
  }
}

test "no power cut and one spoiled block show half a transaction, in the next run or later" {
  set_time_limit(120s)
  var rng = random.new(each(0..8))
  layout = each(small, Layout { ..small, log_blocks: 13 }, small_with_room)
  for instant in moments_with_recoveries(layout, edit rng) {
    cut = instant.drive.after_power_cut(_ => any_fate(edit rng))
    for at in 1..layout.total_blocks() {
      with Drive = copy cut {
        Drive.spoil(at, rng.below(32))
        engine = Engine.open() catch Damage(damage) {
          expect Drive.history.is_empty()
          if damage is :lost_transaction(first) {
            expect Engine.open(accepts_loss: true).journal.committed() == first - 1
            expect Engine.open().journal.committed() == first - 1
          } else {
            // The block is in one copy of the checkpoint, and the cut tore the other.
            expect damage is :no_checkpoint and is_in_checkpoint(layout, at)
            expect checkpoint_is_torn(layout, cut)
          }

          continue
        }

        expect_whole_now_and_later(engine, instant.model)
      }
    }
  }
}
