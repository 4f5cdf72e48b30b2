// What the tests of a damaged block after a power cut share.
import random
import /src/checkpoints
import /src/drive { Drive }
import /src/engine { Engine }
import /src/fake_drive { FakeDrive, empty_drive }
import /src/layout { CheckpointCopy, Layout }
import ./model { Instant, Model, any_fate, any_step, expect_store, run }

// Some moments of a random run, and then of recovering from a power cut at each of those.
pub fn moments_with_recoveries(layout: Layout, edit rng: random.Rng) -> List<Instant> {
  fake = empty_drive(layout, rng.float() * 0.6, rng.below(1000))
  instants = run(fake, Model(layout), List.filled_by(30, _ => any_step(edit rng, layout)))
  var moments = copy instants
  for instant in instants.filter(_ => rng.chance(0.25)) {
    moments.append(run(instant.drive.after_power_cut(_ => any_fate(edit rng)), instant.model, []))
  }

  moments
}

// The later run takes the numbers of any transactions that were dropped.
pub fn expect_whole_now_and_later(take engine: Engine, model: Model) {
  kept = model.states[engine.journal.committed()].value
  expect_store(engine, model, kept, allows_damage: true)
  while engine.journal.committed() < model.states.size { _ = engine.commit() }
  engine.close()
  expect_store(Engine.open(), model, kept, allows_damage: true)
}

pub fn is_in_checkpoint(layout: Layout, at: Int) -> Bool { 0 < at < layout.log_start() }

pub fn checkpoint_is_torn(layout: Layout, fake: FakeDrive) -> Bool {
  with Drive = copy fake {
    CheckpointCopy.all.any(which => checkpoints.read(layout, which) is none)
  }
}
