// Runs the engine beside a plain model, so that the tests in this folder can cut the power at every
// moment of the run.
import bytes as binary
import random
import /src/drive { Drive }
import /src/engine { Engine, Refusal }
import /src/fake_drive { FakeDrive, Fate, Snapshot, Write, empty_drive }
import /src/layout { Layout, Page, segment_bytes }
import /src/records { Segment }
import /src/recovery { Damage }
import /src/sealed

pub type Pages = Map<Size, List<u8>>
pub type Slot = Int where 0 <= it < 4
pub type Length = Int where 0 <= it <= 4080

pub type Step =
  | add(is_large: Bool)
  | set(Slot, is_large: Bool)
  | put(Slot, is_large: Bool)
  | free(Slot)
  | append(Length)
  | commit
  | commit_durably
  | abort

// The pages, and every record that has been appended, of which the first `dropped` have rolled off.
pub data Store { pages: Pages = Pages(), records: List<Frozen<List<u8>>> = [], dropped: Int = 0 }

fn cost_of(texts: [Frozen<List<u8>>]) -> Int { texts.sum(text => text.value.size + 8) }

// What a user knows: the store after each transaction, and which was last called durable.
pub data Model {
  usable: List<Page>,  // The steps only touch these. Any others are in use from the start.
  states: List<Frozen<Store>> = [Frozen.of(Store {})],
  promised: Int = 0,
}

pub fn Model.new(layout: Layout) -> Model { Model { usable: List.filled_by(layout.pages, n => n) } }

// A moment at which the power could fail.
pub data Instant { drive: Snapshot, model: Model }

// Contents begin with how they were written, by which transaction, and in which step. Large ones
// reach every sector of a block, and differ from the others in each, so that any tear shows.
fn contents(kind: u8, number: Int, step: Int, is_large: Bool) -> List<u8> {
  var bytes: List<u8> = [kind, u8(number), u8(step)]
  if is_large { bytes.grow_to(3600, u8.wrap(41 * number + step)) }
  bytes
}

// Each page and record is as expected. With `allows_damage`, it may be reported as damaged instead.
pub fn expect_store(engine: Engine, model: Model, expected: Store, allows_damage: Bool = false) {
  expect expected.pages.all((page, _) => model.usable.has(page))
  for page in model.usable {
    found = engine.get(page) catch Damage.bad_page(_) {
      expect allows_damage
      continue
    }

    expect found == expected.pages.get(page)
  }

  expect_records(engine, expected, allows_damage)
}

pub fn expect_records(engine: Engine, expected: Store, allows_damage: Bool) {
  var cursor = engine.cursor(0)
  expect cursor.number == expected.dropped + 1
  expect engine.span().next.number == expected.records.size + 1
  for text in expected.records[expected.dropped..] {
    found = engine.next_record(edit cursor)
    expect found == text.value or (allows_damage and found is none)
  }
}

// Opens the store, and checks that it holds a prefix with every transaction that was promised.
pub fn open_and_check(model: Model) -> Engine {
  engine = Engine.open()
  kept = engine.journal.committed()
  expect model.promised <= kept < model.states.size
  expect_store(engine, model, model.states[kept].value)
  for page in 0..engine.journal.layout.pages {
    if not engine.has(page) { expect model.usable.has(page) }
  }

  engine
}

fn take_step(edit engine: Engine, edit model: Model, edit draft: Store, step: Step, index: Int) {
  number = model.states.size
  committed = copy model.states[number - 1].value
  match step {
    :add(is_large) => {
      bytes = contents('a', number, index, is_large)
      page = engine.add(bytes) catch Refusal.full {
        expect Set.of(draft.pages.keys() + committed.pages.keys()).size == model.usable.size
        return
      }

      expect not draft.pages.has(page) and not committed.pages.has(page)
      draft.pages[page] = bytes
    }
    :set(slot, is_large) => {
      page = model.usable[slot]
      bytes = contents(if committed.pages.has(page) { 's' } else { 'a' }, number, index, is_large)
      if not draft.pages.has(page) {
        expect engine.set(page, bytes) fails Refusal.no_such_page(_)
        return
      }

      engine.set(page, bytes)
      draft.pages[page] = bytes
    }
    :put(slot, is_large) => {
      page = model.usable[slot]
      bytes = contents(if committed.pages.has(page) { 's' } else { 'a' }, number, index, is_large)
      engine.put(page, bytes)
      draft.pages[page] = bytes
    }
    :free(slot) => {
      page = model.usable[slot]
      if draft.pages.swap_remove(page) is none {
        expect engine.free(page) fails Refusal.no_such_page(_)
      } else {
        engine.free(page)
      }
    }
    :append(length) => {
      var rng = random.new(1000 * number + index)
      (text, room) = (rng.bytes(length), engine.journal.layout.record_bytes)
      if cost_of(draft.records[committed.records.size..]) + length + 8 > room {
        expect engine.append(text) fails Refusal.too_large_for_room(_)
        return
      }

      draft.records.push(Frozen.of(text))
      while cost_of(draft.records[draft.dropped..]) > room { draft.dropped += 1 }
      expect engine.append(text) == draft.records.size
    }
    :commit | :commit_durably => {
      expect engine.commit() == number
      model.states.push(Frozen.of(draft))
      if step is :commit_durably {
        engine.wait_until_durable(number)
        expect engine.journal.durable() == number
      }
    }
    :abort => {
      engine.abort()
      draft = committed
    }
  }
}

// Moves the drive's history to `instants`. All through it, the user knew what `model` says.
fn move_history(edit instants: List<Instant>, edit fake: FakeDrive, model: Model) {
  for drive in replace(edit fake.history, []) { instants.push(Instant { drive, model }) }
}

// Opens the store, takes the steps and closes it. Returns every moment of that, recovery included.
pub fn run(take fake: FakeDrive, take model: Model, steps: [Step]) -> List<Instant> {
  var instants = List<Instant>()
  var engine = with Drive = edit fake { open_and_check(model) }
  move_history(edit instants, edit fake, model)
  model.promised = engine.journal.committed()
  model.states.truncate(model.promised + 1)

  var draft = copy model.states[model.promised].value
  for index, step in steps {
    with Drive = edit fake {
      take_step(edit engine, edit model, edit draft, step, index)
      expect_store(engine, model, draft)
    }

    move_history(edit instants, edit fake, model)
    model.promised = engine.journal.durable()
    expect engine.journal.durable_span.next.number - 1 == model.states[model.promised].records.size
    instants.push(Instant { drive: fake.now, model })
  }

  with Drive = edit fake { engine.close() }
  move_history(edit instants, edit fake, model)
  model.promised = model.states.size - 1
  instants.push(Instant { drive: fake.now, model })
  expect fake.flushes == 1
  instants
}

pub fn kept_after_cut(instant: Instant, fate: fn(Int) -> Fate) -> Int {
  with Drive = instant.drive.after_power_cut(fate) {
    open_and_check(instant.model).journal.committed()
  }
}

// Checks each write to a page or the ring that's on its way, against what's kept if nothing more
// lands.
pub fn check_pending_writes(layout: Layout, instant: Instant) {
  safe = kept_after_cut(instant, _ => :lost)
  for write in instant.drive.pending.filter(write => write.at >= layout.pages_start()) {
    if write.at >= layout.ring_start() {
      check_segment_write(layout, write, instant.model.states[safe].value)
      continue
    }

    page = write.at - layout.pages_start()
    (kind, number) = (write.block[16], Int(write.block[17]))
    if kind == 's' {
      expect number <= safe
    } else if safe < number {
      expect instant.model.states[safe..number].all(store => not store.pages.has(page))
    }
  }
}

// It only has records that are safe, and what it goes over can't come back.
fn check_segment_write(layout: Layout, write: Write, safe: Store) {
  payload = write.block[sealed.header_bytes..sealed.header_bytes + Int(write.block.load_le64(8))]
  segment = binary.try_decode<Segment>(payload) else panic("that isn't a segment")
  end = (segment.index + 1) * segment_bytes
  expect end <= cost_of(safe.records)
  expect end - layout.ring_blocks() * segment_bytes <= cost_of(safe.records[..safe.dropped])
}

pub fn any_fate(edit rng: random.Rng) -> Fate {
  match rng.below(4) {
    0 => :lost
    1 => :landed
    2 => :garbled
    else => :torn(u8(rng.below(256)))
  }
}

// The log has room for the largest transaction that the steps can make.
pub const small = Layout { pages: 4, log_blocks: 4 }
pub const small_with_room = Layout { pages: 4, log_blocks: 6, record_bytes: 2 * segment_bytes }

// A short run on two pages, which replaces, frees and reuses them, and goes around the log.
pub fn short_run(seed: Int) -> List<Instant> {
  steps: List<Step> = [
    :add(false),
    :commit,
    :set(0, true),
    :add(true),
    :commit,
    :set(0, true),
    :set(1, true),
    :commit,
    :free(0),
    :commit,
    :add(false),
    :commit_durably,
    :free(1),
    :set(0, false),
    :commit,
  ]
  layout = Layout { pages: 2, log_blocks: 5 }
  run(empty_drive(layout, seed: seed), Model(layout), steps)
}

// Cuts the power with each way of giving these fates to the pending writes.
pub fn cut_in_every_way(instant: Instant, fates: [Fate]) {
  for combination in 0..fates.size.pow(instant.drive.pending.size) {
    _ = kept_after_cut(instant, n => fates[combination / fates.size.pow(n) % fates.size])
  }
}

pub fn any_step(edit rng: random.Rng, layout: Layout) -> Step {
  if layout.record_bytes > 0 and rng.chance(0.4) {
    return :append(if rng.chance(0.2) { 4024 } else { rng.below(min(layout.record_bytes, 4081)) })
  }

  (slot, is_large) = (rng.below(4), rng.chance(0.3))
  match rng.below(24) {
    0..=3 => :add(is_large)
    4..=8 => :set(slot, is_large)
    9..=11 => :free(slot)
    12 => :commit_durably
    13 => :abort
    14..=16 => :put(slot, is_large)
    else => :commit
  }
}
