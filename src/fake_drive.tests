// A drive in memory for tests, which lands a write only when it's told to or waited for. It keeps
// its whole history, so that a test can cut the power at any moment of a run.
import random
import ./checkpoints { empty_store_header }
import ./drive { Address, Drive, DriveError, Tag, block_bytes }
import ./layout { Layout }

pub type Blocks = Map<Address, Frozen<List<u8>>>

// A write of an earlier run has no tag, since its notice went with that run.
pub data Write { tag: Tag?, at: Address, block: Frozen<List<u8>> }

// The drive at one moment.
pub data Snapshot { safe: Blocks = Map(), pending: List<Write> = [] }

const sector_bytes = 512

// What a power cut does to a pending write. A torn one has a bit for each sector that landed, and
// the other sectors keep what they had.
pub type Fate = lost | landed | garbled | torn(sectors: u8)

// What's on the drive after a power cut, given the fate of each pending write by its position.
pub fn Snapshot.after_power_cut(self, fate: fn(Int) -> Fate) -> FakeDrive {
  var safe = @safe
  for n, write in @pending {
    match fate(n) {
      :lost => {}
      :landed => safe[write.at] = write.block
      :garbled =>
        safe[write.at] = Frozen.of(write.block[..12] + List.filled(block_bytes - 12, u8(7)))
      :torn(sectors) =>
        safe[write.at] = Frozen.of(tear(@safe_block(write.at), write.block, sectors))
    }
  }

  FakeDrive { now: Snapshot { safe } }
}

// The drive that the next run finds if only the program dies. The pending writes are still cached.
pub fn Snapshot.after_kill(self) -> FakeDrive {
  pending = @pending.map(write => Write { ..write, tag: none })
  FakeDrive { now: Snapshot { safe: @safe, pending } }
}

fn Snapshot.safe_block(self, at: Address) -> List<u8> {
  if @safe.get(at) is some(block) { copy block } else { List.filled(block_bytes, u8(0)) }
}

fn tear(take block: List<u8>, written: [u8], sectors: u8) -> List<u8> {
  for n, sector in written.chunks(sector_bytes) {
    if (sectors >> n) % 2 == 1 {
      block[n * sector_bytes..(n + 1) * sector_bytes].copy_from(sector)
    }
  }

  block
}

pub data FakeDrive {
  now: Snapshot = Snapshot {},
  history: List<Snapshot> = [],  // There's one for each write, from just after it was accepted.
  keeps_history: Bool = true,    // That's slow if thousands of writes are pending.
  unreported: List<Tag> = [],
  eagerness: F64 = 0.0,  // The chance of landing one more write, at each look for notices.
  rng: random.Rng = random.new(0),
  refuses: Tag? = none,  // It fails this one write, and carries on as if nothing had happened.
  unreadable: Address? = none,  // Reads of this block fail until it's written.
  waits: Int = 0,
  flushes: Int = 0,
}

pub fn FakeDrive.holding(bytes: [u8]) -> FakeDrive {
  var safe = Blocks()
  for block in bytes.chunks(block_bytes) { safe[safe.size] = Frozen.of(copy block) }
  FakeDrive { now: Snapshot { safe } }
}

// A store that has just been created.
pub fn empty_drive(layout: Layout, eagerness: F64 = 0.0, seed: Int = 0) -> FakeDrive {
  FakeDrive { ..FakeDrive.holding(empty_store_header(layout)), eagerness, rng: random.new(seed) }
}

// Lands the pending writes that are chosen, and has the next notices announce them.
pub fn FakeDrive.land(edit self, is_chosen: fn(Write) -> Bool) {
  for write in @now.pending.filter(is_chosen) {
    @now.safe[write.at] = write.block
    @now.pending.retain(other => other.at != write.at)
    if write.tag is some(tag) { @unreported.push(tag) }
  }
}

// Changes one byte of a block that has landed.
pub fn FakeDrive.spoil(edit self, at: Address, byte: Int) {
  var block = @now.safe_block(at)
  block[byte] ^= 1
  @now.safe[at] = Frozen.of(block)
}

fn FakeDrive.land_any(edit self) {
  at = @now.pending[@rng.below(@now.pending.size)].at
  @land(write => write.at == at)
}

pub FakeDrive is Drive {
  fn read(self, at: Address) -> List<u8>? {
    if @unreadable == at { return none }
    if @now.pending.first_where(write => write.at == at) is some(write) { return copy write.block }
    @now.safe_block(at)
  }

  fn write(edit self, tag: Tag, at: Address, block: [u8]) {
    if @refuses == tag { fail DriveError { message: "refused" } }
    if @now.pending.any(write => write.at == at) { panic("two writes to block {at} could swap") }
    if @unreadable == at { @unreadable = none }
    @now.pending.push(Write { tag, at, block: Frozen.of(copy block) })
    if @keeps_history { @history.push(@now) }
  }

  fn notices(edit self, wait: Bool) -> List<Tag> {
    if wait { @waits += 1 }
    while wait and @unreported.is_empty() and not @now.pending.is_empty() { @land_any() }
    while not @now.pending.is_empty() and @rng.chance(@eagerness) { @land_any() }
    replace(edit @unreported, [])
  }

  fn flush(edit self) {
    @flushes += 1
    @land(_ => true)
  }
}
