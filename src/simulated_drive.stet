// A drive that's simulated on a file. Its cache is this process's memory, and a write lands when it
// moves from there to the file. The file is synced before each batch of notices, so that a notice
// is true of the real disk too.
import io
import random
import system { Disk }
import ./drive { Address, Drive, DriveError, Tag, block_bytes }

// A drive with little to do lands and announces its writes once they've waited this long.
const longest_delay = 1s

pub type CacheSize = Int where it >= 1

data Write { tag: Tag, at: Address, block: List<u8> }

pub type SimulatedDrive {
  file: io.File,
  spare: io.File,  // A second handle, since the first refuses to write once a sync has failed.
  cache_size: CacheSize,
  rng: random.Rng,
  cached: List<Write> = [],
  landed: List<Write> = [],  // These are in the file, which hasn't been synced since.
  safe: List<Tag> = [],      // These are synced, and their notices haven't been collected.
  catch_up_at: MonotonicTime? = none,
  failure: DriveError? = none,
  has_synced: Bool = false,  // Until it has, an earlier run's writes may be waiting for a sync too.

  // Whether the file may show blocks that the disk doesn't have, and that no later sync will save.
  pub readonly has_lost_blocks: Bool = false,
}

// Fails as busy if the file is already a drive, under any name. The seed decides the order in which
// writes land, and what a power cut does to them.
pub fn SimulatedDrive.open(path: Path, cache_size: CacheSize, seed: Int) -> SimulatedDrive {
  file = io.open_to_write(path, create: false)
  file.lock(wait: 0s)
  spare = io.open_to_write(path, create: false)
  SimulatedDrive { file, spare, cache_size, rng: random.new(seed) }
}

pub SimulatedDrive is Drive {
  fn read(self, at: Address) -> List<u8>? {
    if @cached.first_where(write => write.at == at) is some(write) { return write.block }
    @read_from_file(at) catch io.Error(e) { fail DriveError { message: e.unquoted() } }
  }

  fn write(edit self, tag: Tag, at: Address, block: [u8]) {
    @fail_if_broken()
    @cached.push(Write { tag, at, block })
    if @catch_up_at is none { @catch_up_at = Clock.monotonic() + longest_delay }
    if @cached.size > @cache_size { @land_one() }
    if @landed.size >= @batch_size() { @sync() }
  }

  fn notices(edit self, wait: Bool) -> List<Tag> {
    @fail_if_broken()
    if @catch_up_at is some(due) and Clock.monotonic() >= due {
      @catch_up()
    } else if wait and @safe.is_empty() {
      // Waiting only gives the drive time for its next batch, and the rest stays in the cache.
      while not @cached.is_empty() and @landed.size < @batch_size() { @land_one() }
      if not @landed.is_empty() { @sync() }
    }

    replace(edit @safe, [])
  }

  fn flush(edit self) {
    @fail_if_broken()
    while not @cached.is_empty() { @land_one() }
    @sync()
  }
}

// Each write in the cache is lost, lands whole, or lands in part with garbage after it.
pub fn SimulatedDrive.cut_power(edit self) {
  @fail_if_broken()
  for cached in replace(edit @cached, []) {
    if @rng.chance(0.25) { continue }
    var write = cached
    if @rng.chance(0.25) {
      torn_at = @rng.below(block_bytes)
      write.block[torn_at..].copy_from(@rng.bytes(block_bytes - torn_at))
    }

    @land(write)
  }

  @sync()
  @failure = DriveError { message: "the power is off" }
}

// Returns none for a bad sector. A file that ends within the block is a failure of the whole drive.
fn SimulatedDrive.read_from_file(self, at: Address) -> List<u8>? {
  found = @file.read_exact(at * block_bytes, block_bytes) catch io.Error { reason: :other, .. } {
    // That's how a bad sector fails, even one in a file that has been cut short.
    if @file.size() < (at + 1) * block_bytes { fail @cut_short() }
    return none
  }

  block = found else fail @cut_short()
  block
}

fn SimulatedDrive.cut_short(self) -> DriveError {
  DriveError { message: "{@file.name}: the file has been cut short" }
}

fn SimulatedDrive.batch_size(self) -> Int { @cache_size.ceil_div(2) }

fn SimulatedDrive.fail_if_broken(self) {
  if @failure is some(failure) { fail copy failure }
}

fn SimulatedDrive.break_down(edit self, cause: io.Error) -> DriveError {
  failure = DriveError { message: cause.unquoted() }
  @failure = failure
  failure
}

fn SimulatedDrive.catch_up(edit self) {
  while not @cached.is_empty() { @land_one() }
  if not @landed.is_empty() { @sync() }
  @catch_up_at = none
}

fn SimulatedDrive.land_one(edit self) { @land(@cached.swap_remove(@rng.below(@cached.size))) }

fn SimulatedDrive.land(edit self, take write: Write) {
  @file.write_at(write.at * block_bytes, write.block) catch e { fail @break_down(e) }
  @landed.push(write)
}

fn SimulatedDrive.sync(edit self) {
  if Disk.sync(@file.handle, whole: false) is :failed(reason) {
    // After a failed sync, the system may show these blocks to the next run and never save them.
    // Writing them again puts them in that run's flush. The first failure is the one to report.
    @has_lost_blocks = not @has_synced
    for write in @landed {
      @spare.write_at(write.at * block_bytes, write.block) catch _ { @has_lost_blocks = true }
    }

    fail @break_down(@file.error(reason))
  }

  @has_synced = true
  for write in replace(edit @landed, []) { @safe.push(write.tag) }
}
