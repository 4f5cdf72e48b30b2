// A store is a folder, with the simulated drive's blocks in one file.
import file_details
import io
import ./checkpoints
import ./drive { Drive, Unreadable, block_bytes, read_block }
import ./layout { Layout }
import ./recovery { Damage, read_checkpoint, read_layout }
import ./simulated_drive { CacheSize, SimulatedDrive }

fn drive_file(folder: Path) -> Path { "{folder}/drive" }

// This empty file warns the next run that the disk may lack blocks which the drive's file shows.
fn warning_file(folder: Path) -> Path { "{folder}/unsaved" }

// Something else has the warning's name. It's somebody's own, so it's left alone.
pub data NotOurWarning { path: Text }

pub NotOurWarning is Shown {
  fn text(self) -> Text {
    "{@path}: this isn't the empty file that cabinet leaves; move it away"
  }
}

fn has_warning(folder: Path) -> Bool {
  found = file_details.metadata(warning_file(folder), follow: false) else return false
  if found.kind is not :file or found.size > 0 {
    fail NotOurWarning { path: "{warning_file(folder)}" }
  }

  true
}

// It needs no sync, since a power cut ends the danger.
fn leave_warning(folder: Path) {
  if not has_warning(folder) { _ = io.open_to_write(warning_file(folder), durable: false) }
}

// Writes out every block, so that the real disk has given the store all the room it will need.
pub fn create(folder: Path, layout: Layout) {
  _ = has_warning(folder)  // This fails if something else has its name.
  io.make_folders(folder)
  _lock = io.lock("{folder}/", wait: 0s)
  if io.exists(drive_file(folder)) { fail io.error(drive_file(folder), :exists) }
  io.save_with(drive_file(folder), add => {
    add(checkpoints.empty_store_header(layout))
    for _ in layout.log_start()..layout.total_blocks() { add([u8(0); block_bytes]) }
  })
}

// Lends out the store's drive. Only one run can have it at a time. The drive locks its own file,
// and the folder's lock covers making or replacing that.
pub fn with_drive<E>(
  folder: Path,
  cache_size: CacheSize,
  seed: Int,
  accepts_loss: Bool = false,
  use: fn(edit SimulatedDrive) fails E | io.Error,
) {
  _lock = io.lock("{folder}/", wait: 0s)
  if has_warning(folder) { save_afresh(folder, accepts_loss) }
  var simulated = SimulatedDrive.open(drive_file(folder), cache_size, seed)

  // Whoever made or moved the store may not have synced its names, and it would go with them.
  io.sync_parent(drive_file(folder))
  io.sync_parent(folder)

  use(edit simulated) catch e {
    // If the warning can't be written, the first failure is still the one to report.
    if simulated.has_lost_blocks {
      leave_warning(folder) catch _ {}
    }

    fail e
  }
}

// Replaces the drive's file with a copy, so that the disk has all that it shows. Writing it again
// in place would let a power cut tear blocks that have been announced.
fn save_afresh(folder: Path, accepts_loss: Bool) {
  with Drive = SimulatedDrive.open(drive_file(folder), cache_size: 1, seed: 0) {
    io.save_with(drive_file(folder), add => copy_blocks(accepts_loss, add))
  }

  // Copying takes long enough for somebody to have written to it.
  if has_warning(folder) { io.remove(warning_file(folder)) }
}

// Passes on each of the store's blocks. A copy loses an unreadable one for good, so that has to be
// accepted, and can't be if the store would never open again.
fn copy_blocks<E>(accepts_loss: Bool, add: fn([u8]) fails E) {
  layout = read_layout()
  (_, source) = read_checkpoint(layout)
  checkpoint = layout.checkpoint_place(source)
  for at in 0..layout.total_blocks() {
    block = read_block(at) catch Unreadable { .. } {
      if at == 0 or checkpoint.start <= at < checkpoint.start + checkpoint.size {
        fail Damage.unreadable_header(at)
      }

      if not accepts_loss { fail Damage.unreadable_block(at) }
      List.filled(block_bytes, u8(0))
    }

    add(block)
  }
}
