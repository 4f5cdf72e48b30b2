// A disk on which one block of a store can't be read until it's written.
import io
import system { Disk, OpenFile }
import ./drive { block_bytes }

// This file has the block's number, and is emptied once the block has been written.
pub const marker = "bad_block"

pub type BadSector { marker: io.File }

pub fn BadSector.new() -> BadSector { BadSector { marker: io.open_to_write(marker) } }

fn BadSector.is_within(self, at: Int, size: Int) -> Bool {
  digits = @marker.read_exact(0, @marker.size()) catch e { panic("{e}") }
  block = digits?.to_int() else return false
  at < (block + 1) * block_bytes and block * block_bytes < at + size
}

pub BadSector is Disk {
  forward open, open_like, open_to_change, open_above, save_target, draft, draft_in_turn, draft_like
  forward create_to_replace, publish, copy_range, sync, sync_yielding, resize, reserve
  forward truncate_and_reopen, size, stat_file, lock, is_locked, sync_parent, unlink, keep_open
  forward free_space, close, real_path

  fn read_at(self, file: OpenFile, at: Int, edit into: [u8]) -> Disk.read_at {
    if @is_within(at, into.size) { :failed(:other) } else { Disk.read_at(file, at, edit into) }
  }

  fn read_at_yielding(self, file: OpenFile, at: Int, edit into: [u8]) -> Disk.read_at_yielding {
    if @is_within(at, into.size) { return :failed(:other) }
    Disk.read_at_yielding(file, at, edit into)
  }

  fn write_at(self, file: OpenFile, at: Int, data: [u8]) -> Disk.write_at {
    if @is_within(at, data.size) { expect Disk.resize(@marker.handle, 0) is :done }
    Disk.write_at(file, at, data)
  }
}
