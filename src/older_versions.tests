// What older versions make of a store. They all give up, before they write anything, unless they
// can read a copy of the checkpoint.
import bytes { Bytes }
import ./layout { CheckpointCopy, Layout }
import ./records { Summary, no_records }
import ./sealed

// The most that any of them knows of a checkpoint.
data OlderCheckpoint {
  run: u64,
  last: Size,
  log_position: Size,
  in_use: List<u8>,
  records: Summary = no_records,
}

OlderCheckpoint is Bytes

pub fn older_version_opens(layout: Layout) -> Bool {
  for which in CheckpointCopy.all {
    payload = sealed.read(layout.checkpoint_place(which)) else continue
    if bytes.try_decode<OlderCheckpoint>(payload) is not none { return true }
  }

  false
}
