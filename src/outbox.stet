// Sends writes to the drive, and keeps track of which ones it has announced. Writes are tagged 0,
// 1, 2 and so on, so "this write and every earlier one are safe" is a comparison with `safe`.
import ./drive { Address, Drive, DriveError, Place, Tag, block_bytes }

pub type Outbox {
  pub readonly sent: Size = 0,
  pub readonly safe: Size = 0,  // Every write with a lower tag has been announced.
  early: Set<Tag> = Set(),      // These were announced ahead of an earlier write.
  failure: DriveError? = none,  // why a write was refused
}

pub fn Outbox.new() -> Outbox { Outbox {} }

pub spec fn Outbox.was_announced(self, tag: Tag) -> Bool { tag < @safe or @early.has(tag) }

// Sends a sealed value.
pub fn Outbox.send(edit self, blocks: [u8], place: Place) {
  require blocks.size <= place.size * block_bytes

  for n, block in blocks.chunks(block_bytes) { @send_block(place.address(n), block) }
}

// A write that the drive refuses is like one that's lost, and so are all that follow. `listen`
// reports it, so a caller is never left with half of a step done.
pub fn Outbox.send_block(edit self, at: Address, block: [u8]) {
  // No tag is used twice, so a notice can't be taken for another write's.
  claim before Drive.write(tag, to, _) { tag == old @sent and to == at }
  claim @sent == old @sent + 1 and @safe == old @safe

  @sent += 1
  if @failure is not none { return }
  Drive.write(@sent - 1, at, block) catch e { @failure = e }
}

// Takes in the notices that have arrived. With `wait`, it waits for at least one.
pub fn Outbox.listen(edit self, wait: Bool) {
  // A write only counts as announced if the drive has announced it.
  claim every tag: Tag {
    not @was_announced(tag)
      or (old self).was_announced(tag)
      or any Drive.notices(_) returned tags { tags.has(tag) }
  }

  claim @sent == old @sent and @safe >= old @safe

  if @failure is some(failure) { fail copy failure }
  tags = Drive.notices(wait)
  if wait and tags.is_empty() {
    fail DriveError { message: "the drive has lost track of a write" }
  }

  @note(tags)
}

fn Outbox.note(edit self, tags: [Tag]) {
  claim every tag: Tag {
    @was_announced(tag) == ((old self).was_announced(tag) or tags.has(tag))
  }

  claim not @was_announced(@safe)
  claim @sent == old @sent and @safe >= old @safe

  @early.extend(tags)
  while @early.has(@safe) {
    _ = @early.swap_remove(@safe)
    @safe += 1
  }
}
