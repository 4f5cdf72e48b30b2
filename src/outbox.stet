// Sends writes to the drive, and keeps track of which ones it has announced. Writes are tagged 0,
// 1, 2 and so on, so "this write and every earlier one are safe" is a comparison with `safe`.
import ./drive { Address, Drive, DriveError, Place, Tag, block_bytes, is_apart_from_earlier }
import ./image { Image, nth_block }

pub type Outbox {
  pub readonly sent: Size = 0,
  pub readonly safe: Size = 0,  // Every write with a lower tag has been announced.
  early: Set<Tag> = Set(),      // These were announced ahead of an earlier write.
  failure: DriveError? = none,  // why a write was refused

  // For each block, what it was last sent, and how many writes had been sent once that had.
  pub readonly image: ProofOnly<Image> = proof_only(Image { blocks: SpecMap() }),
  last_writes: ProofOnly<SpecMap<Address, Size>> = proof_only(SpecMap()),
}
  claim every at: Address { @last_write(at) <= @sent }
  // Only the drive's notices can make a write count as announced.
  claim every method except [listen, mark_announced] {
    every tag: Tag { @was_announced(tag) == (old self).was_announced(tag) }
  }

pub fn Outbox.new() -> Outbox {
  claim every at: Address { result.last_write(at) == 0 }
  claim every tag: Tag { not result.was_announced(tag) }

  Outbox {}
}

pub spec fn Outbox.was_announced(self, tag: Tag) -> Bool { tag < @safe or @early.has(tag) }

// One more than the tag of the block's latest write, or 0 if it has had none.
pub spec fn Outbox.last_write(self, at: Address) -> Size { @last_writes.get(at) else 0 }

// No write to the block is waiting for its notice.
pub spec fn Outbox.is_settled(self, at: Address) -> Bool { @last_write(at) <= @safe }

// The block has been written, and not since the first `count` writes.
pub spec fn Outbox.wrote_within(self, at: Address, count: Int) -> Bool {
  0 < @last_write(at) <= count
}

pub spec fn Outbox.has_sent(self, place: Place, blocks: [u8], count: Int) -> Bool {
  blocks.size <= place.size * block_bytes and every n: Size {
    if n < blocks.size / block_bytes {
      @image.block(place.address(n)) == nth_block(blocks, n)
        and @wrote_within(place.address(n), count)
    }
  }
}

// The image has each block as it was last sent, as the drive's reads do while the power is on.
pub spec fn Outbox.is_shown_by(self, image: Image) -> Bool {
  every at: Address { @last_write(at) == 0 or image.block(at) == @image.block(at) }
}

// The image has each block whose last write has been announced, as a power cut leaves it.
pub spec fn Outbox.is_kept_by(self, image: Image) -> Bool {
  every at: Address {
    if @wrote_within(at, @safe) { image.block(at) == @image.block(at) }
  }
}

pub spec fn Outbox.agrees_with(self, earlier: Outbox, at: Address) -> Bool {
  @last_write(at) == earlier.last_write(at) and @image.block(at) == earlier.image.block(at)
}

// Sends a sealed value.
pub fn Outbox.send(edit self, blocks: [u8], place: Place) {
  require blocks.size <= place.size * block_bytes and blocks.size % block_bytes == 0
  proved require every n: Size {
    n >= blocks.size / block_bytes or @is_settled(place.address(n))
  }

  claim @has_sent(place, blocks, @sent)
  claim every at: Address {
    @agrees_with(old self, at) or place.covers(at, blocks.size / block_bytes)
  }

  claim @sent == old @sent + blocks.size / block_bytes and @safe == old @safe

  for n in 0..blocks.size / block_bytes {
    invariant every at: Address { @agrees_with(old self, at) or place.covers(at, n) }
    invariant every done: Size {
      if done < n {
        @image.block(place.address(done)) == nth_block(blocks, done)
          and @wrote_within(place.address(done), @sent)
      }
    }

    proof is_apart_from_earlier(place, n)
    @send_block(place.address(n), blocks[n * block_bytes..(n + 1) * block_bytes])
  }
}

// A write that the drive refuses is like one that's lost, and so are all that follow. `listen`
// reports it, so a caller is never left with half of a step done.
pub fn Outbox.send_block(edit self, at: Address, block: [u8]) {
  require block.size == block_bytes

  // Two writes to a block could swap, so the earlier one has to have been announced.
  proved require @is_settled(at)

  // No tag is used twice, so a notice can't be taken for another write's.
  claim before Drive.write(tag, to, written) { tag == old @sent and to == at and written == block }
  claim Drive.write.calls.size <= 1
  claim Drive.write returned _ or @failure is not none
  claim @sent == old @sent + 1 and @safe == old @safe
  claim @image.block(at) == block and @last_write(at) == @sent
  claim every other: Address { other == at or @agrees_with(old self, other) }

  @sent += 1
  @image = proof_only(Image { blocks: @image.blocks.with_entry(at, block) })
  @last_writes = proof_only(@last_writes.with_entry(at, @sent))
  if @failure is not none { return }
  Drive.write(@sent - 1, at, block) catch e { @failure = e }
}

// Takes in the notices that have arrived. With `wait`, it waits for at least one.
pub fn Outbox.listen(edit self, wait: Bool) {
  // A write only counts as announced if the drive has announced it.
  claim every tag: Tag {
    not @was_announced(tag)
      or (old self).was_announced(tag)
      or any Drive.notices(_) returned tags { tags.has(tag) }
  }

  claim @sent == old @sent and @safe >= old @safe
  claim identical(@image, old @image) and identical(@last_writes, old @last_writes)
  claim if old @failure is not none { fails }
  claim if fails { identical(self, old self) }

  if @failure is some(failure) { fail copy failure }
  tags = Drive.notices(wait)
  if wait and tags.is_empty() {
    fail DriveError { message: "the drive has lost track of a write" }
  }

  @mark_announced(tags)
}

fn Outbox.mark_announced(edit self, tags: [Tag]) {
  claim every tag: Tag {
    @was_announced(tag) == ((old self).was_announced(tag) or tags.has(tag))
  }

  claim not @was_announced(@safe)
  claim @sent == old @sent and @safe >= old @safe

  @early.extend(tags)
  while @early.has(@safe) {
    _ = @early.swap_remove(@safe)
    @safe += 1
  }
}
