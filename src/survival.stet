// The store's main promise, proved from the journal's rules and recovery's claims. Nothing calls
// it.
part record_survival

import ./checkpoints { Checkpoint, choose, is_damaged }
import ./drive { DriveError, Place, block_bytes }
import ./engine { Engine }
import ./entries { Entry }
import ./history { extend_records, rolls_forward }
import ./image { Image, reads_from }
import ./layout { CheckpointCopy }
import ./outbox { Outbox }
import ./promise { Promise }
import ./reader { Cursor }
import ./records { RecordNumber, Span }
import ./recovery { Damage, Found, Recovered }
import ./ring_safety { has_earlier_segments, has_ring, leaves_ring }
import ./safety { State, has_saved }
import ./sealed
import ./tape { Tape }

// What's assumed of the drive after a power cut. A block whose last write hasn't been announced may
// hold anything at all, with one exception, which is what the checksums are for.
spec fn may_leave(state: State, image: Image) -> Bool {
  state.layout.is_label_of(image)
    and state.outbox.is_kept_by(image)
    and every which: CheckpointCopy {
      if state.is_writing(which) {
        is_damaged(image, state.layout, which)
          or state.last_sent(which).is_in(image, state.layout, which)
          or state.sent_before(which).is_in(image, state.layout, which)
      }
    }
}

// Recovers from whatever a power cut leaves of this engine's store.
pub fn recover_after_power_cut(engine: Engine) -> Recovered {
  spec state = engine.journal.state()

  claim every image: Image {
    if may_leave(state, image) and reads_from(image) {
      if succeeds {
        result.layout == state.layout
          and result.checkpoint.run == state.run
          and result.checkpoint.durable <= state.durable
          and result.unreadable is none
          and state.history.has_checkpoint(result.checkpoint, state.layout.pages)
          and keeps_durable(state, result.checkpoint, result.kept)
          and has_covered_pages(state, result.checkpoint, image)
          and state.history.has_summary(result.checkpoint)
          and has_ring(state, result.checkpoint, image)
      } else {
        fails DriveError or (fails Damage.impossible_entry(number) and number > state.durable)
      }
    }
  }

  prove every image: Image {
    if may_leave(state, image) { leaves(state, image, promise_of(state, image)) }
  } by {
    power_cut_leaves(state, image)
  }

  recovery.recover()
}

// A power cut alone is never taken for the loss of a durable transaction.
pub fn check_after_power_cut(engine: Engine) {
  spec state = engine.journal.state()

  claim every image: Image {
    if may_leave(state, image) and has_no_forged_entry(state, image) and reads_from(image) {
      never (fails Damage.lost_transaction(_))
    }
  }

  recovered = recover_after_power_cut(engine)
  if recovery.find_loss(recovered, recovery.search_log(recovered)) is some(loss) { fail loss }
}

// What's also assumed for that: whatever passes its checksum as an entry with this run's random
// name is one that this run sent.
spec fn has_no_forged_entry(state: State, image: Image) -> Bool {
  every entry: Entry, position: Size {
    if entry.run == state.run and entry.is_read_at(image, state.layout, position) {
      any step in state.history.steps { step.writes > 0 and step.entry == entry }
    }
  }
}

// Every durable transaction is covered by the checkpoint, or follows it in order.
spec fn keeps_durable(state: State, checkpoint: Checkpoint, kept: [Found]) -> Bool {
  checkpoint.last <= state.durable <= checkpoint.last + kept.size
    and every i in 0..state.durable - checkpoint.last {
      state.history.step(checkpoint.last + i + 1) is some(step) and kept[i].entry == step.entry
    }
}

// A page has what the checkpoint's transactions last gave it, unless a durable one that follows has
// changed it. This leaves out the pages that an earlier run put in their places.
spec fn has_covered_pages(state: State, checkpoint: Checkpoint, image: Image) -> Bool {
  every number: Size {
    every page in 0..state.layout.pages {
      if number <= checkpoint.last
          and state.history.filling(number, page) is some(change)
          and state.history.leaves_alone(page, number, state.durable) {
        change.is_in_place(image, state.layout, page)
      }
    }
  }
}

// What the power cut has left in this copy.
spec fn left_in(state: State, image: Image, which: CheckpointCopy) -> Checkpoint? {
  if state.last_sent(which).is_in(image, state.layout, which) { return state.last_sent(which) }
  if state.sent_before(which).is_in(image, state.layout, which) { return state.sent_before(which) }
  none
}

spec fn promise_of(state: State, image: Image) -> Promise {
  (first, second) = (left_in(state, image, :first), left_in(state, image, :second))
  Promise {
    image,
    layout: state.layout,
    first,
    second,
    checkpoint: if choose(first, second) is some((chosen, _)) { chosen } else { state.landed },
    history: state.history,
    durable: Size.of(state.durable) else 0,
  }
}

spec fn leaves(state: State, image: Image, promise: Promise) -> Bool {
  promise.is_kept()
    and promise.durable == state.durable
    and promise.checkpoint.run == state.run
    and promise.checkpoint.durable <= state.durable
    and state.history.has_checkpoint(promise.checkpoint, state.layout.pages)
    and has_covered_pages(state, promise.checkpoint, image)
    and state.history.has_summary(promise.checkpoint)
    and has_ring(state, promise.checkpoint, image)
}

spec fn is_running(state: State) -> Bool {
  state.keeps_all_safe()
    and state.is_open
    and state.history.has_checkpoint(state.landed, state.layout.pages)
    and state.landed.durable == state.landed.last
    and (if state.progress is some(progress) {
      progress.checkpoint.durable == progress.checkpoint.last
        and state.history.has_checkpoint(progress.checkpoint, state.layout.pages)
    })
}

proof fn power_cut_leaves(state: State, image: Image) {
  promise = promise_of(state, image)

  require is_running(state) and may_leave(state, image)

  claim leaves(state, image, promise)

  leaves_a_checkpoint(state, image)
  leaves_ring(state, promise.checkpoint, image)
  prove every number: Size {
    if promise.checkpoint.last < number <= promise.durable { promise.has_entry(number) }
  } by {
    leaves_entry(state, image, number)
  }

  prove every number: Size {
    if promise.checkpoint.last < number <= promise.durable { promise.has_new_pages(number) }
  } by {
    prove state.has_logged(number)
    prove every page: Size {
      if state.history.change(number, page) is some(change)
          and change is :added(_)
          and state.history.leaves_alone(page, number, state.durable) {
        change.is_in_place(image, state.layout, page)
      }
    } by {
      leaves_page(state, image, number, page)
    }
  }

  prove every number: Size {
    every page in 0..state.layout.pages {
      if number <= promise.checkpoint.last
          and state.history.filling(number, page) is some(change)
          and state.history.leaves_alone(page, number, state.durable) {
        change.is_in_place(image, state.layout, page)
      }
    }
  } by {
    leaves_page(state, image, number, page)
  }
}

proof fn leaves_value(outbox: Outbox, image: Image, place: Place, blocks: [u8], writes: Int) {
  require outbox.is_kept_by(image)
    and outbox.has_sent(place, blocks, writes)
    and writes <= outbox.safe
  require sealed.is_sealed(blocks)
  claim sealed.value_in(image, place) == sealed.payload_of(blocks)
  claim blocks.size / block_bytes
    == (sealed.header_bytes + sealed.payload_of(blocks).size).ceil_div(block_bytes)

  sealed.reads_back(image, place, blocks)
}

proof fn leaves_copies(state: State, image: Image, checkpoint: Checkpoint) {
  require state.outbox.is_kept_by(image)
    and checkpoint.in_use.size == state.layout.pages.ceil_div(8)
  claim every which: CheckpointCopy, writes: Size {
    if writes <= state.outbox.safe
        and has_saved(state.outbox, checkpoint, state.layout.checkpoint_place(which), writes) {
      checkpoint.is_in(image, state.layout, which)
    }
  } by {
    place = state.layout.checkpoint_place(which)
    prove every blocks: List<u8> {
      if checkpoint.is_sealed_as(blocks) and state.outbox.has_sent(place, blocks, writes) {
        checkpoint.is_in(image, state.layout, which)
      }
    } by {
      leaves_value(state.outbox, image, place, blocks, writes)
    }
  }
}

proof fn leaves_a_checkpoint(state: State, image: Image) {
  require is_running(state) and may_leave(state, image)
  claim promise_of(state, image).has_checkpoint()

  prove state.has_copies_saved()

  leaves_copies(state, image, state.last_sent(:first))
  leaves_copies(state, image, state.last_sent(:second))
}

proof fn leaves_entry(state: State, image: Image, number: Size) {
  require is_running(state) and state.outbox.is_kept_by(image)
  require state.landed.last < number <= state.durable
  claim promise_of(state, image).has_entry(number)

  prove state.has_logged(number)

  if state.history.step(number) is some(step) {
    place = state.layout.log_place(state.history.position_after(number - 1))
    leaves_value(state.outbox, image, place, step.blocks, step.writes)
  }
}

proof fn leaves_page(state: State, image: Image, number: Size, page: Size) {
  require state.is_safe() and state.outbox.is_kept_by(image) and page < state.layout.pages
  claim if state.history.step(number) is some(step)
      and step.entry.changes.get(page) is some(change)
      and state.placed_within(number, step, change) is some(writes)
      and writes <= state.outbox.safe
      and state.history.leaves_alone(page, number, state.durable) {
    change.is_in_place(image, state.layout, page)
  } by {
    prove state.has_placed(number, page)
  }
}
