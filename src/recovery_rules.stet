// How recovery's claims tie what it finds to what the drive holds, and the lemmas that they need.
part of recovery

pub spec fn starts_as_promised(log: [Found], promise: Promise) -> Bool {
  log.size >= promise.count()
    and every i in 0..promise.count() { promise.is_entry(i, log[i].entry) }
}

pub spec fn has_new_pages(log: [Found], image: Image, layout: Layout) -> Bool {
  every i in 0..log.size {
    every page: Page {
      is_changed_later(log, i, log.size, page) or not is_lost(log[i].entry, page, image, layout)
    }
  }
}

// The entry was committed after a transaction that wasn't kept was known to be durable.
spec fn shows_loss(entry: Entry, recovered: Recovered) -> Bool {
  entry.run == recovered.checkpoint.run
    and entry.durable > recovered.checkpoint.last + recovered.kept.size
}

spec fn is_lost(entry: Entry, page: Page, image: Image, layout: Layout) -> Bool {
  opaque
  entry.changes.get(page) is some(change)
    and change is :added(_)
    and not change.is_in_place(image, layout, page)
}

spec fn is_changed_later(log: [Found], index: Int, count: Int, page: Page) -> Bool {
  any later in index + 1..count {
    log.get(later) is some(found) and found.entry.changes.has(page)
  }
}

spec fn Found.was_checked(self, image: Image, layout: Layout) -> Bool {
  every page: Page {
    @lost_pages.has(page) == is_lost(@entry, page, image, layout)
  }
}

spec fn is_reading(promise: Promise, layout: Layout, checkpoint: Checkpoint) -> Bool {
  reads_from(promise.image)
    and promise.layout == layout
    and promise.checkpoint == checkpoint
    and promise.has_log()
}

proof fn missing_means_lost(log: [Found], count: Size, page: Page) {
  require count <= log.size
  claim is_missing(log, count, page) == any i in 0..count {
    log[i].lost_pages.has(page) and not is_changed_later(log, i, count, page)
  }

  decreases count

  if count > 0 { missing_means_lost(log, count - 1, page) }
}

proof fn durable_prefix_is_whole(log: [Found], promise: Promise) {
  require promise.has_log() and starts_as_promised(log, promise)
  require every found in log { found.was_checked(promise.image, promise.layout) }
  claim is_whole(log, promise.count())

  (first, count) = (promise.checkpoint.last + 1, promise.count())
  prove every page: Page { not is_missing(log, count, page) } by {
    missing_means_lost(log, count, page)
    prove every i in 0..count {
      promise.history.change(first + i, page) == log[i].entry.changes.get(page)
    }
  }
}

proof fn stays_broken(recovered: Recovered, count: Size, more: Size) {
  require count <= more <= recovered.kept.size
  require not recovered.history_of_first(count).rolls_within(recovered.layout.record_bytes)
  claim not recovered.history_of_first(more).rolls_within(recovered.layout.record_bytes)
  decreases more

  if count < more {
    stays_broken(recovered, count, more - 1)
    extend_records(recovered.history_of_first(more - 1), recovered.kept[more - 1].step())
  }
}
