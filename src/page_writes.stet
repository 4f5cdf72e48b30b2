// The two ways in which the journal writes to pages' places.
part of journal

fn send_new_pages(edit outbox: Outbox, layout: Layout, pages: Map<Page, Contents>) {
  proved require every page, _ in pages {
    page < layout.pages and outbox.is_settled(layout.page_address(page))
  }

  claim outbox.safe == old outbox.safe and outbox.sent >= old outbox.sent
  claim every at: Address {
    has_sent_page(outbox, old outbox, at, new_contents(pages, layout.page_at(at)))
  }

  for page, contents in pages {
    invariant every at: Address {
      other = layout.page_at(at)
      is_to_come = other is some(n) and _rest.has(n)
      has_sent_page(
        outbox,
        old outbox,
        at,
        if is_to_come { none } else { new_contents(pages, other) },
      )
    }

    outbox.send_block(layout.page_address(page), sealed.seal(contents))
  }
}

// Writes each page that these transactions replaced, once, with its latest contents among them.
fn overwrite_pages(edit outbox: Outbox, layout: Layout, log: [Logged]) {
  // The drive has announced each entry's own writes, and every write before those.
  proved require every logged in log {
    every tag in 0..logged.writes { outbox.was_announced(tag) }
  }

  proved require every at: Address {
    replacement(log, 0, layout.page_at(at)) is none or outbox.is_settled(at)
  }

  claim outbox.safe == old outbox.safe and outbox.sent >= old outbox.sent
  claim every at: Address {
    has_sent_page(outbox, old outbox, at, replacement(log, 0, layout.page_at(at)))
  }

  var seen = Set<Page>()
  for i, logged in reverse log {
    invariant every at: Address {
      has_sent_page(outbox, old outbox, at, replacement(log, i, layout.page_at(at)))
    }

    for page, change in logged.entry.changes {
      invariant every other: Page {
        from = if _rest.has(other) { i + 1 } else { i }
        seen.has(other) == (latest_change(log, from, other) is not none)
      }

      invariant every at: Address {
        from = if layout.page_at(at) is some(other) and _rest.has(other) { i + 1 } else { i }
        has_sent_page(outbox, old outbox, at, replacement(log, from, layout.page_at(at)))
      }

      if seen.add(page) and change is :replaced(contents) {
        at = layout.page_address(page)
        prove replacement(log, i, layout.page_at(at)) == contents
          and replacement(log, i + 1, layout.page_at(at)) is none
        proof stays_latest(log, i, page)
        outbox.send_block(at, sealed.seal(contents))
      }
    }
  }
}

// The block was last sent these contents. If there are none, it has been left as it was.
spec fn has_sent_page(outbox: Outbox, earlier: Outbox, at: Address, contents: Contents?) -> Bool {
  payload = contents else return outbox.agrees_with(earlier, at)
  sealed.is_sealed(outbox.image.block(at))
    and sealed.payload_of(outbox.image.block(at)) == payload
    and outbox.wrote_within(at, outbox.sent)
}

spec fn new_contents(pages: Map<Page, Contents>, page: Page?) -> Contents? {
  if page is some(n) { pages.get(n) } else { none }
}

spec fn replacement(log: [Logged], from: Int, page: Page?) -> Contents? {
  if page is some(n) and latest_change(log, from, n) is some(:replaced(contents)) {
    contents
  } else {
    none
  }
}

// The last thing that the entries from index `from` on did to the page.
spec fn latest_change(log: [Logged], from: Int, page: Page) -> Change? {
  decreases max(log.size - from, 0)

  logged = log.get(from) else return none
  latest_change(log, from + 1, page) else logged.entry.changes.get(page)
}

proof fn stays_latest(log: [Logged], from: Int, page: Page) {
  require 0 <= from <= log.size and latest_change(log, from, page) is not none
  claim latest_change(log, 0, page) == latest_change(log, from, page)
  decreases from

  if from > 0 { stays_latest(log, from - 1, page) }
}

proof fn log_agrees_with_history(journal: Journal, page: Page, from: Int, to: Size) {
  require 0 <= from <= to <= journal.log.size
  claim latest_change(journal.log[..to], from, page)
    == journal.history.latest_change(page, journal.checkpointed + from, journal.checkpointed + to)
  decreases to - from

  if from < to { log_agrees_with_history(journal, page, from + 1, to) }
}
