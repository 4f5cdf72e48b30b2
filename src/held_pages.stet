// The replaced pages that the journal holds in memory until a checkpoint has overwritten them.
part of journal

// A page's latest contents, which so far are only in the log.
data Held { number: Number, contents: Contents }

// Returns a live page's contents, or none if they're damaged or can't be read.
pub fn Journal.read(self, page: Page) -> List<u8>? {
  // It's what the page was last given, whether or not that has landed.
  claim every image: Image, number: Number {
    if succeeds
        and @outbox.is_shown_by(image)
        and reads_from(image)
        and @history.last_filling(number, page) is some(change) {
      result is some(contents) and change.gives(contents)
    }
  }

  prove every image: Image, number: Number {
    if page < @layout.pages
        and not @held.has(page)
        and @outbox.is_shown_by(image)
        and @history.last_filling(number, page) is some(change) {
      change.is_in_place(image, @layout, page)
    }
  } by {
    safety.shows_page(@state(), image, number, page)
  }

  proof keeps_data_until(@history, @checkpointed)
  prove if @held.get(page) is some(held) { @history.has_data(held.number, page) }

  if @held.get(page) is some(held) { return copy held.contents }
  entries.read_page(@layout, page) catch Unreadable { .. } { none }
}

// Each page is held with the contents of its last replacement after `from`, up to `to`.
spec fn holds_replacements(held: Map<Page, Held>, history: History, from: Int, to: Int) -> Bool {
  opaque
  (every page: Page {
    if held.get(page) is some(latest) {
      from < latest.number <= to
        and history.change(latest.number, page) is some(:replaced(contents))
        and contents == latest.contents
    }
  })
    and every number: Number, page: Page {
      if from < number <= to and history.change(number, page) is some(:replaced(_)) {
        held.get(page) is some(latest) and latest.number >= number
      }
    }
}

fn hold_back(edit held: Map<Page, Held>, entry: Entry) {
  claim every page: Page { held.get(page) == held_after(old held, entry, page) }

  for page, change in entry.changes {
    if change is :replaced(contents) { held[page] = Held { number: entry.number, contents } }
  }
}

spec fn held_after(held: Map<Page, Held>, entry: Entry, page: Page) -> Held? {
  if entry.changes.get(page) is some(:replaced(contents)) {
    Held { number: entry.number, contents }
  } else {
    held.get(page)
  }
}

// Drops the pages whose held contents a checkpoint has overwritten them with.
fn let_go(edit held: Map<Page, Held>, checkpointed: Number) {
  claim every page: Page {
    held.get(page)
      == if (old held).get(page) is some(was) and was.number > checkpointed {
        some(was)
      } else {
        none
      }
  }

  held.retain((_, page) => page.number > checkpointed)
}

proof fn holds_one_more(
  before: Map<Page, Held>,
  after: Map<Page, Held>,
  history: History,
  from: Size,
  step: Step,
) {
  require history.start.last <= from <= history.last() and step.entry.number == history.last() + 1
  require holds_replacements(before, history, from, history.last())
  require every page: Page { after.get(page) == held_after(before, step.entry, page) }
  claim holds_replacements(after, history.then(step), from, history.last() + 1)
}
