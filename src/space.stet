// Decides which pages may be given out. A new page is written straight to its place, so it mustn't
// be one that any recovery could still need.
import ./checkpoints { Number }
import ./layout { Page }

pub type Use =
  | vacant
  | reserved  // for the transaction that's being put together
  | live(since: Number)
  | freed(since: Number, until: Number)  // and waiting for a checkpoint to cover `until`

// Whether the page has data, once the transactions up to `number` have been applied.
pub fn Use.has_data_at(self, number: Number) -> Bool {
  match self {
    :vacant | :reserved => false
    :live(since) => since <= number
    :freed(since, until) => since <= number < until
  }
}

pub type Space { pub readonly pages: List<Use>, search_from: Size = 0 }
  claim @search_from <= @pages.size
    and every page in 0..@search_from { @pages[page] is not :vacant }

spec fn Space.differs_only_at(self, other: Space, page: Page) -> Bool {
  @pages.size == other.pages.size
    and every n in 0..@pages.size { n == page or @pages[n] == other.pages[n] }
}

// This checkpoint's map has just the pages that have data as of that transaction.
pub spec fn Space.is_mapped_by(self, in_use: [u8], number: Number) -> Bool {
  in_use.size == @pages.size.ceil_div(8)
    and every page in 0..@pages.size { is_marked(in_use, page) == @pages[page].has_data_at(number) }
}

pub spec fn is_marked(in_use: [u8], page: Page) -> Bool {
  opaque
  page / 8 < in_use.size and (in_use[page / 8] & bit_for(page)) != 0
}

// `in_use` is a checkpoint's map of the pages.
pub fn Space.new(page_count: Size, in_use: [u8]) -> Space {
  claim result.pages.size == page_count and every page in 0..page_count {
    result.pages[page] == if is_marked(in_use, page) { Use.live(0) } else { Use.vacant }
  }

  pages = List.filled_by(page_count, page => {
    if (in_use[page / 8] & bit_for(page)) == 0 { Use.vacant } else { Use.live(0) }
  })

  Space { pages }
}

// Returns the map of the pages for a checkpoint at this transaction.
pub fn Space.in_use_at(self, number: Number) -> List<u8> {
  claim @is_mapped_by(result, number)

  var in_use = List.filled(@pages.size.ceil_div(8), u8(0))
  for page, use in @pages {
    if use.has_data_at(number) { mark(edit in_use, page) }
  }

  in_use
}

fn mark(edit in_use: [u8], page: Page) {
  claim every other: Page {
    is_marked(in_use, other) == (other == page or is_marked(old in_use, other))
  }

  in_use[page / 8] |= bit_for(page)
}

fn bit_for(page: Page) -> u8 { u8(1) << (page % 8) }

pub fn Space.is_live(self, page: Page) -> Bool { @pages.get(page) is some(:live(_)) }

pub fn Space.has_freed_pages(self) -> Bool { @pages.any(use => use is :freed(_, _)) }

// Takes the lowest vacant page.
pub fn Space.reserve(edit self) -> Page? {
  claim (result is none) == every use in old @pages { use is not :vacant }
  claim if result is some(page) {
    page < @pages.size
      and (old @pages)[page] is :vacant
      and @pages[page] is :reserved
      and @differs_only_at(old self, page)
  } else {
    @pages == old @pages
  }

  while @search_from < @pages.size and @pages[@search_from] is not :vacant { @search_from += 1 }
  if @search_from == @pages.size { return none }
  @pages[@search_from] = :reserved
  @search_from
}

pub fn Space.reserve_page(edit self, page: Page) {
  require @pages.get(page) is some(:vacant)
  claim @pages[page] is :reserved and @differs_only_at(old self, page)

  @pages[page] = :reserved
}

pub fn Space.cancel_reservation(edit self, page: Page) {
  require @pages.get(page) is some(:reserved)
  claim @pages[page] is :vacant and @differs_only_at(old self, page)

  @pages[page] = :vacant
  @search_from = min(@search_from, page)
}

pub fn Space.fill(edit self, page: Page, number: Number) {
  require @pages.get(page) is some(:vacant | :reserved)
  claim @pages[page] == :live(number) and @differs_only_at(old self, page)

  @pages[page] = :live(number)
}

pub fn Space.free(edit self, page: Page, number: Number) {
  claim (old @pages)[page] is :live(since) and @pages[page] == :freed(since, number)
  claim @differs_only_at(old self, page)

  :live(since) = @pages[page] else panic("only a live page can be freed")
  @pages[page] = :freed(since, number)
}

// Lets the pages that were freed up to this transaction be used again.
pub fn Space.release(edit self, checkpointed: Number) {
  claim @pages.size == old @pages.size and every page in 0..@pages.size {
    if (old @pages)[page] is :freed(_, until) and until <= checkpointed {
      @pages[page] is :vacant
    } else {
      @pages[page] == (old @pages)[page]
    }
  }

  // Wherever a recovery stops, no page that has data then is forgotten.
  claim every page in 0..@pages.size {
    every kept: Number {
      if kept >= checkpointed and (old @pages)[page].has_data_at(kept) {
        @pages[page].has_data_at(kept)
      }
    }
  }

  @search_from = 0
  for edit use in @pages {
    if use is :freed(_, until) and until <= checkpointed { use = :vacant }
  }
}
