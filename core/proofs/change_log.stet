part of change_log

spec fn is_empty(page: Page) -> Bool { page.end == 0 }

// A change takes at most two words.
spec fn is_full(page: Page) -> Bool { page.size() <= 2 * page.flips.size }

spec fn largest_page(capacity: Int) -> Int { (capacity / batch_size + 1) * max_batch_words }

spec fn have_room_for(open: [Page], capacity: Int) -> Bool {
  every at, page in open {
    page.size()
      == if at < page_count {
        min(largest_page(capacity), page_words)
      } else {
        largest_page(capacity)
      }
  }
}

spec fn are_full(pages: [Frozen<Page>], capacity: Int) -> Bool {
  every page in pages {
    is_full(page.value) and page.value.size() <= largest_page(capacity)
  }
}

// The number of the first change in an open page, or that it would be given.
spec fn first_open(open: [Page], at: Int, count: Int) -> Int {
  if 0 <= at < open.size and not is_empty(open[at]) { open[at].first } else { count }
}

spec fn are_filled_in_turn(open: [Page], current: Int, flips: [Flip]) -> Bool {
  current <= open.size and every at, page in open {
    is_part(page, flips)
      and (if at < current { is_full(page) })
      and (if at > current { is_empty(page) })
      and (if at == current and at > 0 { not is_empty(page) })
      and (is_empty(page)
        or page.end == first_open(open, at + 1, flips.size)
        or (at == page_count and current == open.size))
  }
}

proof fn still_lead_up_to(
  pages: [Frozen<Page>],
  end: Int,
  flips: [Flip],
  oldest: Int,
  added: [Flip],
  later: Int,
) {
  require lead_up_to(pages, end, flips, oldest), later >= oldest
  claim lead_up_to(pages, end, flips + added, later)
}

proof fn are_in_order(pages: [Frozen<Page>], end: Int, flips: [Flip], oldest: Int) {
  require lead_up_to(pages, end, flips, oldest)
  claim every at in 2..pages.size { pages[1].end <= pages[at].first }
}

proof fn full_pages_are_bounded(
  pages: [Frozen<Page>],
  end: Int,
  flips: [Flip],
  oldest: Int,
  capacity: Int,
  from: Int,
) {
  require lead_up_to(pages, end, flips, oldest), are_full(pages, capacity), 0 <= from < pages.size
  decreases pages.size - from
  claim pages[from..].sum(page => page.value.size())
    <= 2 * (pages[pages.size - 1].end - pages[from].first)

  if from + 1 < pages.size {
    full_pages_are_bounded(pages, end, flips, oldest, capacity, from + 1)
  }
}

// However long the game is, the log takes at most 64 bytes for each change that it may hold, and
// 275 KB more.
pub proof fn memory_is_bounded(log: ChangeLog) {
  claim log.words() <= 8 * log.capacity + 34_304

  pages = log.sealed.items()
  prove log.open.sum(page => page.size()) <= page_count * page_words + largest_page(log.capacity)
  if pages.size > 2 {
    full_pages_are_bounded(
      pages,
      first_open(log.open, 0, log.count),
      log.flips,
      log.oldest,
      log.capacity,
      2,
    )
  }
}
