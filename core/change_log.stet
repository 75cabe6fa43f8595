// The latest changes, in pages. They're numbered from 0, in the order they were made.
//
// A tick's changes go in pages that were allocated before it began, so recording one never
// allocates. When it ends, the pages that it filled are sealed. Those never change, so searches
// share them.

import ./batch { Batch, batch_size }
import ./page { Page, max_batch_words }

// These are enough for most ticks.
const page_count = 4
const page_words = 1 << 13

pub type ChangeLog {
  sealed: Deque<Frozen<Page>> = Deque(),
  // The pages before the current one are full, and those after it are empty. The last is for a tick
  // that overflows the others. It has room for all the changes that the history may hold, but the
  // system gives it no memory until it's written to.
  open: List<Page>,
  current: Size = 0,
  pub readonly count: Int = 0,
} where open.size == page_count + 1

pub fn ChangeLog.new(capacity: Size) -> ChangeLog {
  most = (capacity / batch_size + 1) * max_batch_words
  var open = List.filled_by(page_count, _ => Page(min(most, page_words)))
  open.push(Page(most))
  ChangeLog { open }
}

// A tick that fills even the last page has more changes than the history may hold, so it will never
// be read. The rest of its batches are only counted.
pub fn ChangeLog.push(edit self, full: Batch) {
  while @current < @open.size and not @open[@current].push(@count, full) { @current += 1 }
  @count += batch_size
}

// Seals the full pages, puts empty ones in their place, and lets go of the changes before the given
// number.
pub fn ChangeLog.seal(edit self, oldest: Int) {
  for edit full in @open[..min(@current, page_count)] {
    empty = empty_page(edit @sealed, oldest, full.size())
    @sealed.push_back(Frozen.of(replace(edit full, empty)))
  }

  if @current >= page_count {
    @sealed.push_back(Frozen.of(@open[page_count].trimmed()))
    @open[page_count].clear()
  } else if @current > 0 {
    @open.swap(0, @current)
  }

  @current = 0

  // One page that has expired is kept, for a tick that needs more than usual.
  while @sealed.get(1) is some(second) and second.end <= oldest { @sealed.pop_front() }
}

// Uses the oldest page again, if it has expired.
fn empty_page(edit sealed: Deque<Frozen<Page>>, oldest: Int, size: Size) -> Page {
  has_expired = sealed.first() is some(first) and first.end <= oldest
  if has_expired and sealed.pop_front() is some(expired) and expired.value.size() == size {
    var recycled = expired.into_owned()
    recycled.clear()
    return recycled
  }

  Page(size)
}

// The pages that have the changes from the given number on. Only the open ones are copied.
pub fn ChangeLog.share(self, oldest: Int) -> List<Frozen<Page>> {
  var pages = List<Frozen<Page>>()
  for full in @sealed {
    if full.end > oldest { pages.push(full) }
  }

  for open in @open {
    if open.end > oldest { pages.push(Frozen.of(open.trimmed())) }
  }

  pages
}
