// The latest changes, in pages. They're numbered from 0, in the order they were made.
//
// A tick's changes go in pages that were allocated before it began, so recording one never
// allocates. When it ends, the pages that it filled are sealed. Those never change, so searches
// share them.

import ./batch { Batch, batch_size }
import ./page { Page, max_batch_words }

// Most ticks only reach the first few pages, which are small. The others are large enough for the
// allocator to take straight from the system, so they use no memory until a tick needs them.
const small_page_count = 4
const small_page_words = 1 << 13
const large_page_words = 1 << 16

pub type ChangeLog {
  sealed: Deque<Frozen<Page>> = Deque(),
  // The pages before the current one are full, and those after it are spare.
  open: List<Page>,
  current: Size = 0,
  pub readonly count: Int = 0,
} where current < open.size

// The spare pages have room for more than `capacity` changes, however badly they pack.
pub fn ChangeLog.new(capacity: Size) -> ChangeLog {
  var batches_left = capacity / batch_size + 1, open = List<Page>()
  while batches_left > 0 {
    most = if open.size < small_page_count { small_page_words } else { large_page_words }
    size = min(most, batches_left * max_batch_words)
    if not open.is_empty() { batches_left -= size / max_batch_words }
    open.push(Page(size))
  }

  ChangeLog { open }
}

// A tick that uses up the spare pages has more changes than the history may hold, so it will never
// be read. The rest of its batches are only counted.
pub fn ChangeLog.push(edit self, full: Batch) {
  is_stored = @open[@current].end == @count and @open[@current].push(full)
  if not is_stored and @current + 1 < @open.size {
    @current += 1
    @open[@current].start_at(@count)
    if not @open[@current].push(full) { panic("every page has room for a batch") }
  }

  @count += batch_size
}

// Seals the full pages, replaces the spares that were used, and lets go of the changes before the
// given number.
pub fn ChangeLog.seal(edit self, oldest: Int) {
  for at in 1..=@current {
    spare = recycle(edit @sealed, oldest, @open[at].size()) else Page(@open[at].size())
    next = replace(edit @open[at], spare)
    @sealed.push_back(Frozen.of(replace(edit @open[0], next)))
  }

  @current = 0

  // One page that has expired is kept, for a tick that needs more than usual.
  while @sealed.get(1) is some(second) and second.end <= oldest { @sealed.pop_front() }
}

fn recycle(edit sealed: Deque<Frozen<Page>>, oldest: Int, size: Size) -> Page? {
  if (try sealed.first()).end > oldest { return none }
  expired = try sealed.pop_front()
  if expired.value.size() == size { expired.into_owned() } else { none }
}

// The pages that have the changes from the given number on. Only the open ones are copied.
pub fn ChangeLog.share(self, oldest: Int) -> List<Frozen<Page>> {
  var pages = List<Frozen<Page>>()
  for full in @sealed {
    if full.end > oldest { pages.push(full) }
  }

  for open in @open[..@current + 1] {
    if open.end > oldest { pages.push(Frozen.of(open.trimmed())) }
  }

  pages
}
