// The latest changes, in pages. They're numbered from 0, in the order they were made.
//
// A tick's changes go in pages that were allocated before it began, so recording one never
// allocates. When it ends, the pages that it filled are sealed. Those never change, so searches
// share them.

part proofs/change_log

import ./batch { Batch, Flip, batch_size }
import ./page { Page, max_batch_words }

// These are enough for most ticks.
const page_count = 4
const page_words = 1 << 13

pub type ChangeLog {
  sealed: Deque<Frozen<Page>> = Deque(),
  // The pages before the current one are full, and those after it are empty. The last is for a tick
  // that overflows the others. It has room for all the changes that the history may hold, but the
  // system gives it no memory until it's written to.
  open: List<Page>,
  current: Size = 0,
  // It has all the changes whose numbers are in oldest..count.
  pub readonly oldest: Size = 0,
  pub readonly count: Size = 0,
  // All the changes that it was ever given, and how many there were when it was last sealed.
  pub readonly flips: ProofOnly<List<Flip>> = proof_only([]),
  pub readonly count_at_seal: ProofOnly<Size> = proof_only(0),
  pub readonly capacity: ProofOnly<Size>,
} where open.size == page_count + 1
  claim @flips.size == @count and @count_at_seal <= @count
  claim lead_up_to(@sealed.items(), first_open(@open, 0, @count), @flips, @oldest)
  claim are_filled_in_turn(@open, @current, @flips)
  claim if @current == @open.size { @oldest >= @count }
  claim if @current >= page_count { @open[page_count].first >= @count_at_seal }
  claim have_room_for(@open, @capacity) and are_full(@sealed.items(), @capacity)
  // Of the sealed pages, only the first two can have changes that were past the limit at the seal.
  claim every at, page in @sealed.items() {
    page.end <= @count_at_seal and (at < 2 or @count_at_seal - page.first < @capacity)
  }

// Whether the pages have all of these changes from `oldest` up to `end`, in order.
pub spec fn lead_up_to(pages: [Frozen<Page>], end: Int, flips: [Flip], oldest: Int) -> Bool {
  first_in(pages, 0, end) <= oldest and every at, page in pages {
    is_part(page.value, flips) and page.end <= first_in(pages, at + 1, end) <= max(page.end, oldest)
  }
}

pub spec fn first_in(pages: [Frozen<Page>], at: Int, end: Int) -> Int {
  if 0 <= at < pages.size { pages[at].first } else { end }
}

pub spec fn is_part(page: Page, flips: [Flip]) -> Bool {
  page.end <= flips.size and page.flips == flips[page.first..page.end]
}

// The words that its pages take.
pub spec fn ChangeLog.words(self) -> Int {
  @sealed.items().sum(page => page.value.size()) + @open.sum(page => page.size())
}

pub fn ChangeLog.new(capacity: Size) -> ChangeLog {
  claim result.count == 0 and result.oldest == 0 and result.capacity == capacity

  most = (capacity / batch_size + 1) * max_batch_words
  var open = List.filled_by(page_count, _ => Page(min(most, page_words)))
  open.push(Page(most))
  ChangeLog { open, capacity: proof_only(capacity) }
}

// A tick that fills even the last page has more changes than the history may hold, so it will never
// be read. The rest of its batches are only counted.
pub fn ChangeLog.push(edit self, full: Batch) {
  proved require full.is_full()
  claim never allocates
  claim never panics except [too_many_changes]
  claim @flips == old @flips + full.flips and @words() == (old self).words()
  claim @count_at_seal == old @count_at_seal and @capacity == old @capacity

  // It keeps what it has, unless this tick alone is past the limit.
  claim @oldest == old @oldest
    or (@oldest == @count and @count - @count_at_seal > @capacity + batch_size)

  spec was = self
  number = replace(edit @count, Size.of(@count + batch_size) else too_many_changes())
  @flips = proof_only(@flips + full.flips)
  while @current < @open.size and not @open[@current].push(number, full) {
    invariant identical(@open, was.open) and was.current <= @current <= was.current + 1
    invariant @current <= @open.size
    invariant @current == was.current or is_full(@open[was.current])

    @current += 1
  }

  if @current == @open.size { @oldest = max(@oldest, @count) }
  proof still_lead_up_to(
    @sealed.items(),
    first_open(was.open, 0, number),
    was.flips,
    was.oldest,
    full.flips,
    @oldest,
  )
  prove first_open(@open, 0, @count) == first_open(was.open, 0, number)
}

// At a change every nanosecond, this would take two years.
pub fn too_many_changes() -> never { panic("the history can't number more than 2^56 changes") }

// Seals the full pages, puts empty ones in their place, and lets go of the changes before the given
// number.
pub fn ChangeLog.seal(edit self, oldest: Size) {
  proved require oldest >= @oldest and @count - oldest <= @capacity
  claim never panics
  claim @flips == old @flips and @oldest == oldest
  claim @count_at_seal == @count and @capacity == old @capacity

  spec was = self
  for at in 0..min(@current, page_count) {
    invariant lead_up_to(@sealed.items(), first_open(was.open, at, @count), @flips, oldest)
    invariant @open.size == page_count + 1 and every each, page in @open {
      page.size() == was.open[each].size()
        and if each < at { is_empty(page) } else { identical(page, was.open[each]) }
    }

    empty = empty_page(
      edit @sealed,
      oldest,
      @open[at].size(),
      proof_only(was.open[at].first),
      @flips,
      @capacity,
    )
    @sealed.push_back(Frozen.of(replace(edit @open[at], empty)))
  }

  if @current >= page_count {
    overflow = Frozen.of(@open[page_count].trimmed())
    @sealed.push_back(overflow)
    @open[page_count].clear()
  } else if @current > 0 {
    @open.swap(0, @current)
  }

  (@current, @oldest, @count_at_seal) = (0, oldest, proof_only(@count))

  // One page that has expired is kept, for a tick that needs more than usual.
  while @sealed.get(1) is some(second) and second.end <= oldest { @sealed.pop_front() }

  proof are_in_order(@sealed.items(), first_open(@open, 0, @count), @flips, oldest)
}

// Uses the oldest page again, if it has expired.
fn empty_page(
  edit sealed: Deque<Frozen<Page>>,
  oldest: Int,
  size: Size,
  end: ProofOnly<Int>,
  flips: ProofOnly<List<Flip>>,
  capacity: ProofOnly<Size>,
) -> Page {
  proved require lead_up_to(sealed.items(), end, flips, oldest)
    and are_full(sealed.items(), capacity)
  claim lead_up_to(sealed.items(), end, flips, oldest) and are_full(sealed.items(), capacity)
  claim is_empty(result) and result.size() == size

  has_expired = sealed.first() is some(first) and first.end <= oldest
  if has_expired and sealed.pop_front() is some(expired) and expired.value.size() == size {
    var recycled = expired.into_owned()
    recycled.clear()
    return recycled
  }

  Page(size)
}

// The pages that have the changes from the given number on. Only the open ones are copied.
pub fn ChangeLog.share(self, oldest: Int) -> List<Frozen<Page>> {
  proved require oldest >= @oldest
  claim lead_up_to(result, @count, @flips, oldest)

  spec first = first_open(@open, 0, @count)
  var pages = List<Frozen<Page>>()
  for at, full in @sealed {
    invariant lead_up_to(pages, first_in(@sealed.items(), at, first), @flips, oldest)

    if full.end > oldest { pages.push(full) }
  }

  for at, open in @open {
    invariant lead_up_to(pages, first_open(@open, at, @count), @flips, oldest)

    if open.end > oldest { pages.push(Frozen.of(open.trimmed())) }
  }

  pages
}
