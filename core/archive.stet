// A history as it was when a search began.
//
// The history only says which bits of which cells were flipped. Flipping them again takes the world
// back to the start of a tick, and playing the tick from there shows the objects and their values.

import ./batch { Batch, Flip }
import ./cells { Cells, id_of, vacancy_mark }
import ./change_log { ChangeLog, first_in, lead_up_to }
import ./deltas { Change }
import ./page { Page }
import ./snapshot { Snapshot }

// The changes whose numbers are in oldest..end. All but the latest few are in the pages.
pub type Flips {
  pub readonly oldest: Size,
  pub readonly end: Int,
  pages: List<Frozen<Page>>,
  latest: List<Flip>,
  paged: ProofOnly<List<Flip>>,
}
  claim @end == @paged.size + @latest.size and lead_up_to(@pages, @paged.size, @paged, @oldest)

// These include the ones before `oldest`, which it can't read.
pub spec fn Flips.all(self) -> [Flip] { @paged + @latest }

pub fn Flips.new(log: ChangeLog, latest: Batch, oldest: Size) -> Flips {
  proved require oldest >= log.oldest
  claim result.oldest == oldest and result.all() == log.flips + latest.flips

  Flips {
    oldest,
    end: log.count + latest.count,
    pages: log.share(oldest),
    latest: List.filled_by(latest.count, slot => latest.flip(slot)),
    paged: log.flips,
  }
}

// Changes are read in order. `page` starts at 0, and keeps the place from one to the next.
inline fn Flips.get(self, number: Int, edit page: Size) -> Flip {
  proved require @oldest <= number < @end and @is_reached(page, number)
  claim never panics
  claim result == @all()[number] and @is_reached(page, number + 1)

  first_latest = @end - @latest.size
  if number >= first_latest { return @latest[number - first_latest] }
  while @pages[page].end <= number {
    invariant page < @pages.size and @pages[page].first <= number
    decreases @pages.size - page

    page += 1
  }

  @pages[page].value.get(number)
}

spec fn Flips.is_reached(self, page: Int, number: Int) -> Bool {
  page == 0 or first_in(@pages, page, @paged.size) <= number
}

pub type Archive {
  pub readonly first_tick: Size,
  // The number of each retained tick's first change, and then that of the tick in progress.
  pub readonly starts: Deque<Int>,
  flips: Flips,
  // The world after all of those changes.
  world: Snapshot,
}
  claim are_starts(@starts.items(), @flips.end) and covers(@world, @flips)

pub spec fn are_starts(starts: [Int], end: Int) -> Bool {
  every j, start in starts {
    0 <= start <= end and every i in 0..j { starts[i] <= start }
  }
}

spec fn covers(world: Snapshot, flips: Flips) -> Bool {
  every number in flips.oldest..flips.end { world.covers(flips.all()[number].at) }
}

// Picking out the cells of one change takes about as long as copying this many.
const cells_per_change = 16

// A large world with a short history is only copied in part, so that the cost of starting a search
// is bounded by the history.
pub fn Archive.new(
  first_tick: Size,
  take starts: Deque<Int>,
  take flips: Flips,
  world: Cells,
) -> Archive {
  proved require are_starts(starts.items(), flips.end)
  proved require every flip in flips.all() { flip.at < world.words.size }
  claim result.first_tick == first_tick and result.starts.items() == starts.items()

  if world.words.size / cells_per_change <= flips.end - flips.oldest {
    return Archive { first_tick, starts, flips, world: Snapshot.whole(world) }
  }

  var changed = List<Size>(), page: Size = 0
  for number in flips.oldest..flips.end {
    invariant flips.is_reached(page, number) and changed.size == number - flips.oldest
    invariant every done in flips.oldest..number {
      changed[done - flips.oldest] == flips.all()[done].at
    }

    changed.push(flips.get(number, edit page).at)
  }

  Archive { first_tick, starts, flips, world: Snapshot.part(world, changed) }
}

// Returns all the changes of a retained tick, or none if any is past the limit, since a part could
// blame the wrong field.
pub fn Archive.into_changes(take self, tick: Int) -> List<Change>? {
  proved require 0 <= tick - @first_tick < @starts.size - 1
  claim never panics

  (from, to) = (@starts[tick - @first_tick], @starts[tick - @first_tick + 1])
  if from == to { return [] }
  if from < @flips.oldest { return none }

  Archive { flips, world: present, .. } = take self
  var world = present, page: Size = 0
  for number in from..flips.end {
    invariant flips.is_reached(page, number) and covers(world, flips)

    world.flip(flips.get(number, edit page))
  }

  var changes = List<Change>(), despawned: u64 = 0
  changes.reserve_exact(to - from)
  page = 0
  for number in from..to {
    invariant flips.is_reached(page, number) and covers(world, flips)

    changes.push(play(edit world, edit despawned, flips.get(number, edit page)))
  }

  changes
}

// A despawn vacates its row and then clears its fields, so its tag has to be remembered for those.
inline fn play(edit world: Snapshot, edit despawned: u64, flip: Flip) -> Change {
  proved require world.covers(flip.at)

  column = world.column_at(flip.at)
  row = flip.at - column.offset
  (occupant, before) = (world.word_at(row), world.word_at(flip.at))
  is_vacant = occupant == vacancy_mark(row)
  world.flip(flip)
  after = before ^ flip.bits
  if flip.at != row {
    id = id_of(column.kind, if is_vacant { despawned } else { occupant })
    return Change { id, field: column.code(), before, after }
  }

  field = column.kind
  if is_vacant {
    return Change { id: id_of(column.kind, after), field, before: 0, after: 1 }
  }

  despawned = occupant
  Change { id: id_of(column.kind, occupant), field, before: 1, after: 0 }
}
