// A history as it was when a search began.
//
// The history only says which bits of which cells were flipped. Flipping them again takes the world
// back to the start of a tick, and playing the tick from there shows the objects and their values.

import ./batch { Flip }
import ./cells { Cells, id_of, vacancy_mark }
import ./deltas { Change }
import ./page { Page }
import ./snapshot { Snapshot }

// The changes whose numbers are in oldest..end. All but the latest few are in the pages.
pub data Flips { oldest: Int, end: Int, pages: List<Frozen<Page>>, latest: List<Flip> }

fn Flips.replay(self, from: Int, to: Int, visit: fn(Flip)) {
  for full in @pages {
    if from < full.end and full.first < to { full.value.replay(from, to, visit) }
  }

  first_latest = @end - @latest.size
  for number in max(from, first_latest)..to { visit(@latest[number - first_latest]) }
}

pub type Archive {
  first_tick: Int,
  // The number of each retained tick's first change, and then that of the tick in progress.
  starts: Deque<Int>,
  flips: Flips,
  // The world after all of those changes.
  world: Snapshot,
}

// Picking out the cells of one change takes about as long as copying this many.
const cells_per_change = 16

// A large world with a short history is only copied in part, so that the cost of starting a search
// is bounded by the history.
pub fn Archive.new(
  first_tick: Int,
  take starts: Deque<Int>,
  take flips: Flips,
  world: Cells,
) -> Archive {
  if world.words.size / cells_per_change <= flips.end - flips.oldest {
    return Archive { first_tick, starts, flips, world: Snapshot.whole(world) }
  }

  var changed = List<Size>()
  flips.replay(flips.oldest, flips.end, flip => changed.push(flip.at))
  Archive { first_tick, starts, flips, world: Snapshot.part(world, changed) }
}

// Returns all the changes of a retained tick, or none if any is past the limit, since a part could
// blame the wrong field.
pub fn Archive.into_changes(take self, tick: Int) -> List<Change>? {
  (from, to) = (@starts[tick - @first_tick], @starts[tick - @first_tick + 1])
  if from == to { return [] }
  if from < @flips.oldest { return none }

  edit world = @world
  @flips.replay(from, @flips.end, flip => world.flip(flip))

  var changes = List<Change>(), despawned: u64 = 0
  changes.reserve_exact(to - from)
  @flips.replay(from, to, flip => changes.push(play(edit world, edit despawned, flip)))
  changes
}

// A despawn vacates its row and then clears its fields, so its tag has to be remembered for those.
inline fn play(edit world: Snapshot, edit despawned: u64, flip: Flip) -> Change {
  column = world.column_at(flip.at)
  row = flip.at - column.offset
  (occupant, before) = (copy world.word_at(row), copy world.word_at(flip.at))
  is_vacant = occupant == vacancy_mark(row)
  world.flip(flip)
  after = before ^ flip.bits
  if flip.at != row {
    id = id_of(column.kind, if is_vacant { despawned } else { occupant })
    return Change { id, field: column.code(), before, after }
  }

  field = column.kind
  if is_vacant {
    return Change { id: id_of(column.kind, after), field, before: 0, after: 1 }
  }

  despawned = occupant
  Change { id: id_of(column.kind, occupant), field, before: 1, after: 0 }
}
