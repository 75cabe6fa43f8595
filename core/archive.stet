// A history as it was when a search began.
//
// The history only says which bits of which cells were flipped. Flipping them again takes the world
// back to the start of a tick, and playing the tick from there shows the objects and their values.

part proofs/archive

import ./batch { Batch, Flip, batch_size }
import ./cells { Cells, Column, id_of, run_size, vacancy_mark }
import ./change_log { ChangeLog, first_in, lead_up_to }
import ./deltas { Change }
import ./journal { Entry, Past, blank_of, entry_follows, word_in }
import ./page { Page }
import ./snapshot { Snapshot }
import ./timeline { ReachedTick }

// The changes whose numbers are in oldest..end. All but the latest few are in the pages.
pub type Flips {
  pub readonly oldest: Size,
  pub readonly end: Int,
  pages: List<Frozen<Page>>,
  latest: List<Flip>,
  paged: ProofOnly<List<Flip>>,
}
  claim @end == @paged.size + @latest.size and lead_up_to(@pages, @paged.size, @paged, @oldest)

// These include the ones before `oldest`, which it can't read.
pub spec fn Flips.all(self) -> [Flip] { @paged + @latest }

pub fn Flips.new(log: ChangeLog, latest: Batch, oldest: Size) -> Flips {
  proved require oldest >= log.oldest
  claim result.oldest == oldest and result.all() == log.flips + latest.flips

  Flips {
    oldest,
    end: log.count + latest.count,
    pages: log.share(oldest),
    latest: List.filled_by(latest.count, slot => latest.flip(slot)),
    paged: log.flips,
  }
}

// Changes are read in order. This keeps the place, and the last batch that was unpacked.
type Reader {
  page: Size = 0,
  first: Int = -batch_size,
  flips: [Flip; batch_size] = [Flip { at: 0, bits: 0 }; batch_size],
}

inline fn Flips.get(self, number: Int, edit reader: Reader) -> Flip {
  proved require @oldest <= number < @end and @is_reached(reader, number)
  claim never panics
  claim result == @all()[number] and @is_reached(reader, number + 1)

  first_latest = @end - @latest.size
  if number >= first_latest { return @latest[number - first_latest] }
  if number - batch_size >= reader.first {
    while @pages[reader.page].end <= number {
      invariant reader.page < @pages.size and @pages[reader.page].first <= number

      reader.page += 1
    }

    reader.first = @pages[reader.page].value.read(number, edit reader.flips)
  }

  reader.flips[number - reader.first]
}

spec fn Flips.is_reached(self, reader: Reader, number: Int) -> Bool {
  if reader.first < 0 { return reader.first == -batch_size and reader.page == 0 }
  reader.first <= number
    and first_in(@pages, reader.page, @paged.size) <= number
    and every slot, flip in reader.flips { @paged.get(reader.first + slot) == flip }
}

pub type Archive {
  first_tick: ReachedTick,
  // The number of each retained tick's first change, and then that of the tick in progress.
  starts: Deque<Int>,
  flips: Flips,
  // The world after all of those changes.
  world: Snapshot,
  pub readonly past: ProofOnly<Past>,
}
  claim @past.is_valid() and @past.first_tick == @first_tick and @past.starts == @starts.items()
  claim @flips.are_those_of(@past.entries) and are_in(@past.entries, @world.columns)
  claim has_recent(@flips, @past)
  claim covers(@world, @flips) and shows(@world, @past.entries)

pub spec fn Flips.are_those_of(self, entries: [Entry]) -> Bool {
  entries.size == @end and every number, entry in entries { entry.flip == @all()[number] }
}

// Whether each tick's changes can be read, unless the limit has been passed since it began.
pub spec fn has_recent(flips: Flips, past: Past) -> Bool {
  every start in past.starts {
    start >= flips.oldest or flips.end - start > past.max_changes
  }
}

// Whether some entries are the ones that led to these cells.
pub spec fn lead_to(entries: [Entry], world: Cells) -> Bool {
  are_in(entries, world.columns) and every at in 0..world.words.size {
    if world.is_cell(at) {
      world.words[at] == word_in(entries, at, blank_of(at, world.column_at(at)))
    }
  }
}

pub spec fn are_in(entries: [Entry], columns: [Column]) -> Bool {
  every entry in entries {
    entry.flip.at % run_size >= cells.label_size
      and columns.get(entry.flip.at / run_size) == entry.column
      and columns.get(entry.flip.at / run_size - entry.column.position())?.holds_tags() == true
  }
}

// Picking out the cells of one change takes about as long as copying this many.
const cells_per_change = 16

// A large world with a short history is only copied in part, so that the cost of starting a search
// is bounded by the history.
pub fn Archive.new(
  first_tick: ReachedTick,
  take starts: Deque<Int>,
  take flips: Flips,
  world: Cells,
  past: ProofOnly<Past>,
) -> Archive {
  proved require past.is_valid() and past.first_tick == first_tick and past.starts == starts.items()
  proved require flips.are_those_of(past.entries) and lead_to(past.entries, world)
  proved require has_recent(flips, past)
  claim result.past == past

  if world.words.size / cells_per_change <= flips.end - flips.oldest {
    return Archive { first_tick, starts, flips, world: Snapshot.whole(world), past }
  }

  var changed = List<Size>(), reader = Reader {}
  for number in flips.oldest..flips.end {
    invariant every done in flips.oldest..number {
      changed[done - flips.oldest] == flips.all()[done].at
    }

    changed.push(flips.get(number, edit reader).at)
  }

  Archive { first_tick, starts, flips, world: Snapshot.part(world, changed), past }
}

// Returns all the changes of a retained tick, or none if any is past the limit, since a part could
// blame the wrong field.
pub fn Archive.into_changes(take self, tick: Int) -> List<Change>? {
  proved require @past.retains(tick)
  claim never panics
  claim if result is some(changes) {
    @past.has_changes(tick, changes)
  } else {
    @past.has_lost(tick)
  }

  (from, to) = (@starts[tick - @first_tick], @starts[tick - @first_tick + 1])
  if from == to { return [] }
  if from < @flips.oldest { return none }

  spec entries = @past.entries
  Archive { flips, world: present, .. } = take self
  var world = present
  rewind(edit world, flips, from, proof_only(entries))

  var changes = List<Change>(), despawned: u64 = 0, reader = Reader {}
  changes.reserve_exact(to - from)
  for number in from..to {
    invariant flips.is_reached(reader, number) and covers(world, flips)
    invariant changes.size == number - from

    // The copy is the world as it was before this change.
    invariant are_in(entries, world.columns) and shows(world, entries[..number])

    // A tick never starts partway through a despawn, so its first change needs no earlier tag.
    invariant number == from or remembers(despawned, entries[number - 1])

    flip = flips.get(number, edit reader)
    changes.push(
      play(
        edit world,
        edit despawned,
        flip,
        proof_only(entries[number]),
        proof_only(entries[..number]),
      )
    )
  }

  changes
}

// Undoes the changes from the given number on. Their order doesn't matter.
fn rewind(edit world: Snapshot, flips: Flips, from: Int, entries: ProofOnly<List<Entry>>) {
  proved require flips.oldest <= from <= flips.end and flips.are_those_of(entries)
  proved require covers(world, flips) and shows(world, entries)
  claim never panics
  claim world.columns == old world.columns
    and covers(world, flips)
    and shows(world, entries[..from])

  spec present = world
  var reader = Reader {}
  for number in from..flips.end {
    invariant flips.is_reached(reader, number) and world.columns == present.columns
    invariant every at: Int {
      world.get(at)
        == if present.get(at) is some(word) {
          word ^ word_in(entries[from..number], at, 0)
        } else {
          none
        }
    }

    flip = flips.get(number, edit reader)
    proof flips_join(
      present.get(flip.at) else 0,
      word_in(entries[from..number], flip.at, 0),
      flip.bits,
    )
    world.flip(flip)
  }

  prove every at: Size { shows_cell(world, entries[..from], at) } by {
    if present.columns.get(at / run_size) is some(column) {
      flipping_again_undoes(entries, from, at, blank_of(at, column))
    }
  }
}

// A despawn vacates its row and then clears its fields, so its tag has to be remembered for those.
inline fn play(
  edit world: Snapshot,
  edit despawned: u64,
  flip: Flip,
  entry: ProofOnly<Entry>,
  earlier: ProofOnly<List<Entry>>,
) -> Change {
  proved require entry.flip == flip and entry.follows(earlier) and are_in([entry], world.columns)
  proved require world.covers(flip.at) and shows(world, earlier)
  proved require if entry.is_clearing {
    earlier.last() is some(last) and remembers(despawned, last)
  }

  claim never panics
  claim result == entry.change and remembers(despawned, entry)
  claim shows(world, earlier + [entry]) and world.columns == old world.columns
  claim every at: Int { (world.get(at) is none) == ((old world).get(at) is none) }

  column = world.column_at(flip.at)
  row = flip.at - column.offset
  (occupant, before) = (world.word_at(row), world.word_at(flip.at))
  is_vacant = occupant == vacancy_mark(row)
  world.flip(flip)
  after = before ^ flip.bits
  if flip.at != row {
    id = id_of(column.kind, if is_vacant { despawned } else { occupant })
    return Change { id, field: column.code(), before, after }
  }

  field = column.kind
  if is_vacant {
    return Change { id: id_of(column.kind, after), field, before: 0, after: 1 }
  }

  despawned = occupant
  Change { id: id_of(column.kind, occupant), field, before: 1, after: 0 }
}
