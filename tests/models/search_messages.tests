// The model of a search's messages, byte for byte, and of the sums in them. It keeps every change
// in a list, and calls none of the package's code.

import bytes { Bytes }
import convoy { Limits }
import splitmix

// The messages, as the package's first version wrote them.
pub data Timeline { first_tick: Size, start_sum: u64, sums: Deque<u64> }
pub data Place { id: Int, field: u64 }
pub data Step { before: u64, after: u64 }
pub type Message = sums(u64, Timeline) | groups(Int, [u64; 256]?) | changes(Map<Place, Step>)
pub Message is Bytes

pub data Change { place: Place, step: Step }

pub fn Place.id_hash(self) -> u64 { splitmix.mix(u64.wrap(@id) ^ 0x1e63_4831_9721_520d) }

pub fn Change.effect(self) -> u64 {
  key = @place.id_hash() ^ @place.field
  splitmix.mix(key ^ @step.after) -% splitmix.mix(key ^ @step.before)
}

pub data PlainTracker {
  limits: Limits,
  values: Map<Place, u64> = Map(),
  sum: u64 = 0,
  changes: List<Change> = [],
  // The sum, and the number of changes so far, as each tick since the latest restart began.
  starts: List<(u64, Int)> = [(0, 0)],
  restarted_at: Int = 0,
}

pub fn PlainTracker.write(edit self, id: Int, field: u64, after: u64) {
  place = Place { id, field }
  before = replace(edit @values.get_or_insert(place, 0), after)
  if before == after { return }
  change = Change { place, step: Step { before, after } }
  @changes.push(change)
  @sum = @sum +% change.effect()
}

pub fn PlainTracker.timeline(self) -> Timeline {
  first = max(@starts.size - 1 - @limits.ticks, 0)
  sums = Deque.of(@starts[first + 1..].map(start => start.0))
  Timeline { first_tick: @restarted_at + first, start_sum: @starts[first].0, sums }
}

pub fn PlainTracker.changes_in(self, tick: Int) -> List<Change>? {
  (from, to) = (@starts[tick - @restarted_at].1, @starts[tick - @restarted_at + 1].1)
  if from < to and @changes.size - from > @limits.changes { none } else { copy @changes[from..to] }
}
