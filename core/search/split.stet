// The first step of a search: finding the tick in which two timelines part.

import ../timeline { Timeline }

pub type Split =
  // The sums were equal before this tick, and differ after it.
  | began_in(Int)
  // This is the oldest tick that both retain, and the sums differed before it as well as after.
  | predates(Int)
  // The sums agree in all the ticks that both retain, which are the first to the last of these.
  | none_in(Int, Int)
  | no_shared_ticks

// This looks at every tick. A binary search could miss a split that healed, as one does when the
// field is overwritten.
pub fn find_split(ours: Timeline, theirs: Timeline) -> Split {
  claim is_split(result, ours, theirs)

  first = max(ours.first_tick, theirs.first_tick)
  end = min(ours.next_tick(), theirs.next_tick())
  if first >= end { return :no_shared_ticks }

  for tick in first..end {
    if ours.sum_after(tick) == theirs.sum_after(tick) { continue }
    if ours.sum_before(tick) != theirs.sum_before(tick) { return :predates(tick) }
    return :began_in(tick)
  }

  :none_in(first, end - 1)
}

pub spec fn is_split(split: Split, ours: Timeline, theirs: Timeline) -> Bool {
  match split {
    :began_in(tick) => is_earliest_difference(tick, ours, theirs)
      and sum_at(ours, tick - 1) == sum_at(theirs, tick - 1)
    :predates(tick) => is_earliest_difference(tick, ours, theirs)
      and sum_at(ours, tick - 1) != sum_at(theirs, tick - 1)
      and not is_shared(tick - 1, ours, theirs)
    :none_in(first, last) => first <= last and every tick: Int {
      is_shared(tick, ours, theirs) == (first <= tick <= last) and not differs(tick, ours, theirs)
    }
    :no_shared_ticks => every tick: Int { not is_shared(tick, ours, theirs) }
  }
}

spec fn is_earliest_difference(tick: Int, ours: Timeline, theirs: Timeline) -> Bool {
  differs(tick, ours, theirs) and every earlier in 0..tick { not differs(earlier, ours, theirs) }
}

spec fn differs(tick: Int, ours: Timeline, theirs: Timeline) -> Bool {
  is_shared(tick, ours, theirs) and sum_at(ours, tick) != sum_at(theirs, tick)
}

spec fn is_shared(tick: Int, ours: Timeline, theirs: Timeline) -> Bool {
  0 <= tick - ours.first_tick < ours.sums.size and 0 <= tick - theirs.first_tick < theirs.sums.size
}

// The sum at the end of a retained tick, or of the one just before them.
spec fn sum_at(timeline: Timeline, tick: Int) -> u64 {
  at = tick - timeline.first_tick
  if 0 <= at < timeline.sums.size { timeline.sums[at] } else { timeline.start_sum }
}
