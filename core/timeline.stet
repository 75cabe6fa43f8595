// The checksums of a run of ticks.

// A tick that a game can start from. A peer can choose it, so it needs a limit that leaves room to
// play on. A Size has one already, since it ends at 2^56, and no game gets there by playing.
pub type Tick = Size

pub const max_start_tick = 1 << 56
claim Tick.largest() == max_start_tick

// A game can play on for 2^56 ticks, even from the largest Tick.
pub const max_tick = 1 << 57
claim every start: Tick { start + (1 << 56) <= max_tick }

pub type ReachedTick = Int where 0 <= it <= max_tick

pub data Timeline {
  first_tick: ReachedTick,
  // The sum that the first tick started from, which says whether a split is older than that tick.
  start_sum: u64,
  // The sum at the end of each tick.
  sums: Deque<u64> = Deque(),
}

// How a peer's word for a tick compares with ours.
pub type Agreement = agrees | differs | not_ended_yet | not_retained

// The tick after the last one that has a sum.
pub fn Timeline.next_tick(self) -> Int { @first_tick + @sums.size }

pub fn Timeline.sum_after(self, tick: Int) -> u64? {
  if tick < @first_tick { none } else { try @sums.get(tick - @first_tick) }
}

pub fn Timeline.sum_before(self, tick: Int) -> u64? {
  if tick < @first_tick { return none }
  if tick == @first_tick { @start_sum } else { @sum_after(tick - 1) }
}

// Adds the next tick, and forgets the oldest if there would be too many.
pub fn Timeline.push(edit self, sum: u64, max_ticks: Size) {
  require 1 <= max_ticks, @sums.size <= max_ticks
  claim @next_tick() == (old self).next_tick() + 1
  claim @sums.size == min(old @sums.size + 1, max_ticks)
  claim @sum_after((old self).next_tick()) == sum
  claim every tick in @first_tick..(old self).next_tick() {
    @sum_after(tick) == (old self).sum_after(tick)
  }

  claim every tick in @first_tick..@next_tick() { @sum_before(tick) == (old self).sum_before(tick) }

  if @sums.size == max_ticks {
    @start_sum = @sums[0]
    @sums.pop_front()
    @first_tick += 1
  }

  @sums.push_back(sum)
}

pub fn Timeline.check(self, tick: Int, their_sum: u64) -> Agreement {
  claim (result == :agrees) == (@sum_after(tick) == their_sum)
  claim (result == :differs) == (@sum_after(tick) is some(sum) and sum != their_sum)

  if tick >= @next_tick() { return :not_ended_yet }
  sum = @sum_after(tick) else return :not_retained
  if sum == their_sum { :agrees } else { :differs }
}
