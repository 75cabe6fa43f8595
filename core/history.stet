// The sums of the latest ticks, and the changes that were made in them.

import ./change_log { Change, ChangeLog }
import ./timeline { Tick, Timeline }

pub type Limit = Size where it >= 1

// The history should reach back over a few round trips to the slowest player.
pub data Limits {
  // This is ten seconds, at 60 ticks a second.
  ticks: Limit = 600,
  // Each takes 32 bytes, which are allocated at the start.
  changes: Limit = 1 << 20,
}

pub type History {
  pub readonly timeline: Timeline,
  pub readonly max_ticks: Limit,
  log: ChangeLog,
  // The number of each retained tick's first change, and then that of the tick in progress.
  starts: Deque<Int>,
}
  claim @timeline.sums.size <= @max_ticks and @starts.size == @timeline.sums.size + 1

// Starts at tick 0, with an empty world.
pub fn History.new(limits: Limits) -> History {
  History {
    timeline: Timeline { first_tick: 0, start_sum: 0 },
    max_ticks: limits.ticks,
    log: ChangeLog(limits.changes),
    starts: Deque.of([0]),
  }
}

pub fn History.restart(edit self, tick: Tick) {
  @timeline = Timeline { first_tick: tick, start_sum: @sum() }
  @starts = Deque.of([@log.count])
}

pub fn History.record(edit self, change: Change) { @log.push(change) }

// The checksum of the world, after all the changes that have been recorded.
pub fn History.sum(self) -> u64 { @log.sum }

// Returns the tick's sum.
pub fn History.end_tick(edit self) -> u64 {
  if @timeline.sums.size == @max_ticks { @starts.pop_front() }
  @starts.push_back(@log.count)
  @timeline.push(@log.sum, @max_ticks)
  @log.sum
}

// Returns the changes of a retained tick, or none if any of them has been overwritten.
pub fn History.changes_in(self, tick: Int) -> List<Change>? {
  require @timeline.first_tick <= tick < @timeline.next_tick()

  at = tick - @timeline.first_tick
  @log.between(@starts[at], @starts[at + 1])
}
