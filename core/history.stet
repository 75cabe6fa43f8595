// The sums of the latest ticks, and the changes that were made in them.

import ./archive { Archive, Flips, are_starts }
import ./batch { Batch, Flip }
import ./cells { Cells }
import ./change_log { ChangeLog }
import ./timeline { Tick, Timeline }
import ./zobrist

pub type Limit = Size where it >= 1

// The history should reach back over a few round trips to the slowest player.
pub data Limits {
  // This is ten seconds, at 60 ticks a second.
  ticks: Limit = 600,
  // Each usually takes 8 to 10 bytes.
  changes: Limit = 1 << 20,
}

pub type History {
  pub readonly timeline: Timeline,
  pub readonly max_ticks: Limit,
  max_changes: Limit,
  // The batch's changes come after the log's.
  log: ChangeLog,
  latest: Batch,
  // The number of each retained tick's first change, and then that of the tick in progress.
  starts: Deque<Int>,
}
  claim @timeline.sums.size <= @max_ticks and @starts.size == @timeline.sums.size + 1
  claim @log.capacity == @max_changes and are_starts(@starts.items(), @flips().size)
  claim every pub method except [record, record_tag] {
    @total() == (old self).total() and @flips() == (old self).flips()
  }

// The checksum that all the recorded changes add up to.
pub spec fn History.total(self) -> u64 { @latest.total() }

// Every change that has been recorded, including those that it has since let go.
pub spec fn History.flips(self) -> [Flip] { @log.flips + @latest.flips }

// Starts at tick 0, with an empty world.
pub fn History.new(limits: Limits) -> History {
  claim result.total() == 0 and result.flips().is_empty() and result.max_ticks == limits.ticks

  History {
    timeline: Timeline { first_tick: 0, start_sum: 0 },
    max_ticks: limits.ticks,
    max_changes: limits.changes,
    log: ChangeLog(limits.changes),
    latest: Batch.new(),
    starts: Deque.of([0]),
  }
}

pub fn History.restart(edit self, tick: Tick) {
  (sum, start) = (@sum(), @change_count())
  @timeline = Timeline { first_tick: tick, start_sum: sum }
  @starts = Deque.of([start])
  @log.seal(@oldest_change())
}

// Whether a change can be recorded without a call of make_room.
pub fn History.has_room(self) -> Bool { not @latest.is_full() }

pub fn History.make_room(edit self) {
  claim @has_room()

  if @has_room() { return }
  @log.push(@latest)
  @latest.clear()
}

// Records that a field was set. That takes no room if its value stayed the same.
pub inline fn History.record(edit self, at: Size, key: u64, before: u64, after: u64) {
  require @has_room()
  claim @total() == (old self).total() -% zobrist.hash(key, before) +% zobrist.hash(key, after)
  claim @flips()
    == (old self).flips() + if before == after { [] } else { [Flip { at, bits: before ^ after }] }

  @latest.push(at, key, before, after)
}

// Records a spawn or a despawn.
pub fn History.record_tag(edit self, flip: Flip, effect: u64) {
  proved require flip.bits != 0
  claim @total() == (old self).total() +% effect and @flips() == (old self).flips() + [flip]

  @make_room()
  @latest.push_with_effect(flip, effect)
}

// The checksum of the world, after all the changes that have been recorded.
pub fn History.sum(self) -> u64 {
  claim result == @total()

  @latest.sum()
}

// Returns the tick's sum.
pub fn History.end_tick(edit self) -> u64 {
  claim result == @total()

  (sum, start) = (@latest.settle(), @change_count())
  if @timeline.sums.size == @max_ticks { @starts.pop_front() }
  @starts.push_back(start)
  @timeline.push(sum, @max_ticks)
  @log.seal(@oldest_change())
  sum
}

// Keeps what's needed to find any retained tick's changes later, given the world as it is now.
pub fn History.archive(self, world: Cells) -> Archive {
  proved require every flip in @flips() { flip.at < world.words.size }
  claim result.first_tick == @timeline.first_tick and result.starts.size == @timeline.sums.size + 1

  Archive(@timeline.first_tick, @starts, Flips(@log, @latest, @oldest_change()), world)
}

fn History.change_count(self) -> Int { @log.count + @latest.count }

// The number of the oldest change that's within both limits.
fn History.oldest_change(self) -> Size {
  max(max(@starts[0], @change_count() - @max_changes), @log.oldest)
}
