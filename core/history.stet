// The sums of the latest ticks, and the changes that were made in them.

import ./archive { Archive, Flips, lead_to }
import ./batch { Batch, Flip, batch_size }
import ./cells { Cells }
import ./change_log { ChangeLog }
import ./journal { Entry, Past, are_coherent, key_of, one_more_entry, sum_of }
import ./timeline { Tick, Timeline }
import ./zobrist

pub type Limit = Size where it >= 1

// Whichever limit is reached first decides how far back a field can be traced. For a search that
// starts up to `delay` ticks after a split, keep `delay + 2` ticks, and all their changes.
pub data Limits {
  // This is ten seconds, at 60 ticks a second.
  ticks: Limit = 600,
  // Each usually takes 8 to 12 bytes.
  changes: Limit = 1 << 20,
}

pub type History {
  pub readonly timeline: Timeline,
  pub readonly max_ticks: Limit,
  pub readonly max_changes: Limit,
  // The batch's changes come after the log's.
  log: ChangeLog,
  latest: Batch,
  // The number of each retained tick's first change, and then that of the tick in progress.
  starts: Deque<Int>,
  // Every change that has been recorded, including those that it has since let go.
  pub readonly entries: ProofOnly<List<Entry>> = proof_only([]),
  // The checksum before any of them.
  pub readonly empty_checksum: ProofOnly<u64>,
}
  claim @timeline.sums.size <= @max_ticks and @starts.size == @timeline.sums.size + 1
  claim @log.capacity == @max_changes and @log.oldest <= @entries.size and @past().is_valid()
  claim are_kept(@entries, @log.flips + @latest.flips)
  claim @latest.total() == @empty_checksum +% sum_of(@entries)
  // Each sum in the timeline is that of the world at the time.
  claim every at, start in @starts.items() {
    @timeline.sum_before(@timeline.first_tick + at) == @empty_checksum +% sum_of(@entries[..start])
  }
  // The log has a retained tick's changes, unless the limit has been passed since it began.
  claim every start in @starts.items() {
    start <= @log.count_at_seal + batch_size
      and (start >= @log.oldest or @entries.size - start > @max_changes)
  }
  claim every method except [record, record_tag] {
    @total() == (old self).total() and @entries == old @entries
  }
  claim every method except [restart, end_tick] {
    identical(@timeline, old @timeline) and identical(@starts, old @starts)
  }
  claim every method {
    @max_ticks == old @max_ticks
      and @max_changes == old @max_changes
      and @empty_checksum == old @empty_checksum
  }

pub spec fn History.past(self) -> Past {
  Past {
    entries: @entries,
    first_tick: @timeline.first_tick,
    starts: @starts.items(),
    max_changes: @max_changes,
  }
}

spec fn are_kept(entries: [Entry], flips: [Flip]) -> Bool {
  entries.size == flips.size and every number, entry in entries { entry.flip == flips[number] }
}

// Whether the tick in progress has a change.
pub spec fn History.is_mid_tick(self) -> Bool {
  every start in @starts.items() { start < @entries.size }
}

// The checksum that all the recorded changes add up to.
pub spec fn History.total(self) -> u64 { @latest.total() }

// Starts at tick 0, with an empty world that has the given checksum.
pub fn History.new(limits: Limits, empty_checksum: u64) -> History {
  claim result.total() == empty_checksum
    and result.empty_checksum == empty_checksum
    and result.entries.is_empty()
  claim result.max_ticks == limits.ticks and result.max_changes == limits.changes

  History {
    timeline: Timeline { first_tick: 0, start_sum: empty_checksum },
    max_ticks: limits.ticks,
    max_changes: limits.changes,
    log: ChangeLog(limits.changes),
    latest: Batch.new(empty_checksum),
    starts: Deque.of([0]),
    empty_checksum: proof_only(empty_checksum),
  }
}

pub fn History.restart(edit self, tick: Tick) {
  claim @timeline.next_tick() == tick and @past().before(tick) == @entries
  claim @timeline.sums.is_empty()

  (sum, start) = (@sum(), @change_count())
  @log.seal(@oldest_change(start))
  @timeline = Timeline { first_tick: tick, start_sum: sum }
  @starts = Deque.of([start])
}

// Whether the tick in progress has a change.
pub fn History.has_begun_tick(self) -> Bool {
  claim result == @is_mid_tick()

  @change_count() > @starts[@starts.size - 1]
}

// Whether a change can be recorded without a call of make_room.
pub fn History.has_room(self) -> Bool { not @latest.is_full() }

pub fn History.make_room(edit self) {
  claim @has_room()

  if @has_room() { return }
  @log.push(@latest)
  @latest.clear()
}

// Records that a field was set. That takes no room if its value stayed the same.
pub inline fn History.record(
  edit self,
  at: Size,
  key: u64,
  before: u64,
  after: u64,
  entry: ProofOnly<Entry>,
) {
  require @has_room()
  proved require entry.flip == Flip { at, bits: before ^ after } and entry.follows(@entries)
  proved require key == key_of(entry.place())
    and entry.change.before == before
    and entry.change.after == after
  proved require if entry.is_clearing { @is_mid_tick() }
  claim @total() == (old self).total() -% zobrist.hash(key, before) +% zobrist.hash(key, after)
  claim @entries == if before == after { old @entries } else { old @entries + [entry] }

  proof one_more_entry(@entries, entry)
  @latest.push(at, key, before, after)
  @entries = proof_only(if before == after { @entries } else { @entries + [entry] })
}

// Records a spawn or a despawn.
pub fn History.record_tag(edit self, flip: Flip, effect: u64, entry: ProofOnly<Entry>) {
  proved require entry.flip == flip and entry.follows(@entries) and entry.column.holds_tags()
  proved require effect == entry.effect()
  claim @total() == (old self).total() +% effect and @entries == old @entries + [entry]
  claim @is_mid_tick()

  @make_room()
  proof one_more_entry(@entries, entry)
  proof differing_words_flip_bits(entry.tag(), u64(flip.at))
  @latest.push_with_effect(flip, effect)
  @entries = proof_only(@entries + [entry])
}

// The checksum of the world, after all the changes that have been recorded.
pub fn History.sum(self) -> u64 {
  claim result == @total()

  @latest.sum()
}

// Returns the tick's sum.
pub fn History.end_tick(edit self) -> u64 {
  spec ended = (old @timeline).next_tick()
  claim result == @total() and @past().before(ended + 1) == @entries
  claim @timeline.next_tick() == ended + 1 and @timeline.sum_after(ended) == result
  claim @timeline.sums.size == min(old @timeline.sums.size + 1, @max_ticks)
  claim every tick in @timeline.first_tick..=ended {
    @past().before(tick) == (old self).past().before(tick)
  }

  (sum, start) = (@latest.settle(), @change_count())
  is_full = @timeline.sums.size == @max_ticks
  @log.seal(@oldest_change(@starts[Int(is_full)]))
  if is_full { @starts.pop_front() }
  @starts.push_back(start)
  @timeline.push(sum, @max_ticks)
  sum
}

// Keeps what's needed to find any retained tick's changes later, given the world as it is now.
pub fn History.archive(self, world: Cells) -> Archive {
  proved require lead_to(@entries, world)
  claim result.past == @past()

  flips = Flips(@log, @latest, @oldest_change(@starts[0]))
  Archive(@timeline.first_tick, @starts, flips, world, proof_only(@past()))
}

fn History.change_count(self) -> Int { @log.count + @latest.count }

// The number of the oldest change that's within both limits, given where the first tick starts.
fn History.oldest_change(self, first_start: Int) -> Size {
  oldest = max(max(first_start, @change_count() - @max_changes), @log.oldest)
  Size.of(oldest) else change_log.too_many_changes()
}

proof fn differing_words_flip_bits(a: u64, b: u64) { claim (a ^ b == 0) == (a == b) }
