// A ring that holds the latest changes. They're numbered from 0, in the order they were made.

import ./batch { Batch, Flip, batch_size }

pub type ChangeLog { ring: List<Flip>, next_slot: Size, pub readonly count: Int }
  where next_slot < ring.size and count >= 0

pub fn ChangeLog.new(capacity: Size) -> ChangeLog {
  ring = List.filled((capacity + 1).round_up(batch_size), Flip { at: 0, bits: 0 })
  ChangeLog { ring, next_slot: 0, count: 0 }
}

pub fn ChangeLog.push(edit self, full: Batch) {
  for slot in 0..batch_size { @ring[@next_slot + slot] = full.flip(slot) }
  @next_slot = (@next_slot + batch_size) % @ring.size
  @count += batch_size
}

// Visits the changes in from..to, in order. They have to be among the latest that fit its capacity.
pub fn ChangeLog.replay(self, from: Int, to: Int, visit: fn(Flip)) {
  for number in from..to { visit(@ring[number % @ring.size]) }
}
