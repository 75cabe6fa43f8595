// A ring that holds the latest changes. They're numbered from 0, in the order they were made.

import ./zobrist

// The field is a code from the schema. A spawn or a despawn changes the kind's own code.
pub data Change { id: Int, field: u64, before: u64, after: u64 }

pub type ChangeLog {
  ring: List<Change>,
  next_slot: Size,
  pub readonly count: Int,
  // What all the changes have added to the checksum, including those that are gone.
  pub readonly sum: u64 = 0,
} where next_slot < ring.size and count >= 0

pub fn ChangeLog.new(capacity: Size) -> ChangeLog {
  require capacity >= 1

  blank = Change { id: 0, field: 0, before: 0, after: 0 }
  ChangeLog { ring: List.filled(capacity, blank), next_slot: 0, count: 0 }
}

pub fn ChangeLog.push(edit self, change: Change) {
  claim @count == old @count + 1 and @ring.size == old @ring.size
  claim @get(old @count) == change
  claim every number in max(@count - @ring.size, 0)..old @count {
    @get(number) == (old self).get(number)
  }

  // The ring is usually larger than the cache.
  @ring.prefetch(@next_slot + 32)
  @ring[@next_slot] = change
  @next_slot = if @next_slot + 1 == @ring.size { 0 } else { @next_slot + 1 }
  @count += 1
  @sum = @sum +% zobrist.effect(change.id, change.field, change.before, change.after)
}

// Returns none if the change has been overwritten, or hasn't been made.
fn ChangeLog.get(self, number: Int) -> Change? {
  if number < 0 or number >= @count { return none }
  age = @count - number
  if age > @ring.size { return none }
  @ring[if age <= @next_slot { @next_slot - age } else { @next_slot - age + @ring.size }]
}

// Returns all of the changes in from..to, or none of them, since a part could blame the wrong
// field.
pub fn ChangeLog.between(self, from: Int, to: Int) -> List<Change>? {
  var changes = List<Change>()
  for number in from..to { changes.push(try @get(number)) }
  changes
}
