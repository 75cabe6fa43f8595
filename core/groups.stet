// The second step of a search: narrowing a tick's changes to a few objects, so that the players
// needn't send them all. Objects are dealt into groups by id, and each group has its own sum.

import ./deltas { Change }
import ./zobrist

// How much one tick added to the checksum, in each group.
pub type GroupEffects = [u64; 256]

fn group_of(id: Int) -> u8 { u8(zobrist.hash_id(id) >> 56) }

pub fn effects_of(changes: [Change]) -> GroupEffects {
  var effects: GroupEffects = [0; 256]
  for change in changes {
    edit effect = effects[group_of(change.id)]
    effect = effect +% zobrist.effect(change.id, change.field, change.before, change.after)
  }

  effects
}

pub fn total(effects: GroupEffects) -> u64 {
  var sum: u64 = 0
  for effect in effects { sum = sum +% effect }
  sum
}

// The changes in the groups that the players disagree on.
pub fn disputed(changes: [Change], theirs: GroupEffects) -> List<Change> {
  ours = effects_of(changes)
  changes.filter(change => {
    group = group_of(change.id)
    ours[group] != theirs[group]
  })
}
