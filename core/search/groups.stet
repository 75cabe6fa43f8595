// The second step of a search: narrowing a tick's changes to a few objects, so that the players
// needn't send them all. Objects are dealt into groups by id, and each group has its own sum.

import ../deltas { Change, Place, step_of }
import ../zobrist

// How much one tick added to the checksum, in each group.
pub type GroupEffects = [u64; 256]

fn group_of(id: Int) -> u8 { u8(zobrist.hash_id(id) >> 56) }

pub fn effects_of(changes: [Change]) -> GroupEffects {
  var effects: GroupEffects = [0; 256]
  for change in changes {
    edit effect = effects[group_of(change.id)]
    effect = effect +% zobrist.effect(change.id, change.field, change.before, change.after)
  }

  effects
}

pub fn total_effect(effects: GroupEffects) -> u64 {
  var sum: u64 = 0
  for effect in effects { sum = sum +% effect }
  sum
}

// Whether the players disagree on the group that an object is in.
pub fn is_disputed(id: Int, ours: GroupEffects, theirs: GroupEffects) -> Bool {
  group = group_of(id)
  ours[group] != theirs[group]
}

// The changes in the groups that the players disagree on.
pub fn disputed_changes(
  changes: [Change],
  ours: GroupEffects,
  theirs: GroupEffects,
) -> List<Change> {
  claim every place: Place {
    step_of(result, place)
      == if is_disputed(place.id, ours, theirs) { step_of(changes, place) } else { none }
  }

  var kept = List<Change>()
  for at, change in changes {
    invariant every place: Place {
      step_of(kept, place)
        == if is_disputed(place.id, ours, theirs) { step_of(changes[..at], place) } else { none }
    }

    if is_disputed(change.id, ours, theirs) { kept.push(change) }
  }

  kept
}
