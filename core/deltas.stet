// The places in a world, and the changes that are made to them. The world, the history, a search
// and a repair all speak in these terms.

import ./zobrist

// The field is a code from the schema, and the words are stored ones. A spawn or a despawn changes
// the kind's own code.
pub data Change { id: Int, field: u64, before: u64, after: u64 }

// One field of one object.
pub data Place { id: Int, field: u64 }

pub data Step { before: u64, after: u64 }

// What a tick did to each field that it changed, or what a repair has to do.
pub type Delta = Map<Place, Step>

// What some changes did to one field: the word before the first of them, and after the last.
pub spec fn step_of(changes: [Change], place: Place) -> Step? {
  last = changes.last() else return none
  earlier = step_of(changes[..changes.size - 1], place)
  if last.id != place.id or last.field != place.field { return earlier }
  Step { before: earlier?.before else last.before, after: last.after }
}

// Keeps only each field's first and last values, since players may take different routes between
// them and still agree.
pub fn delta_of(changes: [Change]) -> Delta {
  claim every place: Place { result.get(place) == step_of(changes, place) }

  var delta = Delta()
  for at, change in changes {
    invariant every place: Place { delta.get(place) == step_of(changes[..at], place) }

    place = Place { id: change.id, field: change.field }
    delta.get_or_insert(place, Step { before: change.before, after: 0 }).after = change.after
  }

  delta
}

// How much a delta adds to the checksum.
pub fn effect_on_sum(delta: Delta) -> u64 {
  var effect: u64 = 0
  for place, step in delta {
    effect = effect +% zobrist.effect(place.id, place.field, step.before, step.after)
  }

  effect
}
