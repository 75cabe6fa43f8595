// The last step of a search: comparing what one tick did to two worlds that began it alike.

import ./zobrist

// The field is a code from the schema, and the words are stored ones. A spawn or a despawn changes
// the kind's own code.
pub data Change { id: Int, field: u64, before: u64, after: u64 }

// One field of one object.
pub data Place { id: Int, field: u64 }

pub data Step { before: u64, after: u64 }

// What a tick did to each field that it changed.
pub type Delta = Map<Place, Step>

pub data Mismatch { place: Place, before: u64, ours: u64, theirs: u64 }

// What some changes did to one field: the word before the first of them, and after the last.
pub spec fn step_of(changes: [Change], place: Place) -> Step? {
  last = changes.last() else return none
  earlier = step_of(changes[..changes.size - 1], place)
  if last.id != place.id or last.field != place.field { return earlier }
  Step { before: earlier?.before else last.before, after: last.after }
}

// Keeps only each field's first and last values, since players may take different routes between
// them and still agree.
pub fn delta_of(changes: [Change]) -> Delta {
  claim every place: Place { result.get(place) == step_of(changes, place) }

  var delta = Delta()
  for at, change in changes {
    invariant every place: Place { delta.get(place) == step_of(changes[..at], place) }

    place = Place { id: change.id, field: change.field }
    delta.get_or_insert(place, Step { before: change.before, after: 0 }).after = change.after
  }

  delta
}

// How much a delta adds to the checksum.
pub fn effect_on_sum(delta: Delta) -> u64 {
  var effect: u64 = 0
  for place, step in delta {
    effect = effect +% zobrist.effect(place.id, place.field, step.before, step.after)
  }

  effect
}

// Whether two deltas could have started from the same world.
pub fn start_alike(ours: Delta, theirs: Delta) -> Bool {
  ours.all((place, step) => theirs.get(place) is not some(other) or other.before == step.before)
}

// A player who didn't change a field still has the value that the other one changed it from.
pub fn find_mismatches(ours: Delta, theirs: Delta) -> List<Mismatch> {
  // No innocent field is blamed.
  claim every found in result { found.is_between(ours, theirs) }

  // No guilty one is missed.
  claim every place, step in ours {
    step.after == word_after(theirs, place, step.before) or is_listed(place, result)
  }

  claim every place, step in theirs {
    step.after == word_after(ours, place, step.before) or is_listed(place, result)
  }

  var found = List<Mismatch>()
  for place, step in ours {
    their_word = theirs.get(place)?.after else step.before
    if step.after != their_word {
      found.push(Mismatch { place, before: step.before, ours: step.after, theirs: their_word })
    }
  }

  for place, step in theirs {
    if not ours.has(place) and step.after != step.before {
      found.push(Mismatch { place, before: step.before, ours: step.before, theirs: step.after })
    }
  }

  found
}

pub spec fn Mismatch.is_between(self, ours: Delta, theirs: Delta) -> Bool {
  @ours != @theirs
    and @ours == word_after(ours, @place, @before)
    and @theirs == word_after(theirs, @place, @before)
    and (ours.get(@place) else theirs.get(@place))?.before == @before
}

spec fn word_after(delta: Delta, place: Place, before: u64) -> u64 {
  if delta.get(place) is some(step) { step.after } else { before }
}

spec fn is_listed(place: Place, mismatches: [Mismatch]) -> Bool {
  any found in mismatches { found.place == place }
}
