// The last step of a search: comparing what one tick did to two worlds that began it alike.

import ../deltas { Delta, Place }

pub data Mismatch { place: Place, before: u64, ours: u64, theirs: u64 }

// Whether two deltas could have started from the same world.
pub fn start_alike(ours: Delta, theirs: Delta) -> Bool {
  ours.all((place, step) => theirs.get(place) is not some(other) or other.before == step.before)
}

// A player who didn't change a field still has the value that the other one changed it from.
pub fn find_mismatches(ours: Delta, theirs: Delta) -> List<Mismatch> {
  // No innocent field is blamed.
  claim every found in result { found.is_between(ours, theirs) }

  // No guilty one is missed.
  claim every place, step in ours {
    step.after == word_after(theirs, place, step.before) or is_listed(place, result)
  }

  claim every place, step in theirs {
    step.after == word_after(ours, place, step.before) or is_listed(place, result)
  }

  var found = List<Mismatch>()
  for place, step in ours {
    their_word = theirs.get(place)?.after else step.before
    if step.after != their_word {
      found.push(Mismatch { place, before: step.before, ours: step.after, theirs: their_word })
    }
  }

  for place, step in theirs {
    if not ours.has(place) and step.after != step.before {
      found.push(Mismatch { place, before: step.before, ours: step.before, theirs: step.after })
    }
  }

  found
}

pub spec fn Mismatch.is_between(self, ours: Delta, theirs: Delta) -> Bool {
  @ours != @theirs
    and @ours == word_after(ours, @place, @before)
    and @theirs == word_after(theirs, @place, @before)
    and (ours.get(@place) else theirs.get(@place))?.before == @before
}

spec fn word_after(delta: Delta, place: Place, before: u64) -> u64 {
  if delta.get(place) is some(step) { step.after } else { before }
}

spec fn is_listed(place: Place, mismatches: [Mismatch]) -> Bool {
  any found in mismatches { found.place == place }
}
