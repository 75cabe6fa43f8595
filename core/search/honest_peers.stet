// What's proved of a whole search between two players who both run this package. Only the tests
// call this, but it makes the real calls, and passes on the real bytes.

part of search

// Returns the first player's report.
pub fn investigate(take one: Search, take other: Search) -> Report fails SearchError {
  // No innocent field is blamed. Equal sums can't show that two worlds were alike, so that's a
  // condition.
  claim if succeeds
      and result is :diverged(tick, differences)
      and were_alike(one.past, other.past, tick) {
    every difference in differences {
      any found: Mismatch {
        difference.says(found, one.schema) and is_real(found, one.past, other.past, tick)
      }
    }
  }

  // A tick's changes are only given up as lost if a player has passed their limit since it began.
  claim if succeeds and result is :changes_lost(tick) {
    one.past.has_lost(tick) or other.past.has_lost(tick)
  }

  var ours = one, theirs = other
  (our_sums, their_sums) = (ours.opening(), theirs.opening())
  our_groups = match take ours.receive(their_sums) {
    :done(found) => return found
    :send(reply) => reply
  }

  :send(their_groups) = theirs.receive(our_sums) else fail :out_of_turn
  our_changes = ours.receive(their_groups)
  if our_changes is :done(found) { return found }
  :send(their_changes) = theirs.receive(our_groups) else fail :out_of_turn

  prove ours.effects.0 == theirs.effects.1 and ours.effects.1 == theirs.effects.0
  spec (us, them) = (ours, theirs)
  :done(found) = ours.receive(their_changes) else fail :out_of_turn
  proof if us.stage is :awaiting_changes(tick, our_delta)
      and them.stage is :awaiting_changes(their_tick, their_delta) {
    prove tick == their_tick
    mismatches_are_real(
      us.past, them.past, tick, our_delta, their_delta, us.effects.0, us.effects.1,
    )
  }

  found
}

spec fn were_alike(ours: Past, theirs: Past, tick: Int) -> Bool {
  every place: Place {
    stored_word_in(ours.before(tick), place) == stored_word_in(theirs.before(tick), place)
  }
}

// Whether a field had these stored words in the two worlds, as a tick began and as it ended.
spec fn is_real(found: Mismatch, ours: Past, theirs: Past, tick: Int) -> Bool {
  found.before == stored_word_in(ours.before(tick), found.place)
    and found.before == stored_word_in(theirs.before(tick), found.place)
    and found.ours == stored_word_in(ours.before(tick + 1), found.place)
    and found.theirs == stored_word_in(theirs.before(tick + 1), found.place)
    and found.ours != found.theirs
}

proof fn mismatches_are_real(
  ours: Past,
  theirs: Past,
  tick: Int,
  our_delta: Delta,
  their_delta: Delta,
  our_effects: GroupEffects,
  their_effects: GroupEffects,
) {
  require has_delta(ours, tick, our_delta, our_effects, their_effects)
  require has_delta(theirs, tick, their_delta, their_effects, our_effects)
  claim every found: Mismatch {
    if were_alike(ours, theirs, tick) and found.is_between(our_delta, their_delta) {
      is_real(found, ours, theirs, tick)
    }
  }
}
