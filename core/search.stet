// Traces a desync with one peer. Both players run the same steps, and send up to three messages:
// 1. The sums of their retained ticks, from which both find the tick where they split.
// 2. What that tick added to the sum of each group of objects, from which both find the groups.
// 3. What it changed in those groups, from which both find the objects and fields.
//
// The folder search/ works out each step.

part search/honest_peers

import bytes { Bytes }
import ./archive { Archive }
import ./deltas { Change, Delta, Place, step_of }
import ./journal { Past, changes_have_steps, stored_word_in }
import ./report { Difference, Report }
import ./schema { Schema }
import ./search/groups { GroupEffects, is_disputed }
import ./search/mismatches { Mismatch, find_mismatches, start_alike }
import ./search/split { find_split, is_split }
import ./timeline { Timeline }

// The sums come with the schema's fingerprint. The groups come with their tick, and are none if
// its changes have been overwritten.
type Message = sums(u64, Timeline) | groups(Int, GroupEffects?) | changes(Delta)
Message is Bytes

// Our changes in the tick of the split.
data Played { changes: List<Change>, effects: GroupEffects }

// Each stage keeps only what the later ones need, so the archive is let go at the first message.
type Stage =
  | awaiting_sums(Archive)
  | awaiting_groups(Int, Played?)
  | awaiting_changes(Int, Delta)
  | finished

// It keeps the history as it was at the start, so the game can go on while the messages travel.
pub type Search {
  internal readonly schema: Schema,
  internal readonly ours: Timeline,
  theirs: Timeline,
  stage: Stage,
  internal readonly past: ProofOnly<Past>,
  // The groups' sums that we sent and that the peer did, once both are known.
  effects: ProofOnly<(GroupEffects, GroupEffects)> = proof_only(([0; 256], [0; 256])),
}
  claim if @stage is :awaiting_groups(tick, _) | :awaiting_changes(tick, _) {
    is_split(:began_in(tick), @ours, @theirs)
  }
  claim has_ticks_of(@past, @ours)
  claim match @stage {
    :awaiting_sums(retained) => retained.past == @past
    :awaiting_groups(tick, some(played)) => has_steps(@past, tick, played.changes)
    :awaiting_groups(tick, none) => @past.has_lost(tick)
    :awaiting_changes(tick, delta) => has_delta(@past, tick, delta, @effects.0, @effects.1)
    :finished => true
  }
  claim every method {
    identical(@schema, old @schema) and identical(@ours, old @ours) and @past == old @past
  }

spec fn has_ticks_of(past: Past, ours: Timeline) -> Bool {
  past.first_tick == ours.first_tick and past.starts.size == ours.sums.size + 1
}

spec fn has_steps(past: Past, tick: Int, changes: [Change]) -> Bool {
  every place: Place { past.has_step(tick, place, step_of(changes, place)) }
}

// Whether a delta is what a tick did in the disputed groups, and has nothing from the others.
spec fn has_delta(
  past: Past,
  tick: Int,
  delta: Delta,
  ours: GroupEffects,
  theirs: GroupEffects,
) -> Bool {
  every place: Place {
    if is_disputed(place.id, ours, theirs) {
      past.has_step(tick, place, delta.get(place))
    } else {
      not delta.has(place)
    }
  }
}

// What to do after a message.
pub type Progress = send(List<u8>) | done(Report)

pub type SearchError = malformed | different_schema | out_of_turn | inconsistent

pub SearchError is Shown {
  fn text(self) -> Text {
    match self {
      :malformed => "the peer's message can't be read"
      :different_schema => "the peer's game has other kinds or fields, or hashes them differently"
      :out_of_turn => "the peer's message isn't the one that comes next"
      :inconsistent => "the peer's changes don't fit its sums, or the world that they started from"
    }
  }
}

pub fn start(take declared: Schema, take ours: Timeline, take retained: Archive) -> Search {
  proved require has_ticks_of(retained.past, ours)
  claim identical(result.schema, declared) and identical(result.ours, ours)
  claim result.past == retained.past

  theirs = Timeline { first_tick: 0, start_sum: 0 }
  past = retained.past
  Search { schema: declared, ours, theirs, stage: :awaiting_sums(retained), past }
}

// The first message to send to the peer. It has to go before any that `receive` returns.
pub fn Search.opening(self) -> List<u8> {
  claim bytes.spells(result, Message.sums(@schema.fingerprint(), @ours))

  bytes.encode(Message.sums(@schema.fingerprint(), @ours))
}

// Takes the peer's next message. One that's refused leaves the search as it was.
pub fn Search.receive(edit self, message: [u8]) -> Progress fails SearchError {
  claim never panics
  claim if fails { identical(self, old self) }
  claim if succeeds and bytes.try_decode<Message>(message) is some(sent) {
    (old self).answers(sent, result, self)
  }

  claim if succeeds and result is :done(found) { is_right(found, @ours, @theirs) }
  claim if succeeds and bytes.try_decode<Message>(message) is some(:sums(_, sent)) {
    identical(@theirs, sent)
  } else {
    identical(@theirs, old @theirs)
  }

  decoded = bytes.try_decode<Message>(message) else fail :malformed
  progress = match take decoded {
    :sums(fingerprint, theirs) => @receive_sums(fingerprint, theirs)
    :groups(tick, theirs) => @receive_groups(tick, theirs)
    :changes(theirs) => @receive_changes(theirs)
  }

  if progress is :done(_) { @stage = :finished }
  progress
}

fn Search.receive_sums(edit self, fingerprint: u64, take theirs: Timeline) -> Progress
    fails SearchError {
  claim if succeeds { (old self).answers(:sums(fingerprint, theirs), result, self) }

  if @stage is not :awaiting_sums(_) { fail :out_of_turn }
  if fingerprint != @schema.fingerprint() { fail :different_schema }

  @theirs = theirs
  match find_split(@ours, @theirs) {
    :predates(tick) => :done(:predates_history(tick))
    :none_in(first, last) => :done(:no_difference(first, last))
    :no_shared_ticks => :done(:no_shared_ticks)
    :began_in(tick) => {
      :awaiting_sums(retained) =
        take replace(edit @stage, :finished) else panic("it was just tested")
      played = play(retained, tick)
      reply = bytes.encode(Message.groups(tick, played?.effects))
      @stage = :awaiting_groups(tick, played)
      :send(reply)
    }
  }
}

fn play(take retained: Archive, tick: Int) -> Played? {
  proved require retained.past.retains(tick)
  claim if result is some(played) {
    has_steps(retained.past, tick, played.changes)
  } else {
    retained.past.has_lost(tick)
  }

  spec past = retained.past
  changes = try retained.into_changes(tick)
  proof changes_have_steps(past, tick, changes)
  effects = groups.effects_of(changes)
  Played { changes, effects }
}

fn Search.receive_groups(edit self, their_tick: Int, their_effects: GroupEffects?) -> Progress
    fails SearchError {
  claim if succeeds {
    (old self).answers(:groups(their_tick, their_effects), result, self)
  }

  :awaiting_groups(tick, our_tick) = @stage else fail :out_of_turn
  if their_tick != tick { fail :inconsistent }

  theirs = their_effects else return :done(:changes_lost(tick))
  reached = @theirs.sum_before(tick).map(sum => sum +% groups.total_effect(theirs))
  if reached != @theirs.sum_after(tick) { fail :inconsistent }

  played = our_tick else return :done(:changes_lost(tick))
  ours = deltas.delta_of(groups.disputed_changes(played.changes, played.effects, theirs))
  @effects = proof_only((played.effects, theirs))
  reply = bytes.encode(Message.changes(ours))
  @stage = :awaiting_changes(tick, ours)
  :send(reply)
}

fn Search.receive_changes(self, theirs: Delta) -> Progress fails SearchError {
  claim if succeeds { @answers(:changes(theirs), result, self) }

  :awaiting_changes(tick, ours) = @stage else fail :out_of_turn

  // Taking their changes in place of ours has to turn our sum into theirs. Otherwise a damaged
  // message, or one from a third player, could blame an innocent field.
  gap = deltas.effect_on_sum(theirs) -% deltas.effect_on_sum(ours)
  reached = @ours.sum_after(tick).map(sum => sum +% gap)
  if reached != @theirs.sum_after(tick) or not start_alike(ours, theirs) { fail :inconsistent }

  found = find_mismatches(ours, theirs)
  :done(:diverged(tick, report.describe(@schema, found) else fail :inconsistent))
}

// Whether a report is the right one for two timelines, leaving aside which fields it lists.
spec fn is_right(found: Report, ours: Timeline, theirs: Timeline) -> Bool {
  match found {
    :diverged(tick, _) | :changes_lost(tick) => is_split(:began_in(tick), ours, theirs)
    :predates_history(tick) => is_split(:predates(tick), ours, theirs)
    :no_difference(first, last) => is_split(:none_in(first, last), ours, theirs)
    :no_shared_ticks => is_split(:no_shared_ticks, ours, theirs)
  }
}

// Whether a message is answered as it should be, leaving the search as `after`.
spec fn Search.answers(self, message: Message, answer: Progress, after: Search) -> Bool {
  match (message, answer) {
    (:sums(_, _), :send(reply)) => after.stage is :awaiting_groups(tick, played)
      and bytes.spells(reply, Message.groups(tick, played?.effects))
    (:sums(_, _), :done(found)) => found is not :diverged(_, _) | :changes_lost(_)
    (:groups(tick, theirs), :send(reply)) => @stage is :awaiting_groups(ours, some(played))
      and ours == tick
      and after.effects.0 == played.effects
      and after.effects.1 == theirs
      and after.stage is :awaiting_changes(same, delta)
      and same == tick
      and bytes.spells(reply, Message.changes(delta))
    (:groups(tick, theirs), :done(found)) =>
      found is :changes_lost(lost) and lost == tick and (theirs is none or @past.has_lost(tick))
    (:changes(theirs), :done(:diverged(tick, differences))) => @stage
        is :awaiting_changes(same, ours)
      and same == tick
      and are_mismatches(differences, @schema, ours, theirs)
    (:changes(_), _) => false
  }
}

spec fn are_mismatches(
  differences: [Difference],
  declared: Schema,
  ours: Delta,
  theirs: Delta,
) -> Bool {
  every difference in differences {
    any found: Mismatch {
      difference.says(found, declared) and found.is_between(ours, theirs)
    }
  }
}
