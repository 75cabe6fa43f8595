// Traces a desync with one peer. Both players run the same steps, and send up to three messages:
// 1. The sums of their retained ticks, from which both find the tick where they split.
// 2. What that tick added to the sum of each group of objects, from which both find the groups.
// 3. What it changed in those groups, from which both find the objects and fields.

import bytes { Bytes }
import ./archive { Archive }
import ./deltas { Change, Delta }
import ./groups { GroupEffects }
import ./report { Report }
import ./schema { Schema }
import ./split { find_split, is_split }
import ./timeline { Timeline }

// The sums come with the schema's fingerprint. The groups come with their tick, and are none if
// its changes have been overwritten.
type Message = sums(u64, Timeline) | groups(Int, GroupEffects?) | changes(Delta)
Message is Bytes

// Each stage keeps only what the later ones need, so the archive is let go at the first message.
type Stage =
  | awaiting_sums(Archive)
  | awaiting_groups(Int, List<Change>?)
  | awaiting_changes(Int, Delta)
  | finished

// It keeps the history as it was at the start, so the game can go on while the messages travel.
pub type Search { schema: Schema, ours: Timeline, theirs: Timeline, stage: Stage }
  claim if @stage is :awaiting_groups(tick, _) | :awaiting_changes(tick, _) {
    is_split(:began_in(tick), @ours, @theirs)
  }
  claim if @stage is :awaiting_sums(retained) { has_ticks_of(retained, @ours) }

spec fn has_ticks_of(retained: Archive, ours: Timeline) -> Bool {
  retained.past.first_tick == ours.first_tick and retained.past.starts.size == ours.sums.size + 1
}

// What to do after a message.
pub type Progress = send(List<u8>) | done(Report)

pub type SearchError = malformed | different_schema | out_of_turn | inconsistent

pub SearchError is Shown {
  fn text(self) -> Text {
    match self {
      :malformed => "the peer's message can't be read"
      :different_schema => "the peer's game has other kinds or fields"
      :out_of_turn => "the peer's message isn't the one that comes next"
      :inconsistent => "the peer's changes don't fit its sums, or the world that they started from"
    }
  }
}

pub fn start(take declared: Schema, take ours: Timeline, take retained: Archive) -> Search {
  proved require has_ticks_of(retained, ours)

  theirs = Timeline { first_tick: 0, start_sum: 0 }
  Search { schema: declared, ours, theirs, stage: :awaiting_sums(retained) }
}

// The first message to send to the peer. It has to go before any that `receive` returns.
pub fn Search.opening(self) -> List<u8> { bytes.encode(Message.sums(@schema.fingerprint(), @ours)) }

// Takes the peer's next message. One that's refused leaves the search as it was.
pub fn Search.receive(edit self, message: [u8]) -> Progress fails SearchError {
  claim never panics
  claim if fails { identical(self, old self) }
  claim identical(@ours, old @ours)
  claim if succeeds and result is :done(found) { is_right(found, @ours, @theirs) }
  claim if succeeds and bytes.try_decode<Message>(message) is some(:sums(_, sent)) {
    identical(@theirs, sent)
  } else {
    identical(@theirs, old @theirs)
  }

  decoded = bytes.try_decode<Message>(message) else fail :malformed
  progress = match take decoded {
    :sums(fingerprint, theirs) => @receive_sums(fingerprint, theirs)
    :groups(tick, theirs) => @receive_groups(tick, theirs)
    :changes(theirs) => @receive_changes(theirs)
  }

  if progress is :done(_) { @stage = :finished }
  progress
}

fn Search.receive_sums(edit self, fingerprint: u64, take theirs: Timeline) -> Progress
    fails SearchError {
  if @stage is not :awaiting_sums(_) { fail :out_of_turn }
  if fingerprint != @schema.fingerprint() { fail :different_schema }

  @theirs = theirs
  match find_split(@ours, @theirs) {
    :predates(tick) => :done(:predates_history(tick))
    :none_in(first, last) => :done(:no_difference(first, last))
    :no_shared_ticks => :done(:no_shared_ticks)
    :began_in(tick) => {
      :awaiting_sums(retained) =
        take replace(edit @stage, :finished) else panic("it was just tested")
      changes = retained.into_changes(tick)
      reply = bytes.encode(Message.groups(tick, changes.map(all => groups.effects_of(all))))
      @stage = :awaiting_groups(tick, changes)
      :send(reply)
    }
  }
}

fn Search.receive_groups(edit self, their_tick: Int, their_effects: GroupEffects?) -> Progress
    fails SearchError {
  :awaiting_groups(tick, our_changes) = @stage else fail :out_of_turn
  if their_tick != tick { fail :inconsistent }

  theirs = their_effects else return :done(:changes_lost(tick))
  reached = @theirs.sum_before(tick).map(sum => sum +% groups.total(theirs))
  if reached != @theirs.sum_after(tick) { fail :inconsistent }

  changes = our_changes else return :done(:changes_lost(tick))
  ours = deltas.delta_of(groups.disputed(changes, theirs))
  reply = bytes.encode(Message.changes(ours))
  @stage = :awaiting_changes(tick, ours)
  :send(reply)
}

fn Search.receive_changes(self, theirs: Delta) -> Progress fails SearchError {
  :awaiting_changes(tick, ours) = @stage else fail :out_of_turn

  // Taking their changes in place of ours has to turn our sum into theirs. Otherwise a damaged
  // message, or one from a third player, could blame an innocent field.
  gap = deltas.effect_on_sum(theirs) -% deltas.effect_on_sum(ours)
  reached = @ours.sum_after(tick).map(sum => sum +% gap)
  if reached != @theirs.sum_after(tick) or not deltas.start_alike(ours, theirs) {
    fail :inconsistent
  }

  mismatches = deltas.find_mismatches(ours, theirs)
  :done(:diverged(tick, report.describe(@schema, mismatches) else fail :inconsistent))
}

// Whether a report is the right one for two timelines, leaving aside which fields it lists.
spec fn is_right(found: Report, ours: Timeline, theirs: Timeline) -> Bool {
  match found {
    :diverged(tick, _) | :changes_lost(tick) => is_split(:began_in(tick), ours, theirs)
    :predates_history(tick) => is_split(:predates(tick), ours, theirs)
    :no_difference(first, last) => is_split(:none_in(first, last), ours, theirs)
    :no_shared_ticks => is_split(:no_shared_ticks, ours, theirs)
  }
}
