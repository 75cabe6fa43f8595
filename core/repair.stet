// Brings a guest to a host's world. The host sends three messages, and the guest answers two:
// 1. The sum of each group of objects. The guest asks for the groups that it disagrees on.
// 2. The sums of their subgroups. The guest asks for the subgroups that it disagrees on.
// 3. The objects in those, from which the guest finds its corrections.
//
// The folder repair/ works out each step.

part repair/honest_host, proofs/repair

import bytes { Bytes }
import ./corrections {
  Correction, Corrections, are_sound, are_steps, is_corrected, is_possible, leaves,
  spawns_come_first,
}
import ./deltas { Delta, Place }
import ./repair/excerpt { Excerpt, has_no_strays, is_delta, is_excerpt, word_of }
import ./repair/subgroups { Sums, by_group, is_within, parent_of, subgroup_of }
import ./timeline { Tick }
import ./world { World }

// The world that's offered. Every message has this, so that one from another repair is refused.
pub data Subject { fingerprint: u64, tick: Tick, checksum: u64 }

type Body =
  | group_sums(Sums)
  | wanted_groups(Set<u16>)
  | subgroup_sums(Sums)
  | wanted_subgroups(Set<u16>)
  | objects(Excerpt)

data Message { subject: Subject, body: Body }
Message is Bytes

pub type RepairError =
  // The host can't start.
  | mid_tick
  | tick_too_large
  // A message is refused.
  | malformed
  | different_schema
  | out_of_turn
  | inconsistent
  // The guest can't finish.
  | no_corrections_yet
  | not_corrected
  | already_finished

pub RepairError is Shown {
  fn text(self) -> Text {
    match self {
      :mid_tick => "the world can't be offered until the tick in progress has ended"
      :tick_too_large => "the tick is past the largest that a guest can start from"
      :malformed => "the peer's message can't be read as a repair's"
      :different_schema => "the peer's game has other kinds or fields, or hashes them differently"
      :out_of_turn => "the peer's message isn't the one that comes next in this repair"
      :inconsistent => "the host's message doesn't fit the schema, or the checksum that it offered"
      :no_corrections_yet => "the repair's corrections haven't come yet"
      :not_corrected => "the world's checksum isn't that of the one that the host offered"
      :already_finished => "the repair has already finished"
    }
  }
}

fn read_message(message: [u8], fingerprint: u64) -> Message fails RepairError {
  sent = bytes.try_decode<Message>(message) else fail :malformed
  if sent.subject.fingerprint != fingerprint { fail :different_schema }
  sent
}

type OfferStage = awaiting_groups | awaiting_subgroups | over

// The host's side. It has a copy of the world, so the game can go on while the messages travel.
pub type Offer {
  subject: Subject,
  world: World,
  sums: Sums,
  stage: OfferStage,
  // What it last answered with.
  latest: ProofOnly<Body?> = proof_only(none),
}
  claim every method {
    @subject == old @subject and identical(@world, old @world) and identical(@sums, old @sums)
  }

internal spec fn Offer.is_of(self, offered: World, tick: Int, checksum: u64) -> Bool {
  identical(@world, offered) and @subject.tick == tick and @subject.checksum == checksum
}

// What the host does after a message. Its part is over once it has sent the last one.
pub type OfferProgress = send(List<u8>) | send_last(List<u8>)

pub fn start_offer(take offered: World, tick: Tick, checksum: u64) -> Offer {
  subject = Subject { fingerprint: offered.schema.fingerprint(), tick, checksum }
  sums = subgroups.sums_of(offered)
  Offer { subject, world: offered, sums, stage: :awaiting_groups }
}

// The first message to send to the guest.
pub fn Offer.opening(self) -> List<u8> {
  claim never panics
  claim bytes.spells(result, Message { subject: @subject, body: :group_sums(by_group(@sums)) })

  bytes.encode(Message { subject: @subject, body: :group_sums(by_group(@sums)) })
}

// Takes the guest's next message. One that's refused leaves the offer as it was.
pub fn Offer.receive(edit self, message: [u8]) -> OfferProgress fails RepairError {
  claim never panics
  claim if fails { identical(self, old self) }
  claim if succeeds and bytes.try_decode<Message>(message) is some(request) {
    @answers(request.body, result)
  }

  sent = read_message(message, @subject.fingerprint)
  if sent.subject != @subject { fail :out_of_turn }

  match (@stage, sent.body) {
    (:awaiting_groups, :wanted_groups(wanted)) => {
      @stage = :awaiting_subgroups
      body: Body = :subgroup_sums(subgroups.within(@sums, wanted))
      @latest = proof_only(some(body))
      :send(bytes.encode(Message { subject: @subject, body }))
    }
    (:awaiting_subgroups, :wanted_subgroups(wanted)) => {
      @stage = :over
      body: Body = :objects(excerpt.excerpt_of(@world, wanted))
      @latest = proof_only(some(body))
      :send_last(bytes.encode(Message { subject: @subject, body }))
    }
    else => fail :out_of_turn
  }
}

// The sets are the groups or the subgroups that the guest has asked for.
type Stage =
  | awaiting_offer
  | awaiting_sums(Subject, Set<u16>)
  | awaiting_objects(Subject, Set<u16>)
  | correcting(Subject)
  | finished

// The guest's side. It keeps the world that it started from. It's unique, since a copy of it could
// be finished a second time.
pub unique type Repair {
  internal readonly world: World,
  internal readonly checksum: u64,
  sums: Sums,
  stage: Stage,
}
  claim every method {
    identical(@world, old @world) and identical(@sums, old @sums)
  }
  // A repair finishes only once.
  claim every method {
    if (old self).is_finished() { @is_finished() }
  }

internal spec fn Repair.is_finished(self) -> Bool { @stage is :finished }

// The world that the game has been given the corrections for, until the repair has finished.
internal spec fn Repair.awaited(self) -> Subject? {
  if @stage is :correcting(offered) { offered } else { none }
}

// What the guest does after a message.
pub type RepairProgress = send(List<u8>) | done(Corrections)

pub fn start_repair(take own: World, checksum: u64) -> Repair {
  claim result.awaited() is none

  sums = subgroups.sums_of(own)
  Repair { world: own, checksum, sums, stage: :awaiting_offer }
}

// Takes the host's next message. One that's refused leaves the repair as it was.
pub fn Repair.receive(edit self, message: [u8]) -> RepairProgress fails RepairError {
  claim never panics
  claim if fails { identical(self, old self) }

  // It can be finished once it has given its corrections, and not before, on the offered checksum.
  claim if succeeds and result is :send(_) { @awaited() is none }
  claim if succeeds and result is :done(found) {
    @awaited()?.tick == found.tick and @awaited() == bytes.try_decode<Message>(message)?.subject
  }

  // Whatever the host sends, the game can make the corrections.
  claim if succeeds and result is :done(found) { are_sound(found.list, @world) }
  claim if succeeds and bytes.try_decode<Message>(message) is some(sent) {
    answers(sent, result, @world, @sums, old @stage, @stage)
  }

  Message { subject, body } = read_message(message, @world.schema.fingerprint())
  match body {
    :group_sums(theirs) => :send(@receive_groups(subject, theirs))
    :subgroup_sums(theirs) => :send(@receive_subgroups(subject, theirs))
    :objects(theirs) => :done(@receive_objects(subject, theirs))
    :wanted_groups(_) | :wanted_subgroups(_) => fail :out_of_turn
  }
}

fn Repair.receive_groups(edit self, subject: Subject, theirs: Sums) -> List<u8> fails RepairError {
  if @stage is not :awaiting_offer { fail :out_of_turn }

  ours = by_group(@sums)
  if not @would_reach(subject, ours, theirs) { fail :inconsistent }

  wanted = subgroups.disputed_numbers(ours, theirs)
  @stage = :awaiting_sums(subject, wanted)
  bytes.encode(Message { subject, body: :wanted_groups(wanted) })
}

fn Repair.receive_subgroups(edit self, subject: Subject, theirs: Sums) -> List<u8>
    fails RepairError {
  :awaiting_sums(offered, groups) = @stage else fail :out_of_turn
  if subject != offered { fail :out_of_turn }

  ours = subgroups.within(@sums, groups)
  if not @would_reach(subject, ours, theirs) { fail :inconsistent }

  wanted = subgroups.disputed_numbers(ours, theirs)
  @stage = :awaiting_objects(subject, wanted)
  bytes.encode(Message { subject, body: :wanted_subgroups(wanted) })
}

// Whether taking the host's sums in place of ours would turn our checksum into the offered one.
fn Repair.would_reach(self, offered: Subject, ours: Sums, theirs: Sums) -> Bool {
  @checksum -% subgroups.total_sum(ours) +% subgroups.total_sum(theirs) == offered.checksum
}

fn Repair.receive_objects(edit self, subject: Subject, theirs: Excerpt) -> Corrections
    fails RepairError {
  claim if succeeds {
    are_sound(result.list, @world)
      and old @stage is :awaiting_objects(_, asked)
      and lead_to(result.list, @world, theirs, asked)
  }

  :awaiting_objects(offered, wanted) = @stage else fail :out_of_turn
  if subject != offered { fail :out_of_turn }
  if not excerpt.is_whole(theirs, @world.schema, wanted) { fail :inconsistent }

  delta = excerpt.delta_to(theirs, @world, wanted)
  if @checksum +% deltas.effect_on_sum(delta) != subject.checksum { fail :inconsistent }

  proof delta_is_possible(delta, @world, theirs, wanted)
  list = corrections.describe(@world.schema, delta) else fail :inconsistent
  proof steps_are_sound(list, delta, @world, theirs, wanted)
  proof steps_lead_to_excerpt(list, delta, @world, theirs, wanted)
  @stage = :correcting(subject)
  Corrections { tick: subject.tick, list }
}

// Given the guest's checksum as it is now, returns the tick to restart from.
internal fn Repair.finish(edit self, checksum: u64) -> Tick fails RepairError {
  if @stage is :finished { fail :already_finished }
  :correcting(offered) = @stage else fail :no_corrections_yet
  if checksum != offered.checksum { fail :not_corrected }

  @stage = :finished
  offered.tick
}
