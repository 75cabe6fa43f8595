// What's proved of a whole repair between two players who both run this package. Only the tests
// call this, but it makes the real calls, and passes on the real bytes.

part of repair

pub fn reconcile(take offer: Offer, take repair: Repair) -> Corrections fails RepairError {
  spec offered = (old offer).world
  spec own = (old repair).world
  claim if succeeds { result.tick == (old offer).subject.tick }

  // None is needless: each replaces the guest's value with the host's, which is another.
  claim if succeeds {
    are_sound(result.list, own) and every correction in result.list {
      correction.step().after == offered.stored_word(correction.place())
    }
  }

  // They turn the guest's world into exactly the host's. Equal sums can't show that two groups of
  // objects are alike, so that's a condition.
  claim if succeeds {
    every place: Place {
      if own.stored_word(place) == offered.stored_word(place)
          or sums_differ(place.id, (old repair).sums, (old offer).sums) {
        leaves(result.list, own, place, offered.stored_word(place))
      }
    }
  }

  spec (ours, theirs) = (repair.sums, offer.sums)
  var host = take offer, guest = take repair
  :send(wanted_groups) = guest.receive(host.opening()) else fail :out_of_turn
  spec groups = guest.stage.wanted()
  prove every group: u16 {
    groups.has(group) == (by_group(ours).get(group) != by_group(theirs).get(group))
  }

  :send(sums) = host.receive(wanted_groups) else fail :out_of_turn
  prove host.latest is some(:subgroup_sums(sent)) and is_within(sent, theirs, groups)

  :send(wanted_subgroups) = guest.receive(sums) else fail :out_of_turn
  spec wanted = guest.stage.wanted()
  prove every id: Int {
    if sums_differ(id, ours, theirs) { wanted.has(subgroup_of(id)) }
  }

  :send_last(objects) = host.receive(wanted_subgroups) else fail :out_of_turn
  prove host.latest is some(:objects(sent)) and is_excerpt(sent, offered, wanted)

  :done(found) = guest.receive(objects) else fail :out_of_turn
  prove bytes.try_decode<Message>(objects)?.body is some(:objects(_))
  proof if bytes.try_decode<Message>(objects)?.body is some(:objects(received))
      and host.latest is some(:objects(sent)) {
    copy_is_excerpt(sent, received, offered, wanted)
    prove lead_to(found.list, own, received, wanted)
    excerpt_leads_to_world(found.list, own, offered, received, wanted)
  }

  found
}

// Whether the players disagree on both the group and the subgroup that an object is in.
spec fn sums_differ(id: Int, ours: Sums, theirs: Sums) -> Bool {
  subgroup = subgroup_of(id)
  ours.get(subgroup) != theirs.get(subgroup)
    and by_group(ours).get(parent_of(subgroup)) != by_group(theirs).get(parent_of(subgroup))
}
