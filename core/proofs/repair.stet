part of repair

// Whether corrections bring the wanted subgroups to an excerpt's words, and touch no others.
spec fn lead_to(list: [Correction], own: World, theirs: Excerpt, wanted: Set<u16>) -> Bool {
  opaque

  (every correction in list {
    wanted.has(subgroup_of(correction.id))
      and correction.step().after == word_of(theirs, correction.place())
  })
    and every place: Place {
      is_wanted = wanted.has(subgroup_of(place.id))
      leaves(
        list,
        own,
        place,
        if is_wanted { word_of(theirs, place) } else { own.stored_word(place) },
      )
    }
}

proof fn delta_is_possible(delta: Delta, own: World, theirs: Excerpt, wanted: Set<u16>) {
  require has_no_strays(theirs, own.schema, wanted), is_delta(delta, own, theirs, wanted)
  claim every place, step in delta { is_possible(own.schema, place, step) }
}

proof fn steps_are_sound(
  list: [Correction],
  delta: Delta,
  own: World,
  theirs: Excerpt,
  wanted: Set<u16>,
) {
  require has_no_strays(theirs, own.schema, wanted), is_delta(delta, own, theirs, wanted)
  require are_steps(list, delta, own.schema), spawns_come_first(list)
  claim are_sound(list, own)
}

proof fn steps_lead_to_excerpt(
  list: [Correction],
  delta: Delta,
  own: World,
  theirs: Excerpt,
  wanted: Set<u16>,
) {
  require has_no_strays(theirs, own.schema, wanted), is_delta(delta, own, theirs, wanted)
  require are_steps(list, delta, own.schema)
  claim lead_to(list, own, theirs, wanted)

  prove every place: Place {
    is_wanted = wanted.has(subgroup_of(place.id))
    leaves(
      list,
      own,
      place,
      if is_wanted { word_of(theirs, place) } else { own.stored_word(place) },
    )
  } by {
    if own.schema.columns.get(place.field) is some(column) {
      object = Place { id: place.id, field: column.kind }
      prove own.schema.columns.get(column.kind)?.holds_tags() == true
      prove if delta.get(object)?.after == 0 {
        is_corrected(object, list) and word_of(theirs, place) == 0
      }

      prove (delta.get(object)?.after == 0)
        == any each in list { each.action is :despawn and each.place() == object }
    }
  }
}

// Whether the host's reply has what the guest asked for.
spec fn Offer.answers(self, request: Body, answer: OfferProgress) -> Bool {
  match (request, answer) {
    (:wanted_groups(wanted), :send(reply)) => @latest is some(:subgroup_sums(sums))
      and is_within(sums, @sums, wanted)
      and bytes.spells(reply, Message { subject: @subject, body: :subgroup_sums(sums) })
    (:wanted_subgroups(wanted), :send_last(reply)) => @latest is some(:objects(objects))
      and is_excerpt(objects, @world, wanted)
      and bytes.spells(reply, Message { subject: @subject, body: :objects(objects) })
    else => false
  }
}

// Whether the guest answers a message as it should, in going from one stage to the next.
spec fn answers(
  sent: Message,
  answer: RepairProgress,
  own: World,
  ours: Sums,
  before: Stage,
  after: Stage,
) -> Bool {
  match (sent.body, answer) {
    (:group_sums(theirs), :send(reply)) => after is :awaiting_sums(_, wanted)
      and bytes.spells(reply, Message { subject: sent.subject, body: :wanted_groups(wanted) })
      and every group: u16 {
        wanted.has(group) == (by_group(ours).get(group) != theirs.get(group))
      }
    (:subgroup_sums(theirs), :send(reply)) => before is :awaiting_sums(_, groups)
      and after is :awaiting_objects(_, wanted)
      and bytes.spells(reply, Message { subject: sent.subject, body: :wanted_subgroups(wanted) })
      and every subgroup: u16 {
        if groups.has(parent_of(subgroup)) {
          wanted.has(subgroup) == (ours.get(subgroup) != theirs.get(subgroup))
        }
      }
    (:objects(theirs), :done(found)) => before is :awaiting_objects(_, wanted)
      and found.tick == sent.subject.tick
      and lead_to(found.list, own, theirs, wanted)
    else => false
  }
}

spec fn Stage.wanted(self) -> Set<u16> {
  if self is :awaiting_sums(_, asked) | :awaiting_objects(_, asked) { asked } else { Set() }
}

proof fn excerpt_leads_to_world(
  list: [Correction],
  own: World,
  offered: World,
  theirs: Excerpt,
  wanted: Set<u16>,
) {
  require lead_to(list, own, theirs, wanted), is_excerpt(theirs, offered, wanted)
  claim every correction in list {
    correction.step().after == offered.stored_word(correction.place())
  }

  claim every place: Place {
    if own.stored_word(place) == offered.stored_word(place) or wanted.has(subgroup_of(place.id)) {
      leaves(list, own, place, offered.stored_word(place))
    }
  }
}

proof fn copy_is_excerpt(sent: Excerpt, received: Excerpt, offered: World, wanted: Set<u16>) {
  require is_excerpt(sent, offered, wanted), received == sent
  claim is_excerpt(received, offered, wanted)

  prove every place: Place { word_of(received, place) == word_of(sent, place) } by {
    prove received.get(place.field) == sent.get(place.field)
  }
}
