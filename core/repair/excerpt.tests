import ./trucks { trucks_with }

fn subgroups_of(ids: [Int]) -> Set<u16> { Set.of(ids.map(subgroup_of)) }

test "a delta has what differs in the wanted subgroups, and nothing from the others" {
  ours = trucks_with(Map.of_pairs([(1, 5), (2, 6), (3, 7), (5, 8), (6, 1)]))
  theirs = trucks_with(Map.of_pairs([(1, 5), (2, 0), (4, 0), (5, 9), (7, 1)]))
  wanted = subgroups_of([1, 2, 3, 4, 5])
  objects = excerpt_of(theirs.world, wanted)
  expect is_whole(objects, ours.world.schema, wanted)
  expect delta_to(objects, ours.world, wanted) == Map.of_pairs([
    (Place { id: 2, field: ours.fuel }, Step { before: 6, after: 0 }),
    (Place { id: 3, field: ours.truck }, Step { before: 1, after: 0 }),
    (Place { id: 3, field: ours.fuel }, Step { before: 7, after: 0 }),
    (Place { id: 4, field: ours.truck }, Step { before: 0, after: 1 }),
    (Place { id: 5, field: ours.fuel }, Step { before: 8, after: 9 }),
  ])
}

test "an excerpt isn't whole if a value has no object, or no field, or wasn't asked for" {
  game = trucks_with(Map.of_pairs([(1, 5)]))
  wanted = subgroups_of([1, 2])
  (field, id, word) = each(
    (game.fuel, 2, 5),
    (game.truck, 1, 0),
    (game.truck, 2, 2),
    (u64(7), 1, 5),
    (game.truck, 3, 1),
  )

  var objects = excerpt_of(game.world, wanted)
  objects.get_or_insert(field, Map())[id] = u64(word)
  expect not is_whole(objects, game.world.schema, wanted)
}
