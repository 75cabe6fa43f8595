fn change_all(count: Size) -> List<Change> {
  List.filled_by(count, id => Change { id, field: 7, before: 0, after: 1 })
}

test "one stray change puts a small share of the objects in dispute" {
  ours = change_all(10_000)
  theirs = ours + [Change { id: 42, field: 8, before: 0, after: 1 }]
  ids = disputed(ours, effects_of(theirs)).map(change => change.id)
  expect ids.has(42) and ids.size < 100
  expect disputed(theirs, effects_of(ours)).map(change => change.id) == ids + [42]
}

test "another route to the same values puts nothing in dispute" {
  detour = [
    Change { id: 1, field: 7, before: 1, after: 5 },
    Change { id: 1, field: 7, before: 5, after: 1 },
  ]

  expect disputed(change_all(3).reversed() + detour, effects_of(change_all(3))).is_empty()
}
