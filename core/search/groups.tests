fn change_all(count: Size) -> List<Change> {
  List.filled_by(count, id => Change { id, field: 7, before: 0, after: 1 })
}

fn disputed_with(ours: [Change], theirs: [Change]) -> List<Change> {
  disputed_changes(ours, effects_of(ours), effects_of(theirs))
}

test "one stray change puts a small share of the objects in dispute" {
  ours = change_all(10_000)
  theirs = ours + [Change { id: 42, field: 8, before: 0, after: 1 }]
  ids = disputed_with(ours, theirs).map(change => change.id)
  expect ids.has(42) and ids.size < 100
  expect disputed_with(theirs, ours).map(change => change.id) == ids + [42]
}

test "another route to the same values puts nothing in dispute" {
  detour = [
    Change { id: 1, field: 7, before: 1, after: 5 },
    Change { id: 1, field: 7, before: 5, after: 1 },
  ]

  expect disputed_with(change_all(3).reversed() + detour, change_all(3)).is_empty()
}
