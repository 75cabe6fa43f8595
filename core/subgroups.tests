import ./schema { Schema }

// Each truck is given by its id, and has that much fuel.
fn world_of(trucks: Map<Int, u64>) -> World {
  var declared = Schema.new()
  truck = declared.kind("truck")
  fuel = declared.field<u64>(truck, "fuel")
  var built = World(declared)
  for id, amount in trucks {
    built.make_room(truck.code, id)
    row = built.add(truck.code, id)
    _ = built.write(row + fuel.column.offset, amount)
  }

  built
}

test "the subgroups add up to the checksum, and so do the groups" (trucks: Map<Int, u64>) {
  built = world_of(trucks)
  expect total(sums_of(built)) == built.cells.sum_from_scratch()
  expect total(by_group(sums_of(built))) == built.cells.sum_from_scratch()
}

test "a truck that's wrong or missing puts just its group and its subgroup in dispute" {
  var trucks = Map.of_pairs(List.filled_by(2000, id => (id, u64(id))))
  one = sums_of(world_of(trucks))
  if each(true, false) { trucks[42] = 0 } else { trucks.swap_remove(42) }
  other = sums_of(world_of(trucks))
  (ours, theirs) = each((one, other), (other, one))

  groups = disputed(by_group(ours), by_group(theirs))
  expect groups.keys() == [group_of(subgroup_of(42))] and within(ours, groups).size < 20
  expect disputed(within(ours, groups), within(theirs, groups)).keys() == [subgroup_of(42)]
}
