import ./trucks { trucks_with }

test "the subgroups add up to what the objects add to the checksum, and so do the groups" (
  amounts: Map<Int, u64>,
  start: u64,
) {
  built = trucks_with(amounts, start: each(0, start)).world
  added = built.checksum_from_scratch() -% built.schema.empty_checksum()
  expect total_sum(sums_of(built)) == added and total_sum(by_group(sums_of(built))) == added
}

test "a truck that's wrong or missing puts just its group and its subgroup in dispute" {
  var amounts = Map.of_pairs(List.filled_by(2000, id => (id, u64(id))))
  one = sums_of(trucks_with(amounts).world)
  if each(true, false) { amounts[42] = 0 } else { amounts.swap_remove(42) }
  other = sums_of(trucks_with(amounts).world)
  (ours, theirs) = each((one, other), (other, one))

  groups = disputed_numbers(by_group(ours), by_group(theirs))
  expect groups.keys() == [parent_of(subgroup_of(42))] and within(ours, groups).size < 20
  expect disputed_numbers(within(ours, groups), within(theirs, groups)).keys() == [subgroup_of(42)]
}
