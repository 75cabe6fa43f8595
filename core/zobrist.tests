type Place = Int where 0 <= it < 4

fn table_of_four() -> Table {
  var cells = Table.new()
  _ = cells.grow(4)
  for at in 0..4 { cells.rekey(at, splitmix.mix(u64(at + 1))) }
  cells
}

test "the running sum equals one from scratch" (writes: List<(Place, u64)>) {
  var cells = table_of_four()
  for (at, value) in writes {
    _ = cells.write(at, value)
    expect cells.sum == cells.sum_from_scratch()
  }
}

test "a change of one value changes the sum, and undoing it restores it" (a: u64, b: u64) {
  var cells = table_of_four()
  _ = cells.write(2, a)
  sum = cells.sum
  expect cells.write(2, b) == a
  expect (cells.sum == sum) == (a == b)
  expect cells.write(2, a) == b
  expect cells.sum == sum
}

test "two cells that swap their values change the sum" {
  var one = table_of_four(), other = table_of_four()
  _ = (one.write(0, 5), one.write(1, 6))
  _ = (other.write(0, 6), other.write(1, 5))
  expect one.sum != other.sum
}
