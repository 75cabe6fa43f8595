test "a change of one value changes the sum, and undoing it restores it" (a: u64, b: u64) {
  expect (effect(2, 7, a, b) == 0) == (a == b)
  expect effect(2, 7, a, b) +% effect(2, 7, b, a) == 0
}

test "two objects that swap their values change the sum" {
  expect effect(0, 7, 0, 5) +% effect(1, 7, 0, 6) != effect(0, 7, 0, 6) +% effect(1, 7, 0, 5)
}

test "an id can be found from its hash" (id: Int) { expect unhash_id(hash_id(id)) == id }
