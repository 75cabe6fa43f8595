fn line(first_tick: Size, start_sum: u64, sums: List<u64>) -> Timeline {
  Timeline { first_tick, start_sum, sums: Deque.of(sums) }
}

test find_split {
  line(0, 0, [1, 2, 3]), line(0, 0, [1, 9, 9])             => :began_in(1)
  line(0, 0, [1, 2, 3]), line(0, 0, [1, 2, 3])             => :none_in(0, 2)

  // The split heals, and then there's another.
  line(0, 0, [1, 2, 3, 4, 5]), line(0, 0, [1, 9, 3, 4, 9]) => :began_in(1)

  // The oldest tick is judged by the sum that it started from.
  line(5, 1, [2, 3]), line(5, 1, [9, 9])                   => :began_in(5)
  line(5, 1, [2, 3]), line(5, 9, [9, 9])                   => :predates(5)
  line(5, 1, [2, 3]), line(5, 9, [2, 9])                   => :began_in(6)

  // One player is ahead, or keeps less.
  line(0, 0, [1, 2, 3]), line(2, 2, [9, 9])                => :began_in(2)
  line(0, 0, [1, 2, 3]), line(2, 9, [9, 9])                => :predates(2)
  line(0, 0, [1, 2, 3]), line(2, 2, [3, 9])                => :none_in(2, 2)
  line(0, 0, [1, 2, 3]), line(3, 9, [9, 9])                => :no_shared_ticks
  line(0, 0, []), line(0, 0, [1])                          => :no_shared_ticks
  line(0, 0, [1]), line(1 << 56, 0, [1])                   => :no_shared_ticks
}

test "both players find the same split" (ours: Timeline, theirs: Timeline) {
  expect find_split(ours, theirs) == find_split(theirs, ours)
}
