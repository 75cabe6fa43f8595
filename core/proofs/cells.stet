part of cells

// The hashes of the cells before a position, added up without wrapping.
spec fn Cells.sum_below(self, end: Int) -> Int {
  decreases end

  if end <= 0 { 0 } else { @sum_below(end - 1) + @hash_at(end - 1) }
}

proof fn sums_differ_at(a: Cells, b: Cells, at: Int, end: Int) {
  require at >= 0, every other in 0..end { other == at or a.hash_at(other) == b.hash_at(other) }
  decreases end
  claim b.sum_below(end) - a.sum_below(end)
    == if at < end { Int(b.hash_at(at)) - a.hash_at(at) } else { 0 }

  if end > 0 { sums_differ_at(a, b, at, end - 1) }
}

proof fn sum_stops_growing(world: Cells, end: Int) {
  require end >= world.words.size
  claim world.sum_below(end) == world.sum_below(world.words.size)
}

proof fn one_hash_changes(a: Cells, b: Cells, at: Int) {
  require a.columns == b.columns, a.is_cell(at), b.words == a.words.with_item_at(at, b.words[at])
  require if a.is_row(at) { a.is_blank(at) }
  claim b.total() == a.total() -% a.hash_at(at) +% b.hash_at(at)

  sums_differ_at(a, b, at, a.words.size)
}

proof fn vacant_rows_add_nothing(a: Cells, b: Cells) {
  require b.extends(a)
  claim b.total() == a.total()

  prove every at in 0..b.words.size { a.hash_at(at) == b.hash_at(at) }

  sum_stops_growing(a, b.words.size)
}
