import ./cells { Column, tag_of }
import ./deltas { Change }

type Small = Int where 1 <= it <= 5
type Count = Int where 0 <= it <= 6

test "it keeps what a list of all ticks ends with" (ticks: Small, changes: Small, counts: [Count]) {
  // There's one object, whose id is 3, and it has one field.
  (tag, column) = (tag_of(5, 3), Column(5, 7, 1))
  var world = Cells.new()
  row = world.add_block([Column.of_tags(5), column])[0]
  _ = world.write(row, tag)

  var history = History(Limits { ticks, changes }, empty_checksum: 9), all = List<List<Change>>()
  var sums: List<u64> = [9], value: u64 = 0
  for now, count in counts {
    all.push([])
    for _ in 0..count {
      change = Change { id: 3, field: 7, before: value, after: value + 1 }
      all[now].push(change)
      value += 1
      history.make_room()
      at = row + column.offset
      flip = Flip { at, bits: change.before ^ change.after }
      entry: ProofOnly<Entry> = proof_only(Entry { change, flip, column, is_clearing: false })
      history.record(at, column.key(tag), world.write(at, value), value, entry)
    }

    sums.push(history.end_tick())
    expect history.timeline.first_tick == max(now + 1 - ticks, 0)
    for tick in history.timeline.first_tick..=now {
      expect history.timeline.sum_before(tick) == sums[tick]
      expect history.timeline.sum_after(tick) == sums[tick + 1]
      found = history.archive(world).into_changes(tick)
      if all[tick].is_empty() or counts[tick..=now].sum() <= changes {
        expect found == all[tick]
      } else {
        expect found is none
      }
    }
  }
}
