type Small = Int where 1 <= it <= 5
type Count = Int where 0 <= it <= 6

test "it keeps what a list of all ticks ends with" (ticks: Small, changes: Small, counts: [Count]) {
  var history = History(Limits { ticks, changes }), all = List<List<Change>>()
  var sums: List<u64> = [0]
  for now, count in counts {
    all.push(List.filled_by(count, i => Change { id: now, field: u64(i), before: 0, after: 1 }))
    for change in all[now] { history.record(change) }
    sums.push(history.end_tick())

    expect history.timeline.first_tick == max(now + 1 - ticks, 0)
    for tick in history.timeline.first_tick..=now {
      expect history.timeline.sum_before(tick) == sums[tick]
      expect history.timeline.sum_after(tick) == sums[tick + 1]
      if all[tick].is_empty() or counts[tick..=now].sum() <= changes {
        expect history.changes_in(tick) == all[tick]
      } else {
        expect history.changes_in(tick) is none
      }
    }
  }
}
