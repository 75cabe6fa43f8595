type Small = Int where 1 <= it <= 5
type Count = Int where 0 <= it <= 6

test "it keeps what a list of all ticks ends with" (ticks: Small, changes: Small, counts: [Count]) {
  var history = History(Limits { ticks, changes }), all = List<List<Change>>()
  for now, count in counts {
    all.push(List.filled_by(count, i => Change { id: now, field: u64(i), before: 0, after: 1 }))
    for change in all[now] { history.record(change) }
    history.end_tick(u64(now + 1))

    expect history.timeline.first_tick == max(now + 1 - ticks, 0)
    for tick in history.timeline.first_tick..=now {
      expect history.timeline.sum_before(tick) == u64(tick)
      expect history.timeline.sum_after(tick) == u64(tick + 1)
      if all[tick].is_empty() or counts[tick..=now].sum() <= changes {
        expect history.changes_in(tick) == all[tick]
      } else {
        expect history.changes_in(tick) is none
      }
    }
  }
}
