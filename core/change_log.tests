// A change of one bit takes a word, and one of every bit a word and a quarter.
fn batch_of(bits: u64) -> Batch {
  var full = Batch(sum: 0)
  for at in 0..batch_size { full.push(at, key: 0, before: 0, after: bits) }
  full
}

// The proof's bound allows for the worst mix of ticks. This is what a steady game takes.
test "a long game's pages hold little more than the limit" {
  (capacity, batches_per_tick) = (20_000, each(1, 40, 150))
  var log = ChangeLog(capacity)
  full = batch_of(each(1, u64.max_value()))
  for _ in 0..1000 / batches_per_tick {
    for _ in 0..batches_per_tick { log.push(full) }
    log.seal(oldest: max(log.count - capacity, 0))
    expect log.sealed.map(page => page.value.size()).sum() <= capacity * 5 / 4 + 3 * page_words
  }
}

test "a tick that overflows every page is dropped, and the next one is kept" {
  var log = ChangeLog(1)
  for _ in 0..20 { log.push(batch_of(1)) }
  expect log.oldest == log.count
  log.seal(log.count)

  log.push(batch_of(2))
  [page] = log.share(log.oldest) else panic("one batch takes one page")
  var unpacked = [Flip { at: 0, bits: 0 }; batch_size]
  expect page.value.read(20 * batch_size + 7, edit unpacked) == 20 * batch_size
  expect unpacked[7] == Flip { at: 7, bits: 2 }
}
