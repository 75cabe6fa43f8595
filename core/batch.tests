data Write { key: u64, before: u64, after: u64, is_repeated: Bool, settles: Bool }

test "the sum is that of one change at a time" (writes: List<Write>) {
  var batch = Batch(sum: 0), sum: u64 = 0
  for write in writes {
    after = if write.is_repeated { write.before } else { write.after }
    for copies in 0..13 {
      if batch.is_full() { batch.clear() }
      count = batch.count
      key = write.key +% u64(copies)
      batch.push(7, key, write.before, after)
      expect batch.count == count + Int(after != write.before)
      sum = sum -% zobrist.hash(key, write.before) +% zobrist.hash(key, after)
    }

    expect (if write.settles { batch.settle() } else { batch.sum() }) == sum
  }
}
