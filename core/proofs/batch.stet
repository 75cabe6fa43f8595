part of batch

// What some changes add to the sum, one at a time.
spec fn plain_effect(inputs: [u64], bits: [u64]) -> u64 {
  require inputs.size == bits.size

  if inputs.size == 0 { return 0 }
  last = inputs.size - 1
  plain_effect(inputs[..last], bits[..last]) +% effect_of_one(inputs[last], bits[last])
}

spec fn wrapped_sum(words: [u64]) -> Int { words.sum(word => Int(word)).floor_mod(1 << 64) }

proof fn effect_of_change(key: u64, before: u64, after: u64) {
  claim effect_of_one(key ^ before, before ^ after)
    == zobrist.hash(key, after) -% zobrist.hash(key, before)
  claim ((before ^ after) == 0) == (before == after)

  prove (key ^ before) ^ (before ^ after) == key ^ after by bits
}
