part of zobrist

proof fn mix_is_undone(word: u64) {
  claim unhash_id(splitmix.mix(word)) == Int.wrap(word ^ id_seed)

  first = word ^ (word >> 30)
  second = first *% 0xbf58_476d_1ce4_e5b9
  third = second ^ (second >> 27)
  fourth = third *% 0x94d0_49bb_1331_11eb
  shifts_are_undone(second)
  shifts_are_undone(fourth)
  product_is_undone(first, 0xbf58_476d_1ce4_e5b9, 0x96de_1b17_3f11_9089)
  product_is_undone(third, 0x94d0_49bb_1331_11eb, 0x3196_42b2_d24d_8ec3)
}

proof fn shifts_are_undone(word: u64) {
  spec (a, b, c) = (word ^ (word >> 27), word ^ (word >> 30), word ^ (word >> 31))
  claim a ^ (a >> 27) ^ (a >> 54) == word by bits
  claim b ^ (b >> 30) ^ (b >> 60) == word by bits
  claim c ^ (c >> 31) ^ (c >> 62) == word by bits
}

proof fn product_is_undone(word: u64, factor: u64, inverse: u64) {
  require factor *% inverse == 1
  claim (word *% factor) *% inverse == word

  laps = Int(factor) * inverse / (1 << 64)
  prove Int(factor) * inverse == 1 + laps * (1 << 64)
}
