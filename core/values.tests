test "floats that differ are printed differently" (word: u64) {
  other = word ^ each(u64(1), u64(1) << 31, u64(1) << 63)
  format = each(Format.f32, Format.f64)
  if format.read(word) is some(a) and format.read(other) is some(b) { expect "{a}" != "{b}" }
}

expect "{Reading.f64(-0.0)} {Reading.f32(-0.0)} {Reading.f64(0.0 / 0.0)}" == "-0 -0 NaN"

fn reads_back<T: Readable>(value: T) -> Bool {
  T.from_word(value.to_word())?.to_word() == value.to_word()
}

test "a value of each type is read back from its word" (n: Int, flag: Bool, word: u64) {
  expect reads_back(n) and reads_back(flag) and reads_back(word)
  expect reads_back(F32.from_bits(u32.wrap(word))) and reads_back(F64.from_bits(word))
}
