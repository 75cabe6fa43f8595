test "floats that differ are printed differently" (word: u64) {
  other = word ^ each(u64(1), u64(1) << 31, u64(1) << 63)
  format = each(Format.f32, Format.f64)
  if format.read(word) is some(a) and format.read(other) is some(b) { expect "{a}" != "{b}" }
}

expect "{Reading.f64(-0.0)} {Reading.f32(-0.0)} {Reading.f64(0.0 / 0.0)}" == "-0 -0 NaN"
