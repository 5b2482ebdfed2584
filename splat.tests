fn key_at(depth: F32) -> u32 { Splat.at_depth(depth, 0).key }

test "keys rise from the back of the scene to behind the camera" {
  tiny = F32.from_bits(1)
  depths: List<F32> = [
    F32.nan(),
    F32.infinity(),
    F32.max_value(),
    6.4e6,
    1.0,
    tiny,
    0.0,
    -tiny,
    -1.0,
    -F32.infinity(),
  ]

  for i in 1..depths.size { expect key_at(depths[i - 1]) < key_at(depths[i]) }
}

test "keys compare as their depths do, in reverse" (a_bits: u32, b_bits: u32) {
  a = F32.from_bits(a_bits)
  b = F32.from_bits(b_bits)
  is_farther = if a.is_nan() { not b.is_nan() } else { a > b }
  expect (key_at(a) < key_at(b)) == is_farther
}

test "both zeros tie, and so do all NaNs" {
  expect key_at(F32.from_bits(0x8000_0000)) == key_at(0.0)
  expect key_at(F32.from_bits(each(0x7f80_0001, 0xffc0_0000, 0xffff_ffff))) == key_at(F32.nan())
}

expect Splat.at_depth(2.5, 7).number == 7
