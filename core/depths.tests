test "a key gives back its depth, and only a NaN has none" (bits: u32) {
  depth = F32.from_bits(bits)
  expect key_of(depth).map(key => depth_of(key)) == if depth.is_nan() { none } else { some(depth) }
}

test "keys are ordered as depths are" (a: Key, b: Key) {
  expect (depth_of(a) < depth_of(b)) == (a < b)
  expect key_of(depth_of(a)) == a
}

expect key_of(-0.0) == 0
expect key_of(F32.infinity()) == max_key
expect key_of(-F32.infinity()) == -max_key
expect key_of(F32.nan()) is none
