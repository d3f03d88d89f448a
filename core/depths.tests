test "a key gives back its depth" (depth: Depth) { expect depth_of(key_of(depth)) == depth }

test "keys are ordered as depths are" (a: Key, b: Key) {
  expect (depth_of(a) < depth_of(b)) == (a < b)
  expect key_of(depth_of(a)) == a
}

expect key_of(-0.0) == 0
expect key_of(F32.infinity()) == max_key
expect key_of(-F32.infinity()) == -max_key
