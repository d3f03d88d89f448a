fn encoded(blocks: [List<Fields>]) -> List<u8> {
  var coder = BlockCoder.new(), bits = Writer.new()
  for block in blocks { coder.put(edit bits, block) }
  bits.finish()
}

// Reads the last block, after skipping the others.
fn last_block(bytes: [u8], counts: [Size]) -> List<Fields> {
  var coder = BlockCoder.new(), bits = low_bits.reader(bytes), block = List<Fields>()
  for count in counts[..counts.size - 1] { coder.skip(edit bits, count) }
  coder.get(edit bits, counts[counts.size - 1], edit block)
  block
}

test "a block reads back after another is skipped" (first: List<Fields>, second: List<Fields>) {
  expect last_block(encoded([first, second]), [first.size, second.size]) == second
}

test "steps on both sides of a word's width read back" {
  widest = (1 << each(0..=max_width)) - 1
  block: List<Fields> = List.filled_by(9, i => [i, 511, 0, 1023 - i, widest])
  expect last_block(encoded([block]), [9]) == block
}

test "a block can't claim more steps than it has bits" {
  zeros: List<Fields> = List.filled(800, [0, 0, 0, 0, 0])
  expect encoded([zeros]).size == 101
  expect last_block(encoded([zeros]), [1 << 40]) fails BadNumber {}

  // These five bits say that every width is 0.
  expect last_block([0x1f], [1 << 40]) fails BadNumber {}
}
