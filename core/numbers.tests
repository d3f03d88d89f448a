fn encoded(differences: [Difference]) -> List<u8> {
  var code = Code.new(), bits = Writer.new()
  for difference in differences { code.put_signed(edit bits, difference) }
  bits.finish()
}

fn read_back(bytes: [u8], count: Size) -> List<Difference> {
  var code = Code.new(), bits = low_bits.reader(bytes)
  List.filled_by(count, _ => code.get_signed(edit bits))
}

test "numbers read back" (differences: List<Difference>) {
  expect read_back(encoded(differences), differences.size) == differences
}

test "a number of any width reads back after a long run of any other" {
  for usual in 0..max_width {
    for width in 0..max_width {
      differences: List<Difference> = List.filled_by(62, i => match i {
        60 => -(1 << width)
        61 => (1 << width) - 1
        else => -(1 << usual)
      })

      expect read_back(encoded(differences), differences.size) == differences
    }
  }
}

test "numbers of a steady size take little more than their own width" {
  expect encoded(List.filled(800, Difference(0))).size == 100
  expect encoded(List.filled(800, Difference(300))).size < 1250
}

test "a number that's cut off or too large is refused" {
  expect read_back(encoded([1000])[..2], 1) fails BadNumber {}
  expect read_back(List.filled(20, u8(0)), 1) fails BadNumber {}
  expect read_back(concat([[0, 0, 0, 0, 0, 0xf0], List.filled(8, u8(0xff))]), 1) fails BadNumber {}
}
