// What a picture's index holds.

part of pictures

// How many bytes the rows above `y` take.
spec fn size_before(packed_rows: [List<u8>], y: Int) -> Int {
  require 0 <= y <= packed_rows.size
  decreases y

  claim result >= 0

  if y == 0 { 0 } else { size_before(packed_rows, y - 1) + packed_rows[y - 1].size }
}

proof fn sizes_grow(packed_rows: [List<u8>], upper: Int, lower: Int) {
  require 0 <= upper <= lower <= packed_rows.size
  decreases lower

  claim size_before(packed_rows, upper) <= size_before(packed_rows, lower)

  if upper < lower { sizes_grow(packed_rows, upper, lower - 1) }
}

spec fn lists_ends(ends: [u8], packed_rows: [List<u8>]) -> Bool {
  ends.size == 8 * packed_rows.size
    and every y in 0..packed_rows.size { ends.load_le64(8 * y) == size_before(packed_rows, y + 1) }
}
