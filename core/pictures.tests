import ./colors { Limits }
import ./fixtures { gray }
import /tests/helpers { packed }

fn wall_row(width: Size, depth: F32) -> List<u8> {
  packed(List.filled_by(width, _ => [gray(depth, 0.5, 1.0)]), Limits { color: 9, opacity: 9 })
}

fn three_rows() -> List<List<u8>> { [wall_row(2, 0.0), wall_row(2, 7.5), wall_row(2, 3.0)] }

test "each row is found by the index alone" {
  picture = join_rows(three_rows())
  index = Index.read(picture[..index_size(picture[..header_size])])
  expect index.width == 2 and index.height() == 3
  for y, row in three_rows() {
    (start, end) = index.row_range(y)
    expect picture[start..end] == row and index.row(picture, y) == row
  }
}

test "damage to one row leaves the others readable" {
  var picture = join_rows(three_rows())
  index = Index.read(picture)
  picture[index.row_range(1).0] ^= 1
  expect index.row(picture, 1) fails :bad_checksum
  expect index.row(picture[..picture.size - 1], 2) fails :truncated
  expect index.row(picture, 0) == three_rows()[0] and index.row(picture, 2) == three_rows()[2]
}

test "a header says how large the index is, unless it's damaged or cut short" {
  picture = join_rows(three_rows())
  expect index_size(picture[..24]) == 52
  expect index_size(picture[..23]) fails :truncated
  for bit in 0..8 * 24 {
    var damaged = copy picture[..24]
    damaged[bit / 8] ^= u8(1 << (bit % 8))
    if bit / 8 < 4 {
      expect index_size(damaged) fails :malformed
    } else {
      expect index_size(damaged) fails :bad_checksum
    }
  }
}

test "an index that's damaged or cut short is refused" {
  picture = join_rows(three_rows())
  for at in 0..index_size(picture) {
    var damaged = copy picture
    damaged[at] ^= 0x10
    expect Index.read(damaged) fails _
    expect Index.read(picture[..at]) fails :truncated
  }
}

fn forged(width: u64, height: u64, ends: [u64]) -> List<u8> {
  var header = copy signature.bytes, table = List<u8>()
  header.put_le64(width)
  header.put_le64(height)
  add_checksum(edit header)
  for end in ends { table.put_le64(end) }
  add_checksum(edit table)
  header + table
}

test "an index that has good checksums is still checked" {
  huge = each(u64(1) << 56, u64.max_value())
  expect Index.read(forged(1, 2, [9, 20])).height() == 2
  expect Index.read(forged(1, 2, [20, 9])) fails :malformed
  expect Index.read(forged(1, 1, [huge])) fails :malformed
  expect Index.read(forged(1, huge, [])) fails :malformed
  expect Index.read(forged(u64.max_value(), 0, [])) fails :malformed
}

test "rows have to be as wide as their picture" {
  row = wall_row(2, 1.0)
  expect join_rows([row, wall_row(3, 1.0)]) fails :wrong_width
  picture = forged(3, 1, [u64(row.size)]) + row
  expect Index.read(picture).row(picture, 0) fails :wrong_width
}

expect Index.read(join_rows([])).height() == 0
