import ./colors { Color }
import ./fixtures { gray, sealed, smoky_row }
import ./row_packer { RowPacker }
import ./row_reader { flatten_row }
import ./rows { Row }
import /tests/helpers { one_percent, packed }

test "a row's bytes carry its total errors" {
  total_error = Limits { color: each(655, 656, max_level), opacity: each(655, 656, full) }
  header = RowHeader { width: 0, limits: one_percent, total_error, is_empty: false }
  var packer = RowPacker.with_header(header)
  packer.add_pixel([gray(1.0, 0.2, 1.0)])
  bytes = packer.finish()
  row = Row.unpack(bytes)
  expect row.limits == one_percent and row.total_error == total_error
  expect flatten_row(bytes) == [Color { red: 13_107, green: 13_107, blue: 13_107, opacity: full }]
}

test "total errors that are missing or too large are refused" {
  expect Row.unpack(sealed([2, 1, 5, 6, 10, 20, 1])).total_error
    == Limits { color: 15, opacity: 26 }
  expect flatten_row(sealed([2, 1, 0, 0, 1])) fails :malformed

  // In each of these, the total is one more than the largest.
  expect flatten_row(sealed([2, 1, 1, 0, 0x80, 0x80, 0x80, 0x80, 0x80, 2, 0, 1])) fails :malformed
  expect flatten_row(sealed([2, 1, 0, 1, 0, 0xff, 0xff, 3, 1])) fails :malformed
}

test "a row with a flipped bit, or that's cut short, is refused" {
  row = each(smoky_row(), packed([[], []], one_percent))
  for bit in 0..8 * row.size {
    var damaged = copy row
    damaged[bit / 8] ^= u8(1 << (bit % 8))
    expect flatten_row(damaged) fails :bad_checksum
  }

  for size in 0..row.size { expect Row.unpack(row[..size]) fails _ }
}

test "a row that has a good checksum is still checked" {
  expect flatten_row(sealed([1, 1, 0, 0, 1])) == [Color {}]
  expect flatten_row(sealed([])) fails :truncated
  expect flatten_row(sealed([0, 1, 0, 0, 1])) fails :unknown_version(0)
  expect flatten_row(sealed([4, 1, 0, 0, 1])) fails :unknown_version(4)
  expect flatten_row(sealed([1, 1, 0])) fails :malformed  // The header is cut short.
  expect flatten_row(sealed([1, 2, 0, 0, 1])) fails :malformed  // A pixel is missing.
  expect flatten_row(sealed([1, 1, 0, 0, 3])) fails :malformed  // The padding isn't zero.
  expect flatten_row(sealed([1, 1, 0, 0, 1, 0])) fails :malformed  // There's a byte too many.
  expect flatten_row(sealed([1, 1, 0, 0x80, 0x80, 4, 1])) fails :malformed  // The limit is 65536.
  expect flatten_row(sealed([1, 0xff, 0xff, 0xff, 0xff, 0xff, 0x7f, 0, 0])) fails :malformed
}
