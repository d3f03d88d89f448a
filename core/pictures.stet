// Joins packed rows into a picture, with an index that says where each one is.
//
//   4 bytes      "DPL1"
//   8 bytes      the width
//   8 bytes      the height
//   4 bytes      the CRC-32C of the header so far
//   8 bytes each where each row ends, counted from the start of the first row
//   4 bytes      the CRC-32C of those ends
//   the rest     the rows
//
// Numbers are little-endian.

import ./rows { Damaged, add_checksum, checked }

const signature = "DPL1"
pub const header_size = 24

// It fails if a row is damaged, or isn't as wide as the first.
pub fn join_rows(packed_rows: [List<u8>]) -> List<u8> fails Damaged {
  width = if packed_rows.first() is some(first) { rows.width_of(first) } else { 0 }
  var ends = List<u8>(), end = 0
  for row in packed_rows {
    if rows.width_of(row) != width { fail :wrong_width }
    end += row.size
    ends.put_le64(u64(end))
  }

  add_checksum(edit ends)

  var picture = copy signature.bytes
  picture.put_le64(u64(width))
  picture.put_le64(u64(packed_rows.size))
  add_checksum(edit picture)
  picture.reserve(ends.size + end)
  picture.append(ends)
  for row in packed_rows { picture.extend(row) }
  picture
}

type Header { width: Size, index_size: Size } where index_size >= header_size + 4

fn Header.read(picture: [u8]) -> Header fails Damaged {
  header = picture.slice(0, header_size) else fail :truncated
  if not header.starts_with(signature) { fail :malformed }
  _ = checked(header)
  width = Size.of(header.load_le64(4)) else fail :malformed
  height = Size.of(header.load_le64(12)) else fail :malformed
  Header { width, index_size: Size.of(header_size + 8 * height + 4) else fail :malformed }
}

// Says how many bytes `Index.read` needs, given at least the first `header_size` of a picture.
pub fn index_size(picture: [u8]) -> Size fails Damaged {
  claim never panics

  Header.read(picture).index_size
}

pub type Index {
  pub readonly width: Size,
  // The offset of each row in the picture, and then the picture's size.
  offsets: List<Size>,
} where offsets.size >= 1

// Reads the start of a picture. The rows needn't be there.
pub fn Index.read(picture: [u8]) -> Index fails Damaged {
  claim never panics

  header = Header.read(picture)
  ends = checked(picture.slice(header_size, header.index_size) else fail :truncated)
  var offsets: List<Size> = [header.index_size]
  for y in 0..ends.size / 8 {
    end = Size.of(ends.load_le64(8 * y)) else fail :malformed
    offset = Size.of(header.index_size + end) else fail :malformed
    if offset < offsets[y] { fail :malformed }
    offsets.push(offset)
  }

  Index { width: header.width, offsets }
}

pub fn Index.height(self) -> Size { @offsets.size - 1 }

// Returns the offsets at which a row starts and ends, for a caller that reads it from a file.
pub fn Index.row_range(self, y: Int) -> (Size, Size) {
  require 0 <= y < @height()

  (@offsets[y], @offsets[y + 1])
}

// Returns a packed row of a picture that's in memory.
pub fn Index.row(self, picture: [u8], y: Int) -> [u8] fails Damaged {
  from picture
  require 0 <= y < @height()

  claim never panics

  (start, end) = @row_range(y)
  row = picture.slice(start, end) else fail :truncated
  if rows.width_of(row) != @width { fail :wrong_width }
  row
}
