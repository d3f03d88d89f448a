// Joins packed rows into a picture, with an index that says where each one is.
//
//   4 bytes      "DPL1"
//   8 bytes      the width
//   8 bytes      the height
//   4 bytes      the CRC-32C of the header so far
//   8 bytes each where each row ends, counted from the start of the first row
//   4 bytes      the CRC-32C of those ends
//   the rest     the rows
//
// Numbers are little-endian.

part proofs/pictures

import ./damage { Damaged, add_checksum, checked, has_checksum }
import ./row_format { width_of }

const signature = "DPL1"
pub const header_size = 24

// Where row `y` starts in a picture of these rows. After the last row, that's the picture's size.
pub spec fn offset_of(packed_rows: [List<u8>], y: Int) -> Int {
  require 0 <= y <= packed_rows.size

  header_size + 8 * packed_rows.size + 4 + size_before(packed_rows, y)
}

// Whether the bytes start with the header and the index of a picture of these rows.
pub spec fn has_index_of(bytes: [u8], packed_rows: [List<u8>]) -> Bool {
  end = offset_of(packed_rows, 0)
  end <= bytes.size <= Size.max_items()
    and offset_of(packed_rows, packed_rows.size) <= Size.max_items()
    and bytes[..4] == signature.bytes
    and bytes.load_le64(4) <= 1 << 56
    and bytes.load_le64(12) == packed_rows.size
    and has_checksum(bytes[..header_size])
    and lists_ends(bytes[header_size..end - 4], packed_rows)
    and has_checksum(bytes[header_size..end])
}

// It fails if a row is damaged, or isn't as wide as the first.
pub fn join_rows(packed_rows: [List<u8>]) -> List<u8> fails Damaged {
  claim if succeeds { has_index_of(result, packed_rows) }
  claim if succeeds {
    every y, row in packed_rows {
      appears_at(result, row, offset_of(packed_rows, y))
        and width_of(row) returns width
        and width == result.load_le64(4)
    }
  }

  claim if (every row in packed_rows {
    width_of(row) returns width and width_of(packed_rows[0]) returns first and width == first
  }) and size_before(packed_rows, packed_rows.size) <= 1 << 56 {
    succeeds
  }

  claim never panics

  width = if packed_rows.first() is some(first) { width_of(first) } else { 0 }
  var ends = List<u8>(), end: Size = 0
  for y, row in packed_rows {
    invariant end == size_before(packed_rows, y) and ends.size == 8 * y
    invariant every i in 0..y { ends.load_le64(8 * i) == size_before(packed_rows, i + 1) }
    invariant every i in 0..y { width_of(packed_rows[i]) returns found and found == width }

    if width_of(row) != width { fail :wrong_width }

    // A reader would refuse a larger offset, though no memory could hold such rows.
    proof sizes_grow(packed_rows, y + 1, packed_rows.size)
    end = Size.of(end + row.size) else fail :malformed
    ends.put_le64(u64(end))
  }

  add_checksum(edit ends)

  var picture = copy signature.bytes
  picture.put_le64(u64(width))
  picture.put_le64(u64(packed_rows.size))
  add_checksum(edit picture)
  picture.reserve(ends.size + end)
  picture.append(ends)
  spec index = picture
  for y, row in packed_rows {
    invariant picture.size == offset_of(packed_rows, y) and picture[..index.size] == index

    picture.extend(row)
  }

  picture
}

type Header { width: Size, index_size: Size } where index_size >= header_size + 4

fn Header.read(picture: [u8]) -> Header fails Damaged {
  header = picture.slice(0, header_size) else fail :truncated
  if not header.starts_with(signature) { fail :malformed }
  _ = checked(header)
  width = Size.of(header.load_le64(4)) else fail :malformed
  height = Size.of(header.load_le64(12)) else fail :malformed
  Header { width, index_size: Size.of(header_size + 8 * height + 4) else fail :malformed }
}

// Says how many bytes `Index.read` needs, given at least the first `header_size` of a picture.
pub fn index_size(picture: [u8]) -> Size fails Damaged {
  claim never panics
  claim every whole: List<u8> {
    every packed_rows: List<List<u8>> {
      if has_index_of(whole, packed_rows) and whole[..header_size].is_prefix_of(picture) {
        succeeds and result == offset_of(packed_rows, 0)
      }
    }
  }

  Header.read(picture).index_size
}

pub type Index {
  pub readonly width: Size,
  // The offset of each row in the picture, and then the picture's size.
  offsets: List<Size>,
} where offsets.size >= 1

// Whether the index says where each of these rows is.
pub spec fn Index.locates(self, packed_rows: [List<u8>]) -> Bool {
  @offsets.size == packed_rows.size + 1
    and every y, offset in @offsets { offset == offset_of(packed_rows, y) }
}

// Reads the start of a picture. The rows needn't be there.
pub fn Index.read(picture: [u8]) -> Index fails Damaged {
  claim never panics
  claim if succeeds {
    has_checksum(picture[..header_size])
      and has_checksum(picture[header_size..header_size + 8 * result.height() + 4])
  }

  claim every packed_rows: List<List<u8>> {
    if has_index_of(picture, packed_rows) {
      succeeds and result.locates(packed_rows) and result.width == picture.load_le64(4)
    }
  }

  header = Header.read(picture)
  ends = checked(picture.slice(header_size, header.index_size) else fail :truncated)
  var offsets: List<Size> = [header.index_size]
  for y in 0..ends.size / 8 {
    invariant offsets.size == y + 1
    invariant every packed_rows: List<List<u8>> {
      if has_index_of(picture, packed_rows) {
        every i, offset in offsets { offset == offset_of(packed_rows, i) }
      }
    }

    end = Size.of(ends.load_le64(8 * y)) else fail :malformed
    offset = Size.of(header.index_size + end) else fail :malformed
    if offset < offsets[y] { fail :malformed }
    offsets.push(offset)
  }

  Index { width: header.width, offsets }
}

pub fn Index.height(self) -> Size { @offsets.size - 1 }

// The offset at which the picture ends.
internal fn Index.end(self) -> Size { @offsets[@height()] }

// Returns the offsets at which a row starts and ends, for a caller that reads it from a file.
pub fn Index.row_range(self, y: Int) -> (Size, Size) {
  require 0 <= y < @height()

  (@offsets[y], @offsets[y + 1])
}

// Returns a packed row of a picture that's in memory.
pub fn Index.row(self, picture: [u8], y: Int) -> [u8] fails Damaged {
  from picture
  require 0 <= y < @height()

  claim never panics
  claim if succeeds { has_checksum(result) }

  (start, end) = @row_range(y)
  row = picture.slice(start, end) else fail :truncated
  if width_of(row) != @width { fail :wrong_width }
  row
}
