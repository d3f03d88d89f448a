// The package's rules, each stated of the calls that a user makes from start to finish. Nothing
// calls these functions. They're here to be proved.

import /deepthin { Damaged, Index, header_size, index_size, join_rows }

// Any row of a picture can be found from its index alone, and is the one that was joined.
pub fn picture_gives_back_row(packed_rows: [List<u8>], y: Int) -> Bool fails Damaged {
  require 0 <= y < packed_rows.size

  claim succeeds and result
  claim never panics

  picture = join_rows(packed_rows) catch _ { return true }
  index = Index.read(picture[..index_size(picture[..header_size])])
  (start, end) = index.row_range(y)
  index.height() == packed_rows.size
    and picture[start..end] == packed_rows[y]
    and index.row(picture, y) == packed_rows[y]
}
