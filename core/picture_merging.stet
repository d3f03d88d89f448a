// Merges pictures, by merging their rows.

import ./colors { Limits }
import ./pictures { Index }
import ./row_merging { BadMerge, merge_rows }

// It only has one row of each picture unpacked at a time.
pub fn merge_pictures(packed_pictures: [List<u8>], limits: Limits) -> List<u8> fails BadMerge {
  indexes = read_indexes(packed_pictures)
  var merged_rows = List<List<u8>>()
  for y in 0..indexes[0].height() {
    row = merge_rows(rows_at(packed_pictures, indexes, y), limits) catch e {
      fail BadMerge { ..e, row: y }
    }

    merged_rows.push(row)
  }

  // The rows are sound and of one width, so only their size could be refused.
  pictures.join_rows(merged_rows) catch _ { fail BadMerge { problem: :picture_too_large } }
}

fn read_indexes(packed_pictures: [List<u8>]) -> List<Index> fails BadMerge {
  claim if succeeds {
    result.size == packed_pictures.size > 0
      and every index in result { index.height() == result[0].height() }
  }

  claim if succeeds {
    every picture in packed_pictures {
      Index.read(picture) returns index and picture.size <= index.end()
    }
  }

  if packed_pictures.is_empty() { fail BadMerge { problem: :no_inputs } }

  var indexes = List<Index>()
  for input, picture in packed_pictures {
    index = Index.read(picture) catch reason { fail BadMerge { problem: :damaged(reason), input } }

    // Nothing would read what follows the picture. If it's cut short, a row is refused instead.
    if picture.size > index.end() { fail BadMerge { problem: :damaged(:malformed), input } }
    if indexes.first() is some(first) {
      if index.width != first.width { fail BadMerge { problem: :wrong_width, input } }
      if index.height() != first.height() { fail BadMerge { problem: :wrong_height, input } }
    }

    indexes.push(index)
  }

  indexes
}

fn rows_at(packed_pictures: [List<u8>], indexes: [Index], y: Size) -> List<List<u8>>
    fails BadMerge {
  proved require indexes.size == packed_pictures.size, every index in indexes { y < index.height() }

  var packed_rows = List<List<u8>>()
  for input, picture in packed_pictures {
    row = indexes[input].row(picture, y) catch reason {
      fail BadMerge { problem: :damaged(reason), input }
    }

    packed_rows.push(row)
  }

  packed_rows
}
