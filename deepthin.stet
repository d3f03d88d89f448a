// Shrinks pictures whose pixels hold many translucent depth samples.

pub module

// No call panics, unless it's given an `x` or a `y` that's outside the picture, or a value that
// doesn't fit its type, such as a Depth that isn't a number.
must not panic

import ./core/colors
import ./core/damage
import ./core/depths
import ./core/picture_merging
import ./core/pictures
import ./core/row_merging
import ./core/row_packer
import ./core/row_reader
import ./core/rows
import ./core/samples

pub const full = colors.full
pub const header_size = pictures.header_size

pub type Level = colors.Level
pub type Opacity = colors.Opacity
pub type Color = colors.Color
pub type Limits = colors.Limits
pub type Depth = depths.Depth
pub type Sample = samples.Sample
pub type BadPixel = samples.BadPixel

pub type RowPacker = row_packer.RowPacker
pub type Row = rows.Row
pub type Index = pictures.Index
pub type Damaged = damage.Damaged
pub type BadMerge = row_merging.BadMerge
pub type MergeProblem = row_merging.MergeProblem

// Returns the color of each pixel in a packed row up to a depth, including the samples at that
// depth.
pub fn flatten_row(row: [u8], up_to: Depth = F32.infinity()) -> List<Color> fails Damaged {
  row_reader.flatten_row(row, up_to)
}

// Joins packed rows into a picture. It fails if one is damaged, or isn't as wide as the first.
pub fn join_rows(packed_rows: [List<u8>]) -> List<u8> fails Damaged {
  pictures.join_rows(packed_rows)
}

// Says how many bytes `Index.read` needs, given at least the first `header_size` of a picture.
pub fn index_size(picture: [u8]) -> Size fails Damaged { pictures.index_size(picture) }

// Merges packed rows of the same width into one, which is within `limits` of their merged color. At
// the same depth, the row that's listed first is in front. Empty rows, which were packed from no
// samples or only clear ones, are left out. One row alone is thinned again.
pub fn merge_rows(packed_rows: [List<u8>], limits: Limits) -> List<u8> fails BadMerge {
  row_merging.merge_rows(packed_rows, limits)
}

// Merges pictures of the same width and height, row by row. One that goes on past its end is
// damaged.
pub fn merge_pictures(packed_pictures: [List<u8>], limits: Limits) -> List<u8> fails BadMerge {
  picture_merging.merge_pictures(packed_pictures, limits)
}
