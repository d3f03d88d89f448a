// Shrinks pictures whose pixels hold many translucent depth samples.

pub module

import ./core/colors
import ./core/curves
import ./core/depths
import ./core/rows

pub const full = colors.full

pub type Level = colors.Level
pub type Opacity = colors.Opacity
pub type Color = colors.Color
pub type Limits = colors.Limits
pub type Depth = depths.Depth
pub type Sample = curves.Sample
pub type BadPixel = curves.BadPixel

pub type RowPacker = rows.RowPacker
pub type Row = rows.Row
pub type Damaged = rows.Damaged

// Returns the color of each pixel in a packed row up to a depth, including the samples at that
// depth.
pub fn flatten_row(row: [u8], up_to: Depth = F32.infinity()) -> List<Color> fails Damaged {
  rows.flatten_row(row, up_to)
}
