// The parts of a row's encoding.

part of row_format

spec fn RowHeader.encoding(self) -> [u8] {
  RowHeader { width, limits, total_error, is_empty } = self
  numbers = leb128.encoding(width) + leb128.encoding(limits.color) + leb128.encoding(limits.opacity)
  if is_empty { return [u8(3)] + numbers }
  if total_error == limits { return [u8(1)] + numbers }

  [u8(2)]
    + numbers
    + leb128.encoding(total_error.color - limits.color)
    + leb128.encoding(total_error.opacity - limits.opacity)
}

// Whether a row with this header can have these pixels.
pub spec fn RowHeader.allows(self, pixels: [List<Step>]) -> Bool {
  @width == pixels.size
    and can_pack_all(@grid(), pixels)
    and (not @is_empty or every steps in pixels { steps.size == 0 })
}

pub spec fn PackedRow.holds(self, pixels: [List<Step>]) -> Bool {
  @header.allows(pixels)
    and streams.is_padded(@pixel_bytes, encoding_before(@header.grid(), pixels, pixels.size))
}

pub spec fn can_pack_all(grid: Grid, pixels: [List<Step>]) -> Bool {
  every steps in pixels { grid.can_pack(steps) }
}

// The coder that writes pixel `x`.
pub spec fn coder_before(grid: Grid, pixels: [List<Step>], x: Int) -> PixelCoder {
  require can_pack_all(grid, pixels), 0 <= x <= pixels.size
  decreases x

  claim result.grid == grid

  if x == 0 { PixelCoder.new(grid) } else { coder_before(grid, pixels, x - 1).after(pixels[x - 1]) }
}

// The bits of the pixels to the left of `x`.
pub spec fn encoding_before(grid: Grid, pixels: [List<Step>], x: Int) -> [Int] {
  require can_pack_all(grid, pixels), 0 <= x <= pixels.size
  decreases x

  claim result.size >= x

  if x == 0 { return [] }
  encoding_before(grid, pixels, x - 1) + coder_before(grid, pixels, x - 1).encoding(pixels[x - 1])
}

pub proof fn pixels_come_in_order(grid: Grid, pixels: [List<Step>], x: Int) {
  require can_pack_all(grid, pixels), 0 <= x <= pixels.size
  decreases pixels.size - x

  claim encoding_before(grid, pixels, x).is_prefix_of(encoding_before(grid, pixels, pixels.size))

  if x < pixels.size { pixels_come_in_order(grid, pixels, x + 1) }
}
