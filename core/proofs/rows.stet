// How far a reader has got through a row, and where an unpacked row keeps each pixel's steps.

part of rows

// The reader has read `x` of these pixels, and what's left is the others and the padding.
spec fn PixelReader.is_at(self, grid: Grid, pixels: [List<Step>], x: Int) -> Bool {
  opaque

  claim if result { @coder.grid == grid }

  if not (can_pack_all(grid, pixels) and 0 <= x <= pixels.size) { return false }
  all = encoding_before(grid, pixels, pixels.size)
  @coder.keeps_up_with(coder_before(grid, pixels, x), @only_last)
    and encoding_before(grid, pixels, x) + unread(@bits)
      == all + streams.bits_of(0, (8 - all.size % 8) % 8)
}

proof fn pixel_is_next(reader: PixelReader, pixels: [List<Step>], x: Int) {
  require 0 <= x < pixels.size

  spec grid = reader.coder.grid
  claim if reader.is_at(grid, pixels, x) {
    can_pack_all(grid, pixels)
      and reader.coder.is_about_to_read(
        pixels[x],
        coder_before(grid, pixels, x),
        unread(reader.bits),
        reader.only_last,
      )
  }

  if reader.is_at(grid, pixels, x) { row_format.pixels_come_in_order(grid, pixels, x + 1) }
}

// Where pixel `x` starts among the steps of an unpacked row.
spec fn start_of(ends: [Size], x: Int) -> Int {
  if 0 < x <= ends.size { ends[x - 1] } else { 0 }
}

spec fn steps_at(steps: [Step], ends: [Size], x: Int) -> [Step] {
  if 0 <= x < ends.size and start_of(ends, x) <= ends[x] <= steps.size {
    steps[start_of(ends, x)..ends[x]]
  } else {
    []
  }
}

spec fn holds_curves(steps: [Step], ends: [Size]) -> Bool {
  start_of(ends, ends.size) == steps.size and every x, end in ends {
    start_of(ends, x) <= end <= steps.size and is_curve(steps_at(steps, ends, x))
  }
}
