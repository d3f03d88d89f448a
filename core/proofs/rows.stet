// The parts of a row's encoding, and how far a reader has got through them.

part of rows

spec fn header_for(width: Int, accuracy: Accuracy) -> [u8] {
  require width >= 0

  Accuracy { limits, total_error, is_empty } = accuracy
  numbers = leb128.encoding(width) + leb128.encoding(limits.color) + leb128.encoding(limits.opacity)
  if is_empty { return [u8(3)] + numbers }
  if total_error == limits { return [u8(1)] + numbers }

  [u8(2)]
    + numbers
    + leb128.encoding(total_error.color - limits.color)
    + leb128.encoding(total_error.opacity - limits.opacity)
}

spec fn can_pack_all(grid: Grid, pixels: [List<Step>]) -> Bool {
  every steps in pixels { grid.can_pack(steps) }
}

spec fn have_no_steps(pixels: [List<Step>]) -> Bool {
  every steps in pixels { steps.size == 0 }
}

// The coder that writes pixel `x`.
spec fn coder_before(grid: Grid, pixels: [List<Step>], x: Int) -> PixelCoder {
  require can_pack_all(grid, pixels), 0 <= x <= pixels.size
  decreases x

  claim result.grid == grid

  if x == 0 { PixelCoder.new(grid) } else { coder_before(grid, pixels, x - 1).after(pixels[x - 1]) }
}

// The bits of the pixels to the left of `x`.
spec fn encoding_before(grid: Grid, pixels: [List<Step>], x: Int) -> [Int] {
  require can_pack_all(grid, pixels), 0 <= x <= pixels.size
  decreases x

  claim result.size >= x

  if x == 0 { return [] }
  encoding_before(grid, pixels, x - 1) + coder_before(grid, pixels, x - 1).encoding(pixels[x - 1])
}

proof fn later_pixels_are_ignored(grid: Grid, pixels: [List<Step>], next: [Step], x: Int) {
  require can_pack_all(grid, pixels), grid.can_pack(next), 0 <= x <= pixels.size
  decreases x

  claim coder_before(grid, pixels + [next], x) == coder_before(grid, pixels, x)
  claim encoding_before(grid, pixels + [next], x) == encoding_before(grid, pixels, x)

  if x > 0 { later_pixels_are_ignored(grid, pixels, next, x - 1) }
}

proof fn pixels_come_in_order(grid: Grid, pixels: [List<Step>], x: Int) {
  require can_pack_all(grid, pixels), 0 <= x <= pixels.size
  decreases pixels.size - x

  claim encoding_before(grid, pixels, x).is_prefix_of(encoding_before(grid, pixels, pixels.size))

  if x < pixels.size { pixels_come_in_order(grid, pixels, x + 1) }
}

spec fn PackedRow.holds(self, pixels: [List<Step>]) -> Bool {
  grid = @grid()
  @width == pixels.size
    and can_pack_all(grid, pixels)
    and (not @accuracy.is_empty or have_no_steps(pixels))
    and streams.is_padded(@pixels, encoding_before(grid, pixels, pixels.size))
}

// The reader has read `x` of these pixels, and what's left is the others and the padding.
spec fn PixelReader.is_at(self, grid: Grid, pixels: [List<Step>], x: Int) -> Bool {
  opaque

  claim if result { @coder.grid == grid }

  if not (can_pack_all(grid, pixels) and 0 <= x <= pixels.size) { return false }
  all = encoding_before(grid, pixels, pixels.size)
  @coder.keeps_up_with(coder_before(grid, pixels, x), @only_last)
    and encoding_before(grid, pixels, x) + unread(@bits)
      == all + streams.bits_of(0, (8 - all.size % 8) % 8)
}

proof fn pixel_is_next(reader: PixelReader, pixels: [List<Step>], x: Int) {
  require 0 <= x < pixels.size

  spec grid = reader.coder.grid
  claim if reader.is_at(grid, pixels, x) {
    can_pack_all(grid, pixels)
      and reader.coder.is_about_to_read(
        pixels[x],
        coder_before(grid, pixels, x),
        unread(reader.bits),
        reader.only_last,
      )
  }

  if reader.is_at(grid, pixels, x) { pixels_come_in_order(grid, pixels, x + 1) }
}

// Where pixel `x` starts among the steps of an unpacked row.
spec fn start_of(ends: [Size], x: Int) -> Int {
  if 0 < x <= ends.size { ends[x - 1] } else { 0 }
}

spec fn steps_at(steps: [Step], ends: [Size], x: Int) -> [Step] {
  if 0 <= x < ends.size and start_of(ends, x) <= ends[x] <= steps.size {
    steps[start_of(ends, x)..ends[x]]
  } else {
    []
  }
}

spec fn holds_curves(steps: [Step], ends: [Size]) -> Bool {
  start_of(ends, ends.size) == steps.size and every x, end in ends {
    start_of(ends, x) <= end <= steps.size and is_curve(steps_at(steps, ends, x))
  }
}
