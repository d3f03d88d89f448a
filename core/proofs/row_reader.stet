// How far a reader has got through a row.

part of row_reader

// The reader has read `x` of these pixels, and what's left is the others and the padding.
pub spec fn RowReader.is_at(self, pixels: [List<Step>], x: Int) -> Bool {
  opaque

  claim if result { @header.allows(pixels) }

  if not (@header.allows(pixels) and 0 <= x <= pixels.size) { return false }
  grid = @header.grid()
  all = encoding_before(grid, pixels, pixels.size)
  @coder.keeps_up_with(coder_before(grid, pixels, x), @only_last)
    and encoding_before(grid, pixels, x) + unread(@bits)
      == all + streams.bits_of(0, (8 - all.size % 8) % 8)
}

proof fn pixel_is_next(reader: RowReader, pixels: [List<Step>], x: Int) {
  require 0 <= x < pixels.size

  spec grid = reader.header.grid()
  claim if reader.is_at(pixels, x) {
    reader.coder.is_about_to_read(
      pixels[x],
      coder_before(grid, pixels, x),
      unread(reader.bits),
      reader.only_last,
    )
  }

  if reader.is_at(pixels, x) { row_format.pixels_come_in_order(grid, pixels, x + 1) }
}
