// Reads a packed row one pixel at a time.

part proofs/row_reader

import cursor/low_bits { Reader }
import ./colors { Color }
import ./curves { Step, color_up_to, is_curve }
import ./damage { Damaged, has_checksum }
import ./depths { Depth }
import ./pixels { PixelCoder, wanted }
import ./row_format { PackedRow, RowHeader, coder_before, encoding_before, is_packing_of }
import ./streams { unread }

pub type RowReader {
  pub readonly header: RowHeader,
  // Whether it skips all of a pixel's steps but the last.
  pub readonly only_last: Bool,
  coder: PixelCoder,
  bits: Reader,
}

// Checks the row's checksum and reads its header.
pub fn RowReader.open(row: [u8], only_last: Bool) -> RowReader fails Damaged {
  claim if succeeds { has_checksum(row) and result.only_last == only_last }
  claim every header: RowHeader {
    every pixels: List<List<Step>> {
      if is_packing_of(row, header, pixels) {
        succeeds and result.header == header and result.is_at(pixels, 0)
      }
    }
  }

  PackedRow { header, pixel_bytes } = PackedRow.read(row)
  RowReader {
    header,
    only_last,
    coder: PixelCoder.new(header.grid()),
    bits: streams.reader(pixel_bytes),
  }
}

// Replaces `steps` with the next pixel's, or only the last of them.
pub inline fn RowReader.next(edit self, edit steps: List<Step>) fails Damaged {
  claim @header == old @header and @only_last == old @only_last
  claim if succeeds {
    is_curve(steps) and (not @header.is_empty or steps.is_empty())
  }

  claim every pixels: List<List<Step>> {
    every x in 0..pixels.size {
      if (old self).is_at(pixels, x) {
        succeeds and steps == wanted(pixels[x], @only_last) and @is_at(pixels, x + 1)
      }
    }
  } by {
    pixel_is_next(old self, pixels, x)
  }

  @coder.get(edit @bits, edit steps, @only_last) catch _ { fail :malformed }

  // An empty row has no steps, or a merge would lose them.
  if @header.is_empty and not steps.is_empty() { fail :malformed }
}

// Checks that nothing but padding follows the last pixel.
pub inline fn RowReader.finish(edit self) fails Damaged {
  claim @header == old @header
  claim every pixels: List<List<Step>> {
    if (old self).is_at(pixels, pixels.size) { succeeds }
  }

  if not streams.is_at_end(edit @bits) { fail :malformed }
}

// Returns each pixel's color up to a depth, including the samples at that depth. It only keeps two
// pixels' steps at a time.
pub fn flatten_row(row: [u8], up_to: Depth = F32.infinity()) -> List<Color> fails Damaged {
  claim never panics
  claim if succeeds { has_checksum(row) }
  claim every header: RowHeader {
    every pixels: List<List<Step>> {
      if is_packing_of(row, header, pixels) {
        succeeds
          and result.size == pixels.size
          and every x, steps in pixels { result[x] == color_up_to(steps, depths.key_of(up_to)) }
      }
    }
  }

  depth = depths.key_of(up_to)
  var reader = RowReader.open(row, only_last: depth == depths.max_key)
  spec start = reader
  var flat = List<Color>(), steps = List<Step>()
  flat.reserve(reader.header.width)
  for x in 0..reader.header.width {
    invariant flat.size == x and reader.only_last == (depth == depths.max_key)
    invariant every pixels: List<List<Step>> {
      if start.is_at(pixels, 0) {
        reader.is_at(pixels, x) and every i in 0..x { flat[i] == color_up_to(pixels[i], depth) }
      }
    }

    reader.next(edit steps)
    flat.push(curves.color_at(steps, depth))
  }

  reader.finish()
  flat
}
