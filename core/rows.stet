// An unpacked row, for a caller that looks at its pixels more than once or at different depths.

part proofs/rows

import ./colors { Color, Limits }
import ./curve_to_samples { samples_of }
import ./curves { Step, color_up_to, is_curve }
import ./damage { Damaged, has_checksum }
import ./depths { Depth }
import ./inserting
import ./pixels
import ./row_format { RowHeader, is_packing_of }
import ./row_reader { RowReader }
import ./samples { BadPixel, Sample }

// A row with all of its pixels unpacked.
pub type Row {
  // The limits that the row was packed with.
  pub readonly limits: Limits,
  // How far the row may be from the samples that were rendered, after any number of merges.
  pub readonly total_error: Limits,
  // The two fields above show callers their part of this.
  internal readonly header: RowHeader,
  steps: List<Step>,
  // Where each pixel's steps end.
  ends: List<Size>,
}
  claim @limits == @header.limits and @total_error == @header.total_error
  claim @ends.size == @header.width and holds_curves(@steps, @ends)
  claim if @header.is_empty { @steps.is_empty() }

internal spec fn Row.steps_of(self, x: Int) -> [Step] {
  claim is_curve(result)
  claim if @header.is_empty { result.size == 0 }

  steps_at(@steps, @ends, x)
}

// Whether the row's pixels have exactly these steps.
internal spec fn Row.holds(self, pixels: [List<Step>]) -> Bool {
  @ends.size == pixels.size and every x, steps in pixels { @steps_of(x) == steps }
}

pub fn Row.unpack(row: [u8]) -> Row fails Damaged {
  claim never panics
  claim if succeeds { has_checksum(row) }
  claim every header: RowHeader {
    every pixels: List<List<Step>> {
      if is_packing_of(row, header, pixels) {
        succeeds and result.header == header and result.holds(pixels)
      }
    }
  }

  var reader = RowReader.open(row, only_last: false)
  spec start = reader
  header = reader.header
  var all_steps = List<Step>(), ends = List<Size>(), steps = List<Step>()
  for x in 0..header.width {
    invariant ends.size == x and holds_curves(all_steps, ends)
    invariant every pixels: List<List<Step>> {
      if start.is_at(pixels, 0) {
        reader.is_at(pixels, x) and every i in 0..x { steps_at(all_steps, ends, i) == pixels[i] }
      }
    }

    reader.next(edit steps)
    all_steps.extend(steps)
    ends.push(all_steps.size)
  }

  reader.finish()
  Row { limits: header.limits, total_error: header.total_error, header, steps: all_steps, ends }
}

pub fn Row.width(self) -> Size { @ends.size }

// Returns a pixel's color up to a depth, including the samples at that depth.
pub fn Row.flatten(self, x: Int, up_to: Depth = F32.infinity()) -> Color {
  require 0 <= x < @width()

  claim result == color_up_to(@curve(x), depths.key_of(up_to))

  curves.color_at(@curve(x), depths.key_of(up_to))
}

// Returns a pixel's flattened color with an object in it, just behind any samples at that depth.
pub fn Row.flatten_with(self, x: Int, object: Color, depth: Depth) -> Color fails BadPixel {
  require 0 <= x < @width()

  inserting.insert(@flatten(x, depth), curves.total(@curve(x)), object)
}

// Returns the samples that a pixel has been thinned to, from front to back.
pub fn Row.samples(self, x: Int) -> List<Sample> {
  require 0 <= x < @width()

  samples_of(@curve(x))
}

internal fn Row.curve(self, x: Int) -> [Step] {
  require 0 <= x < @width()

  claim result == @steps_of(x) and is_curve(result)

  @steps[if x == 0 { 0 } else { @ends[x - 1] }..@ends[x]]
}
