// Merges packed rows. It checks them, works out the total errors, and has curve_merging.stet merge
// each pixel.

part proofs/row_merging, proofs/empty_rows

import ./colors { Color, Limits, full, max_level }
import ./curve_merging { merge_curves }
import ./curves { Step, color_up_to, is_curve }
import ./damage { Damaged }
import ./depths { Key, max_key }
import ./merged_colors { Channel, has_surface, merged_color }
import ./row_format { RowHeader }
import ./row_packer { RowPacker }
import ./rows { Row }
import ./thinning { grid_for, is_close }
import ./total_errors { Brightness, RowSummary, is_total_error, swing }

// An input has the wrong size if it differs from the first. A picture is too large at 2^56 bytes.
pub type MergeProblem =
  | no_inputs
  | wrong_width
  | wrong_height
  | damaged(Damaged)
  | too_bright
  | error_too_large
  | picture_too_large

// `input` is a position in the list that the caller gave, `row` is a y in a picture, and `pixel` is
// an x.
pub data BadMerge {
  problem: MergeProblem,
  input: Size? = none,
  row: Size? = none,
  pixel: Size? = none,
}

BadMerge is Shown {
  fn text(self) -> Text {
    var text = ""
    if @input is some(input) { text.add("input {input}: ") }
    if @row is some(y) { text.add("row {y}: ") }
    if @pixel is some(x) { text.add("pixel {x}: ") }
    text + match @problem {
      :no_inputs => "there's nothing to merge"
      :wrong_width => "it isn't as wide as the first input"
      :wrong_height => "it isn't as high as the first input"
      :damaged(reason) => reason.text()
      :too_bright => "the merged color adds up to more than a million times white"
      :error_too_large => "the total color error would be more than a million times white"
      :picture_too_large => "the merged picture would be too large for its index"
    }
  }
}

// The curves that the rows have for one pixel.
pub spec fn elements_at(rows: [Row], x: Int) -> [[Step]] { rows.map(row => row.steps_of(x)) }

// The rows that count in a merge.
pub spec fn without_empty(rows: [Row]) -> [Row] { rows.filter(row => not row.header.is_empty) }

// Whether `steps` can be packed, and keep every rule of a merged pixel but being few.
pub spec fn follow_merge(steps: [Step], elements: [[Step]], limits: Limits) -> Bool {
  grid_for(limits).can_pack(steps)
    and merged_color(elements, max_key) == color_up_to(steps, max_key)
    and every depth: Int {
      merged_color(elements, depth) is some(color)
        and is_close(color_up_to(steps, depth), color, limits)
        and (color_up_to(steps, depth).opacity == full) == has_surface(elements, depth)
    }
}

// Whether a merged pixel's steps keep all of its rules.
pub spec fn stand_for_merge(steps: [Step], elements: [[Step]], limits: Limits) -> Bool {
  opaque

  follow_merge(steps, elements, limits)
    and curve_merging.is_at_depths_of_elements(steps, elements)
    and every other: List<Step> {
      if follow_merge(other, elements, limits) { steps.size <= other.size }
    }
}

// Empty rows are checked, and then left out. At the same depth, the row that's listed first is in
// front.
pub fn merge_rows(packed_rows: [List<u8>], limits: Limits) -> List<u8> fails BadMerge {
  var rows = unpack_all(packed_rows)
  width = rows[0].width()

  // An empty row changes no color, but the total errors would grow by its limits. Whether a row has
  // steps can't decide this, since the errors have to cover samples that were too faint to keep.
  rows.retain(row => not row.header.is_empty)
  packer = if rows.is_empty() {
    RowPacker.empty(width, limits)
  } else {
    pack_merged_pixels(rows, limits)
  }

  packer.finish()
}

internal fn unpack_all(packed_rows: [List<u8>]) -> List<Row> fails BadMerge {
  claim if succeeds { result.size == packed_rows.size and can_merge(result) }
  claim if succeeds {
    every i, bytes in packed_rows { Row.unpack(bytes) returns row and row == result[i] }
  }

  claim if packed_rows.size > 0 and every bytes in packed_rows {
    Row.unpack(bytes) returns row
      and Row.unpack(packed_rows[0]) returns first
      and row.width() == first.width()
  } {
    succeeds
  }

  if packed_rows.is_empty() { fail BadMerge { problem: :no_inputs } }

  var rows = List<Row>()
  for input, bytes in packed_rows {
    invariant rows.size == input and every row in rows { row.width() == rows[0].width() }
    invariant every i in 0..input { Row.unpack(packed_rows[i]) returns row and row == rows[i] }

    row = Row.unpack(bytes) catch reason { fail BadMerge { problem: :damaged(reason), input } }
    if input > 0 and row.width() != rows[0].width() {
      fail BadMerge { problem: :wrong_width, input }
    }

    rows.push(row)
  }

  rows
}

pub spec fn can_merge(rows: [Row]) -> Bool {
  rows.size > 0 and every row in rows { row.width() == rows[0].width() }
}

// Whether the merged color or the total color error would pass max_level.
pub spec fn is_out_of_range(rows: [Row], limits: Limits) -> Bool {
  require rows.size > 0

  total_errors.total_color_error(rows.map(summary_of), limits) > max_level
    or any x in 0..rows[0].width() {
      any depth: Key { merged_color(elements_at(rows, x), depth) is none }
    }
}

// Merges each pixel of rows that count, and thins it into a packer.
fn pack_merged_pixels(rows: [Row], limits: Limits) -> RowPacker fails BadMerge {
  proved require can_merge(rows)

  claim fails == is_out_of_range(rows, limits)
  claim if succeeds {
    result.header.limits == limits
      and not result.header.is_empty
      and is_total_error(result.header.total_error, rows.map(summary_of), limits)
      and result.pixels.size == rows[0].width()
      and every x, steps in result.pixels { stand_for_merge(steps, elements_at(rows, x), limits) }
  }

  total_error = total_errors.after_merging(rows.map(summary_of), limits)
    else fail BadMerge { problem: :error_too_large }
  header = RowHeader { width: 0, limits, total_error, is_empty: false }
  var packer = RowPacker.with_header(header), curve = List<Step>()
  for x in 0..rows[0].width() {
    invariant packer.header == RowHeader { ..header, width: x }

    elements = rows.map(row => row.curve(x))
    prove elements == elements_at(rows, x)
    merge_curves(elements, edit curve) catch _ { fail BadMerge { problem: :too_bright, pixel: x } }
    packer.add_curve(curve)
    proof thinning_stands_for_merge(packer.pixels[x], curve, elements_at(rows, x), limits)
  }

  packer
}

internal fn summary_of(row: Row) -> RowSummary {
  claim result.total_error == row.total_error
  claim every x in 0..row.width() {
    every channel: Channel { swing(row.steps_of(x), channel) <= result.brightness }
  }

  claim result.brightness == 0 or any x in 0..row.width() {
    any channel: Channel { swing(row.steps_of(x), channel) == result.brightness }
  }

  claim never panics

  var brightness: Brightness = 0
  for x in 0..row.width() {
    brightness = max(brightness, total_errors.brightness_of(row.curve(x)))
  }

  RowSummary { total_error: row.total_error, brightness }
}
