// Merges packed rows, and pictures of them.

import ./colors { Limits }
import ./curves { Step }
import ./merging
import ./pictures { Index }
import ./rows { Accuracy, Damaged, Row, RowPacker }
import ./total_errors { Brightness, Input }

// An input has the wrong size if it differs from the first. A picture is too large at 2^56 bytes.
pub type MergeProblem =
  | no_inputs
  | wrong_width
  | wrong_height
  | damaged(Damaged)
  | too_bright
  | error_too_large
  | picture_too_large

// `input` is a position in the list that the caller gave, `row` is a y in a picture, and `pixel` is
// an x.
pub data BadMerge {
  problem: MergeProblem,
  input: Size? = none,
  row: Size? = none,
  pixel: Size? = none,
}

BadMerge is Shown {
  fn text(self) -> Text {
    var text = ""
    if @input is some(input) { text.add("input {input}: ") }
    if @row is some(y) { text.add("row {y}: ") }
    if @pixel is some(x) { text.add("pixel {x}: ") }
    text + match @problem {
      :no_inputs => "there's nothing to merge"
      :wrong_width => "it isn't as wide as the first input"
      :wrong_height => "it isn't as high as the first input"
      :damaged(damage) => damage.text()
      :too_bright => "the merged color adds up to more than a million times white"
      :error_too_large => "the total color error would be more than a million times white"
      :picture_too_large => "the merged picture would be too large for its index"
    }
  }
}

// At the same depth, the row that's listed first is in front.
pub fn merge_rows(packed_rows: [List<u8>], limits: Limits) -> List<u8> fails BadMerge {
  merged(unpack_all(packed_rows), limits).finish()
}

fn unpack_all(packed_rows: [List<u8>]) -> List<Row> fails BadMerge {
  if packed_rows.is_empty() { fail BadMerge { problem: :no_inputs } }

  var inputs = List<Row>()
  for input, bytes in packed_rows {
    row = Row.unpack(bytes) catch damage { fail BadMerge { problem: :damaged(damage), input } }
    if input > 0 and row.width() != inputs[0].width() {
      fail BadMerge { problem: :wrong_width, input }
    }

    inputs.push(row)
  }

  inputs
}

fn merged(inputs: [Row], limits: Limits) -> RowPacker fails BadMerge {
  proved require inputs.size > 0, every row in inputs { row.width() == inputs[0].width() }

  total_error = total_errors.after_merging(inputs.map(input_of), limits)
    else fail BadMerge { problem: :error_too_large }
  var packer = RowPacker.with_accuracy(Accuracy { limits, total_error }), curve = List<Step>()
  for x in 0..inputs[0].width() {
    merging.merge(inputs.map(row => row.curve(x)), edit curve) catch _ {
      fail BadMerge { problem: :too_bright, pixel: x }
    }

    packer.add_curve(curve)
  }

  packer
}

fn input_of(row: Row) -> Input {
  var brightness: Brightness = 0
  for x in 0..row.width() {
    brightness = max(brightness, total_errors.brightness_of(row.curve(x)))
  }

  Input { total_error: row.total_error, brightness }
}

// It only has one row of each picture unpacked at a time.
pub fn merge_pictures(inputs: [List<u8>], limits: Limits) -> List<u8> fails BadMerge {
  indexes = read_indexes(inputs)
  var merged_rows = List<List<u8>>()
  for y in 0..indexes[0].height() {
    row = merge_rows(rows_at(inputs, indexes, y), limits) catch e { fail BadMerge { ..e, row: y } }
    merged_rows.push(row)
  }

  // The rows are sound and of one width, so only their size could be refused.
  pictures.join_rows(merged_rows) catch _ { fail BadMerge { problem: :picture_too_large } }
}

fn read_indexes(inputs: [List<u8>]) -> List<Index> fails BadMerge {
  if inputs.is_empty() { fail BadMerge { problem: :no_inputs } }

  var indexes = List<Index>()
  for input, picture in inputs {
    index = Index.read(picture) catch damage { fail BadMerge { problem: :damaged(damage), input } }
    if indexes.first() is some(first) {
      if index.width != first.width { fail BadMerge { problem: :wrong_width, input } }
      if index.height() != first.height() { fail BadMerge { problem: :wrong_height, input } }
    }

    indexes.push(index)
  }

  indexes
}

fn rows_at(inputs: [List<u8>], indexes: [Index], y: Size) -> List<List<u8>> fails BadMerge {
  proved require indexes.size == inputs.size, every index in indexes { y < index.height() }

  var packed_rows = List<List<u8>>()
  for input, picture in inputs {
    row = indexes[input].row(picture, y) catch damage {
      fail BadMerge { problem: :damaged(damage), input }
    }

    packed_rows.push(row)
  }

  packed_rows
}
