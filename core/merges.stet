// Merges packed rows.

import ./colors { Limits }
import ./curves { Step }
import ./merging
import ./rows { Accuracy, Damaged, Row, RowPacker }
import ./total_errors { Brightness, Input }

// An input has the wrong width if it differs from the first.
pub type MergeProblem = no_inputs | wrong_width | damaged(Damaged) | too_bright | error_too_large

// `input` is a position in the list that the caller gave, and `pixel` is an x.
pub data BadMerge { problem: MergeProblem, input: Size? = none, pixel: Size? = none }

BadMerge is Shown {
  fn text(self) -> Text {
    var text = ""
    if @input is some(input) { text.add("input {input}: ") }
    if @pixel is some(x) { text.add("pixel {x}: ") }
    text + match @problem {
      :no_inputs => "there's nothing to merge"
      :wrong_width => "it isn't as wide as the first input"
      :damaged(damage) => damage.text()
      :too_bright => "the merged color adds up to more than a million times white"
      :error_too_large => "the total color error would be more than a million times white"
    }
  }
}

// At the same depth, the row that's listed first is in front.
pub fn merge_rows(packed_rows: [List<u8>], limits: Limits) -> List<u8> fails BadMerge {
  merged(unpack_all(packed_rows), limits).finish()
}

fn unpack_all(packed_rows: [List<u8>]) -> List<Row> fails BadMerge {
  if packed_rows.is_empty() { fail BadMerge { problem: :no_inputs } }

  var inputs = List<Row>()
  for input, bytes in packed_rows {
    row = Row.unpack(bytes) catch damage { fail BadMerge { problem: :damaged(damage), input } }
    if input > 0 and row.width() != inputs[0].width() {
      fail BadMerge { problem: :wrong_width, input }
    }

    inputs.push(row)
  }

  inputs
}

fn merged(inputs: [Row], limits: Limits) -> RowPacker fails BadMerge {
  proved require inputs.size > 0, every row in inputs { row.width() == inputs[0].width() }

  total_error = total_errors.after_merging(inputs.map(input_of), limits)
    else fail BadMerge { problem: :error_too_large }
  var packer = RowPacker.with_accuracy(Accuracy { limits, total_error }), curve = List<Step>()
  for x in 0..inputs[0].width() {
    merging.merge(inputs.map(row => row.curve(x)), edit curve) catch _ {
      fail BadMerge { problem: :too_bright, pixel: x }
    }

    packer.add_curve(curve)
  }

  packer
}

fn input_of(row: Row) -> Input {
  var brightness: Brightness = 0
  for x in 0..row.width() {
    brightness = max(brightness, total_errors.brightness_of(row.curve(x)))
  }

  Input { total_error: row.total_error, brightness }
}
