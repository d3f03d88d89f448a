// Why a row is within its total errors of the samples that were rendered.
//
// The proof goes from whole rows down to arithmetic:
// - This file leaves out a merge's empty rows, which hold only clear samples. That those change
//   nothing is in ../clear_samples.stet.
// - one_pixel.stet adds the errors of rounding and thinning to those that the rows bring.
// - groups.stet says what it is for a group of rows to be within its errors, and shows it of one.
// - joining.stet shows how the errors of two groups add up.

part of proved

import ../clear_samples { without_clear }
import ../../curves { Step, color_up_to }
import ../../depths { max_key }
import ../../merged_colors { Channel }
import ../../renders { emitted_up_to }

proof fn packed_pixel_is_near_render(
  steps: [Step],
  samples: [Sample],
  render: [ExactSample],
  limits: Limits,
) {
  require stand_for(steps, samples, limits)

  claim if floats_are_precise(samples, render) {
    is_near(steps, render, limits.color + 1, limits.opacity + 1)
  }

  prove every depth: Key {
    if floats_are_precise(samples, render) {
      is_near_at(color_up_to(steps, depth), render, depth, limits.color + 1, limits.opacity + 1)
    }
  } by {
    spec truth = true_color(samples, depth_of(depth)) else Color {}
    thinning_adds_limits(color_up_to(steps, depth), truth, render, depth, limits, 1, 1)
  }
}

proof fn merged_row_is_near_renders(
  merged: Row,
  rows: [Row],
  limits: Limits,
  x: Int,
  renders: [[ExactSample]],
  allowance: Int,
) {
  require is_merge_of(merged, rows, limits),
    0 <= x < merged.width(),
    allowance == 0 or allowance == 1

  spec left = allowance_after(rows, allowance)
  claim if keep_total_errors(rows, x, renders, allowance) {
    keeps_total_error(merged, x, together(renders), left)
  }

  if keep_total_errors(rows, x, renders, allowance) {
    spec steps = merged.steps_of(x)
    spec counted = renders_without_empty(rows, renders)
    spec color_error = merged.total_error.color + left
    spec opacity_error = merged.total_error.opacity + left
    empty_rows_have_only_clear_samples(rows, x, renders, allowance)
    if merged.header.is_empty {
      no_steps_are_exact(steps, together(counted), color_error, opacity_error)
    } else {
      total_errors_add_up(merged, without_empty(rows), x, counted, allowance)
    }

    clear_samples.change_no_error(
      steps,
      together(counted),
      together(renders),
      color_error,
      opacity_error,
    )
  }
}

// `rows` are just the rows that count.
proof fn total_errors_add_up(
  merged: Row,
  rows: [Row],
  x: Int,
  renders: [[ExactSample]],
  allowance: Int,
) {
  spec limits = merged.limits
  spec elements = elements_at(rows, x)
  spec steps = merged.steps_of(x)

  require allowance == 0 or allowance == 1
  require rows.size > 0, every row in rows { 0 <= x < row.width() }
  require keep_total_errors(rows, x, renders, allowance), not merged.header.is_empty
  require is_total_error(merged.total_error, rows.map(summary_of), limits)
  require stand_for_merge(steps, elements, limits)

  claim keeps_total_error(merged, x, together(renders), if rows.size > 1 { 0 } else { allowance })

  if rows.size == 1 {
    prove elements == [rows[0].steps_of(x)] and together(renders) == renders[0]
    thinning_again_adds_limits(
      steps,
      elements[0],
      renders[0],
      limits,
      rows[0].total_error.color + allowance,
      rows[0].total_error.opacity + allowance,
    )
    larger_errors_hold(
      steps,
      renders[0],
      rows[0].total_error.color + allowance + limits.color,
      min(rows[0].total_error.opacity + allowance + limits.opacity, full),
      merged.total_error.color + allowance,
      merged.total_error.opacity + allowance,
    )
  } else {
    prove every i, row in rows { is_described_by(elements[i], renders[i], summary_of(row)) } by {
      larger_errors_hold(
        elements[i],
        renders[i],
        row.total_error.color + allowance,
        row.total_error.opacity + allowance,
        row.total_error.color + 1,
        row.total_error.opacity + 1,
      )
    }

    merge_is_near_renders(
      steps,
      elements,
      renders,
      rows.map(summary_of),
      limits,
      merged.total_error,
    )
  }
}

// The renders of the rows that aren't empty.
spec fn renders_without_empty(rows: [Row], renders: [[ExactSample]]) -> [[ExactSample]] {
  require renders.size == rows.size

  last = rows.last() else return []
  front = renders_without_empty(rows[..rows.size - 1], renders[..rows.size - 1])
  if last.header.is_empty { front } else { front + [renders[rows.size - 1]] }
}

// Leaving out the empty rows loses no other sample.
proof fn empty_rows_have_only_clear_samples(
  rows: [Row],
  x: Int,
  renders: [[ExactSample]],
  allowance: Int,
) {
  require keep_total_errors(rows, x, renders, allowance)

  spec rest = renders_without_empty(rows, renders)
  claim without_clear(together(rest)) == without_clear(together(renders))
  claim keep_total_errors(without_empty(rows), x, rest, allowance)

  if rows.last() is some(last) {
    spec front = rows[..rows.size - 1]
    empty_rows_have_only_clear_samples(front, x, renders[..front.size], allowance)
  }
}

proof fn no_steps_are_exact(steps: [Step], samples: [ExactSample], color: Int, opacity: Int) {
  require steps.size == 0, samples.size == 0, color >= 0, opacity >= 0

  claim is_near(steps, samples, color, opacity)

  prove every depth: Key {
    every channel: Channel { emitted_up_to(samples, channel, depth) == 0 }
  } by {
    no_samples_emit_nothing(samples, channel, depth)
  }
}

proof fn no_samples_emit_nothing(samples: [ExactSample], channel: Channel, depth: Int) {
  require samples.size == 0
  decreases depth + max_key + 1

  claim emitted_up_to(samples, channel, depth) == 0

  if depth >= -max_key { no_samples_emit_nothing(samples, channel, depth - 1) }
}
