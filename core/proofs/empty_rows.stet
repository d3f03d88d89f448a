// Why leaving out the empty rows doesn't change a pixel's merged color.
//
// They have no steps there, so the elements that do have steps are the same either way.

part of row_merging

// Steps that stand for a merge of the rows that aren't empty stand for a merge of them all.
internal proof fn empty_rows_change_nothing(steps: [Step], rows: [Row], x: Int, limits: Limits) {
  spec rest = without_empty(rows)

  require rows.size > 0
  require if rest.size == 0 {
    steps.size == 0
  } else {
    stand_for_merge(steps, elements_at(rest, x), limits)
  }

  claim stand_for_merge(steps, elements_at(rows, x), limits)

  spec all = elements_at(rows, x)
  spec others = elements_at(rest, x)
  prove every depth: Int {
    has_surface(all, depth) == has_surface(others, depth)
      and merged_color(all, depth)
        == if rest.size == 0 { Color {} } else { merged_color(others, depth) }
  } by {
    merged_color_is_kept(rows, x, depth)
  }

  if rest.size > 0 {
    prove every other: List<Step> {
      follow_merge(other, all, limits) == follow_merge(other, others, limits)
    }

    prove curve_merging.is_at_depths_of_elements(steps, all)
  }
}

// `all` is `rows` with an empty row inserted.
internal proof fn empty_row_is_left_out(all: [Row], rows: [Row], at: Int) {
  require 0 <= at <= rows.size, all.size == rows.size + 1, all[at].header.is_empty
  require every i, row in rows {
    row == all[if i < at { i } else { i + 1 }]
  }

  claim identical(without_empty(all), without_empty(rows))
}

proof fn merged_color_is_kept(rows: [Row], x: Int, depth: Int) {
  require rows.size > 0

  spec all = elements_at(rows, x)
  spec others = elements_at(without_empty(rows), x)
  claim has_surface(all, depth) == has_surface(others, depth)
  claim merged_color(all, depth)
    == if others.size == 0 { Color {} } else { merged_color(others, depth) }

  same_elements_have_steps(rows, x)
  curve_merging.only_steps_count(all, depth)
  if others.size > 0 { curve_merging.only_steps_count(others, depth) }
}

proof fn same_elements_have_steps(rows: [Row], x: Int) {
  spec all = elements_at(rows, x)
  spec others = elements_at(without_empty(rows), x)
  claim curve_merging.with_steps(all) == curve_merging.with_steps(others)

  if rows.last() is some(last) {
    spec front = rows[..rows.size - 1]
    same_elements_have_steps(front, x)
    prove all == elements_at(front, x) + [last.steps_of(x)]
  }
}
