// Why leaving out the empty rows doesn't change a pixel's merged color.
//
// An element with no steps multiplies each of the merged amounts by 65535, and their scale too.

part of merges

// Steps that stand for a merge of the rows that aren't empty stand for a merge of them all.
internal proof fn empty_rows_change_nothing(steps: [Step], inputs: [Row], x: Int, limits: Limits) {
  spec rest = without_empty(inputs)

  require inputs.size > 0
  require if rest.size == 0 {
    steps.size == 0
  } else {
    stand_for_merge(steps, elements_at(rest, x), limits)
  }

  claim stand_for_merge(steps, elements_at(inputs, x), limits)

  spec all = elements_at(inputs, x)
  spec others = elements_at(rest, x)
  prove every depth: Int {
    has_surface(all, depth) == has_surface(others, depth)
      and merged_color(all, depth)
        == if rest.size == 0 { Color {} } else { merged_color(others, depth) }
  } by {
    merged_color_is_kept(inputs, x, depth)
  }

  if rest.size > 0 {
    prove every other: List<Step> {
      follow_merge(other, all, limits) == follow_merge(other, others, limits)
    }

    prove merging.has_depths_of(steps, all)
  }
}

// `all` is `inputs` with an empty row inserted.
internal proof fn empty_row_is_left_out(all: [Row], inputs: [Row], at: Int) {
  require 0 <= at <= inputs.size, all.size == inputs.size + 1, all[at].is_empty
  require every i, row in inputs {
    row == all[if i < at { i } else { i + 1 }]
  }

  claim identical(without_empty(all), without_empty(inputs))
}

proof fn merged_color_is_kept(inputs: [Row], x: Int, depth: Int) {
  require inputs.size > 0

  spec all = elements_at(inputs, x)
  spec others = elements_at(without_empty(inputs), x)
  claim has_surface(all, depth) == has_surface(others, depth)
  claim merged_color(all, depth)
    == if others.size == 0 { Color {} } else { merged_color(others, depth) }

  spec factor = factor_of(inputs)
  amounts_are_scaled(inputs, x, :red, depth)
  sums_are_scaled(inputs, x, :red, depth)
  sums_are_scaled(inputs, x, :green, depth)
  sums_are_scaled(inputs, x, :blue, depth)
  if others.size > 0 {
    spec scale = full.power(others.size - 1)
    prove full.power(all.size - 1) == scale * factor
    factor_cancels(let_through(others, depth), scale, factor)
    factor_cancels(added_up_to(others, :red, depth), scale, factor)
    factor_cancels(added_up_to(others, :green, depth), scale, factor)
    factor_cancels(added_up_to(others, :blue, depth), scale, factor)
  } else {
    no_elements_add_nothing(others, :red, depth)
    no_elements_add_nothing(others, :green, depth)
    no_elements_add_nothing(others, :blue, depth)
    spec scale = full.power(all.size - 1)
    factor_cancels(full, 1, scale)
  }
}

proof fn no_elements_add_nothing(elements: [[Step]], channel: Channel, depth: Int) {
  require elements.size == 0
  decreases depth + max_key + 1

  claim added_up_to(elements, channel, depth) == 0

  if depth >= -max_key { no_elements_add_nothing(elements, channel, depth - 1) }
}

// 65535 for each empty row, multiplied together.
spec fn factor_of(inputs: [Row]) -> Int {
  claim result > 0

  last = inputs.last() else return 1
  factor_of(inputs[..inputs.size - 1]) * (if last.is_empty { full } else { 1 })
}

proof fn amounts_are_scaled(inputs: [Row], x: Int, channel: Channel, depth: Int) {
  spec all = elements_at(inputs, x)
  spec others = elements_at(without_empty(inputs), x)
  claim full.power(all.size) == full.power(others.size) * factor_of(inputs)
  claim has_surface(all, depth) == has_surface(others, depth)
  claim let_through(all, depth) == let_through(others, depth) * factor_of(inputs)
  claim added_at(all, channel, depth) == added_at(others, channel, depth) * factor_of(inputs)

  if inputs.last() is some(last) {
    spec front = inputs[..inputs.size - 1]
    amounts_are_scaled(front, x, channel, depth)
    prove all == elements_at(front, x) + [last.steps_of(x)]
    if last.is_empty {
      prove without_empty(inputs) == without_empty(front)
      prove last.steps_of(x).size == 0
    } else {
      prove without_empty(inputs) == without_empty(front) + [last]
      prove others == elements_at(without_empty(front), x) + [last.steps_of(x)]
    }
  }
}

proof fn sums_are_scaled(inputs: [Row], x: Int, channel: Channel, depth: Int) {
  decreases depth + max_key + 1

  claim added_up_to(elements_at(inputs, x), channel, depth)
    == added_up_to(elements_at(without_empty(inputs), x), channel, depth) * factor_of(inputs)

  if depth >= -max_key {
    sums_are_scaled(inputs, x, channel, depth - 1)
    amounts_are_scaled(inputs, x, channel, depth)
  }
}

proof fn factor_cancels(amount: Int, scale: Int, factor: Int) {
  require scale > 0, factor > 0

  claim nearest(amount * factor, scale * factor) == nearest(amount, scale)
}
