// Why leaving out the elements that have no steps doesn't change a pixel's merged color.
//
// Each of them multiplies the merged amounts by 65535, and their scale too.

part of curve_merging

internal spec fn with_steps(elements: [[Step]]) -> [[Step]] {
  elements.filter(curve => not curve.is_empty())
}

internal proof fn only_steps_count(all: [[Step]], depth: Int) {
  require all.size > 0

  spec others = with_steps(all)
  claim has_surface(all, depth) == has_surface(others, depth)
  claim merged_color(all, depth)
    == if others.size == 0 { Color {} } else { merged_color(others, depth) }

  spec factor = factor_of(all)
  amounts_are_scaled(all, :red, depth)

  // Each channel is added up by itself.
  sums_are_scaled(all, :red, depth)
  sums_are_scaled(all, :green, depth)
  sums_are_scaled(all, :blue, depth)
  if others.size > 0 {
    spec scale = full.power(others.size - 1)
    prove full.power(all.size - 1) == scale * factor
    factor_cancels(let_through(others, depth), scale, factor)
    factor_cancels(added_up_to(others, :red, depth), scale, factor)
    factor_cancels(added_up_to(others, :green, depth), scale, factor)
    factor_cancels(added_up_to(others, :blue, depth), scale, factor)
  } else {
    // With no steps at all, each channel stays at 0.
    no_elements_add_nothing(others, :red, depth)
    no_elements_add_nothing(others, :green, depth)
    no_elements_add_nothing(others, :blue, depth)
    spec scale = full.power(all.size - 1)
    factor_cancels(full, 1, scale)
  }
}

proof fn no_elements_add_nothing(elements: [[Step]], channel: Channel, depth: Int) {
  require elements.size == 0
  decreases depth + max_key + 1

  claim added_up_to(elements, channel, depth) == 0

  if depth >= -max_key { no_elements_add_nothing(elements, channel, depth - 1) }
}

// 65535 for each element with no steps, multiplied together.
spec fn factor_of(elements: [[Step]]) -> Int {
  claim result > 0

  last = elements.last() else return 1
  factor_of(elements[..elements.size - 1]) * (if last.size == 0 { full } else { 1 })
}

proof fn amounts_are_scaled(all: [[Step]], channel: Channel, depth: Int) {
  spec others = with_steps(all)
  claim full.power(all.size) == full.power(others.size) * factor_of(all)
  claim has_surface(all, depth) == has_surface(others, depth)
  claim let_through(all, depth) == let_through(others, depth) * factor_of(all)
  claim added_at(all, channel, depth) == added_at(others, channel, depth) * factor_of(all)

  if all.last() is some(last) {
    spec front = all[..all.size - 1]
    amounts_are_scaled(front, channel, depth)
    prove others == if last.size == 0 { with_steps(front) } else { with_steps(front) + [last] }
  }
}

proof fn sums_are_scaled(all: [[Step]], channel: Channel, depth: Int) {
  decreases depth + max_key + 1

  claim added_up_to(all, channel, depth)
    == added_up_to(with_steps(all), channel, depth) * factor_of(all)

  if depth >= -max_key {
    sums_are_scaled(all, channel, depth - 1)
    amounts_are_scaled(all, channel, depth)
  }
}

proof fn factor_cancels(amount: Int, scale: Int, factor: Int) {
  require scale > 0, factor > 0

  claim nearest(amount * factor, scale * factor) == nearest(amount, scale)
}
