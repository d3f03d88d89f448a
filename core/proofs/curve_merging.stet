// Why `merge_curves` gives the merged color at every depth.

part of curve_merging

// The first `count` steps are those up to the depth.
spec fn is_cut_at(curve: [Step], count: Int, depth: Int) -> Bool {
  0 <= count <= curve.size
    and (count == 0 or curve[count - 1].depth <= depth)
    and (count == curve.size or depth < curve[count].depth)
}

spec fn are_cut_at(elements: [[Step]], counts: [Size], depth: Int) -> Bool {
  counts.size == elements.size and every i, curve in elements { is_cut_at(curve, counts[i], depth) }
}

// Each number has a digit for every element but one, and was in range `added` steps ago.
spec fn ExactLight.is_sized(self, element_count: Int, added: Int) -> Bool {
  has_size(@red, element_count, added)
    and has_size(@green, element_count, added)
    and has_size(@blue, element_count, added)
    and has_size(@unblocked, element_count, added)
}

spec fn has_size(number: Exact, element_count: Int, added: Int) -> Bool {
  most = colors.max_level + added * (1 << 54)
  number.size() == element_count - 1 and -most <= number.nearest <= most
}

// The steps up to the depth have been added.
spec fn ExactLight.is_at(self, elements: [[Step]], depth: Int) -> Bool {
  @red.value() == added_up_to(elements, :red, depth)
    and @green.value() == added_up_to(elements, :green, depth)
    and @blue.value() == added_up_to(elements, :blue, depth)
    and @unblocked.value() == let_through(elements, depth)
}

// At this depth, only the steps of the first `count` elements have been added.
spec fn ExactLight.is_partway(self, elements: [[Step]], count: Int, depth: Int) -> Bool {
  0 <= count <= elements.size
    and @red.value() == added_partway(elements, :red, count, depth)
    and @green.value() == added_partway(elements, :green, count, depth)
    and @blue.value() == added_partway(elements, :blue, count, depth)
    and @unblocked.value() == let_through_partway(elements, count, depth)
}

spec fn added_partway(elements: [[Step]], channel: Channel, count: Int, depth: Int) -> Int {
  require 0 <= count <= elements.size

  added_up_to(elements, channel, depth - 1)
    + added_at(elements[..count], channel, depth) * let_through(elements[count..], depth - 1)
}

spec fn let_through_partway(elements: [[Step]], count: Int, depth: Int) -> Int {
  require 0 <= count <= elements.size

  let_through(elements[..count], depth) * let_through(elements[count..], depth - 1)
}

// What the others let through to the step of element `i`.
spec fn dimming(elements: [[Step]], i: Int, depth: Int) -> Int {
  require 0 <= i < elements.size

  let_through(elements[..i], depth) * let_through(elements[i + 1..], depth - 1)
}

proof fn first_factor(elements: [[Step]], depth: Int) {
  require elements.size > 0

  claim let_through(elements, depth)
    == passed(elements[0], depth) * let_through(elements[1..], depth)

  if elements.size > 1 { first_factor(elements[..elements.size - 1], depth) }
}

proof fn one_more_element(elements: [[Step]], i: Int, depth: Int) {
  require 0 <= i < elements.size

  spec others = dimming(elements, i, depth)
  claim let_through_partway(elements, i, depth) == others * passed(elements[i], depth - 1)
  claim let_through_partway(elements, i + 1, depth) == others * passed(elements[i], depth)
  claim every channel: Channel {
    added_partway(elements, channel, i + 1, depth)
      == added_partway(elements, channel, i, depth) + rise(elements[i], channel, depth) * others
  }

  first_factor(elements[i..], depth - 1)
}

proof fn light_is_in_range(unblocked: Exact, elements: [[Step]], count: Int, depth: Int) {
  require 0 <= count <= elements.size, unblocked.size() == elements.size - 1
  require unblocked.value() == let_through_partway(elements, count, depth)

  claim 0 <= unblocked.nearest <= full

  power_of_sum(full, count, elements.size - count)
  prove 0 <= unblocked.value() <= full * unblocked.scale()
}

proof fn whole_part_is_nearest(number: Exact) {
  claim nearest(number.value(), number.scale()) == number.nearest
}

proof fn light_has_merged_color(light: ExactLight, elements: [[Step]], depth: Int) {
  require light.is_sized(elements.size, elements.size), light.is_at(elements, depth)

  claim 0 <= light.unblocked.nearest <= full
  claim if light.rounded(has_surface(elements, depth)) returns color {
    merged_color(elements, depth) == color
  } else {
    merged_color(elements, depth) is none
  }

  // Each number is rounded by itself.
  whole_part_is_nearest(light.red)
  whole_part_is_nearest(light.green)
  whole_part_is_nearest(light.blue)
  whole_part_is_nearest(light.unblocked)
}

// `merged` has the merged color up to `reached`, and no step beyond.
spec fn follows_up_to(merged: [Step], elements: [[Step]], reached: Int) -> Bool {
  (merged.size == 0 or merged[merged.size - 1].depth <= reached) and every depth: Int {
    if depth <= reached { merged_color(elements, depth) == color_up_to(merged, depth) }
  }
}

proof fn starts_clear(elements: [[Step]], counts: [Size]) {
  require elements.size > 0, counts.size == elements.size, every count in counts { count == 0 }

  claim are_cut_at(elements, counts, -max_key - 1) and follows_up_to([], elements, -max_key - 1)
  claim let_through(elements, -max_key - 1) == full.power(elements.size)
  claim not has_surface(elements, -max_key - 1)

  clear_in_front(elements, -max_key - 1)
}

// Each element has the same color at both depths.
spec fn are_alike_at(elements: [[Step]], front: Int, back: Int) -> Bool {
  every curve in elements { color_up_to(curve, front) == color_up_to(curve, back) }
}

proof fn nothing_is_added(elements: [[Step]], depth: Int) {
  require are_alike_at(elements, depth - 1, depth)

  claim let_through(elements, depth) == let_through(elements, depth - 1)
  claim every channel: Channel { added_at(elements, channel, depth) == 0 }

  if elements.size > 0 { nothing_is_added(elements[..elements.size - 1], depth) }
}

// Nothing that's merged differs between the two depths.
spec fn is_unchanged(elements: [[Step]], front: Int, back: Int) -> Bool {
  let_through(elements, back) == let_through(elements, front)
    and has_surface(elements, back) == has_surface(elements, front)
    and added_up_to(elements, :red, back) == added_up_to(elements, :red, front)
    and added_up_to(elements, :green, back) == added_up_to(elements, :green, front)
    and added_up_to(elements, :blue, back) == added_up_to(elements, :blue, front)
}

proof fn gap_changes_nothing(elements: [[Step]], counts: [Size], front: Int, back: Int) {
  require every curve in elements { is_curve(curve) }
  require front <= back, are_cut_at(elements, counts, front), are_cut_at(elements, counts, back)
  decreases back - front

  claim is_unchanged(elements, front, back)

  if front < back {
    gap_changes_nothing(elements, counts, front, back - 1)
    prove every i, curve in elements {
      color_up_to(curve, back - 1) == color_up_to(curve, back)
    } by {
      curves.color_between(curve, counts[i], back - 1)
      curves.color_between(curve, counts[i], back)
    }

    nothing_is_added(elements, back)
  }
}

proof fn gap_is_followed(
  merged: [Step],
  elements: [[Step]],
  counts: [Size],
  front: Int,
  back: Int,
) {
  require every curve in elements { is_curve(curve) }
  require front <= back, are_cut_at(elements, counts, front), are_cut_at(elements, counts, back)
  require -max_key - 1 <= front <= max_key, follows_up_to(merged, elements, front)

  claim is_unchanged(elements, front, back) and follows_up_to(merged, elements, back)

  prove every depth: Int {
    if front < depth <= back {
      merged_color(elements, depth) == merged_color(elements, front)
    }
  } by {
    gap_changes_nothing(elements, counts, front, depth)
  }
}

proof fn end_is_followed(merged: [Step], elements: [[Step]], counts: [Size], reached: Int) {
  require every curve in elements { is_curve(curve) }
  require are_cut_at(elements, counts, reached),
    every i, curve in elements { counts[i] == curve.size }
  require -max_key - 1 <= reached <= max_key, follows_up_to(merged, elements, reached)

  claim every depth: Int { merged_color(elements, depth) == color_up_to(merged, depth) }

  gap_is_followed(merged, elements, counts, reached, Int.max_value())
}

proof fn light_only_falls(elements: [[Step]], depth: Int) {
  require every curve in elements { is_curve(curve) }

  claim let_through(elements, depth) <= let_through(elements, depth - 1)

  if elements.last() is some(last) {
    light_only_falls(elements[..elements.size - 1], depth)
    opacity_only_rises(last, depth - 1, depth)
  }
}

proof fn next_step_follows(merged: [Step], step: Step, elements: [[Step]]) {
  require every curve in elements { is_curve(curve) }
  require is_curve(merged), follows_up_to(merged, elements, step.depth - 1)
  require not has_surface(elements, step.depth - 1),
    merged_color(elements, step.depth) == step.color

  claim is_curve(merged + [step]) and follows_up_to(merged + [step], elements, step.depth)

  light_only_falls(elements, step.depth)
  spec scale = full.power(elements.size - 1)
  prove nearest(let_through(elements, step.depth), scale)
    <= nearest(let_through(elements, step.depth - 1), scale)
}

proof fn surface_lets_nothing_through(elements: [[Step]], depth: Int) {
  require every curve in elements { is_curve(curve) }
  require has_surface(elements, depth - 1)

  claim has_surface(elements, depth)
  claim let_through(elements, depth - 1) == 0 and let_through(elements, depth) == 0
  claim every channel: Channel { added_at(elements, channel, depth) == 0 }

  spec others = elements[..elements.size - 1]
  opacity_only_rises(elements[elements.size - 1], depth - 1, depth)
  if has_surface(others, depth - 1) { surface_lets_nothing_through(others, depth) }
}

proof fn surface_hides_the_rest(elements: [[Step]], front: Int, back: Int) {
  require every curve in elements { is_curve(curve) }
  require front <= back, has_surface(elements, front)
  decreases back - front

  claim is_unchanged(elements, front, back)

  if front < back {
    surface_hides_the_rest(elements, front, back - 1)
    surface_lets_nothing_through(elements, back)
  }
}

proof fn surface_ends_pixel(merged: [Step], elements: [[Step]], surface: Key) {
  require every curve in elements { is_curve(curve) }
  require follows_up_to(merged, elements, surface), has_surface(elements, surface)

  claim every depth: Int { merged_color(elements, depth) == color_up_to(merged, depth) }

  prove every depth: Int {
    if surface < depth {
      merged_color(elements, depth) == merged_color(elements, surface)
    }
  } by {
    surface_hides_the_rest(elements, surface, depth)
  }
}

proof fn clear_in_front(elements: [[Step]], depth: Int) {
  require depth < -max_key

  claim let_through(elements, depth) == full.power(elements.size)
    and not has_surface(elements, depth)

  if elements.size > 0 { clear_in_front(elements[..elements.size - 1], depth) }
}

proof fn opacity_only_rises(curve: [Step], front: Int, back: Int) {
  require is_curve(curve), front <= back

  claim color_up_to(curve, front).opacity <= color_up_to(curve, back).opacity
  claim if color_up_to(curve, front).opacity == full {
    color_up_to(curve, back) == color_up_to(curve, front)
  }
}
