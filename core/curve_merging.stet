// Merges the curves that several rows have for one pixel. Each of those is called an *element*.
//
// Each step adds its light, dimmed by what the other curves block in front of it. The sums are
// exact, and each depth's color is rounded from them, so no error builds up.

part proofs/curve_merging, proofs/stepless

import ./colors { Color, Level, full }
import ./curves { Step, color_up_to, is_curve, total }
import ./depths { Key, max_key }
import ./exact { Exact, Share }
import ./merged_colors {
  Channel, added_at, added_up_to, has_surface, let_through, merged_color, nearest, passed, rise,
}
import ./samples { BadPixel }

// Each step is at a depth where one of the elements has a step.
pub spec fn is_at_depths_of_elements(steps: [Step], elements: [[Step]]) -> Bool {
  every step in steps { has_step_at(elements, step.depth) }
}

pub spec fn has_step_at(elements: [[Step]], depth: Int) -> Bool {
  any curve in elements {
    any step in curve { step.depth == depth }
  }
}

// Replaces `merged` with a curve that has a step at each depth where one of `elements` does, up to
// the first solid one. At the same depth, the element that's listed first is in front.
pub fn merge_curves(take elements: List<[Step]>, edit merged: List<Step>) fails BadPixel {
  proved require elements.size > 0, every curve in elements { is_curve(curve) }

  claim if succeeds {
    is_curve(merged) and is_at_depths_of_elements(merged, old elements)
  }

  claim if succeeds {
    every depth: Int {
      merged_color(old elements, depth) == color_up_to(merged, depth)
    }
  }

  claim succeeds or any depth: Key { merged_color(old elements, depth) is none }
  claim terminates

  // Empty rows were left out before this, but a row that counts may still have nothing at this
  // pixel. That changes no color, but would make each of the others' steps slower.
  present = elements.into_filtered(curve => not curve.is_empty())
  prove every depth: Int {
    merged_color(old elements, depth)
      == if present.is_empty() { Color {} } else { merged_color(present, depth) }
  } by {
    only_steps_count(old elements, depth)
  }

  if present.is_empty() { merged.clear() } else { interleave_steps(present, edit merged) }
}

// Adds all the elements' steps in depth order. Each takes time in proportion to the number of
// elements.
fn interleave_steps(elements: [[Step]], edit merged: List<Step>) fails BadPixel {
  proved require elements.size > 0, every curve in elements { is_curve(curve) }

  claim if succeeds {
    is_curve(merged) and is_at_depths_of_elements(merged, elements)
  }

  claim if succeeds {
    every depth: Int { merged_color(elements, depth) == color_up_to(merged, depth) }
  }

  claim succeeds or any depth: Key { merged_color(elements, depth) is none }
  claim terminates

  merged.clear()
  var light = ExactLight.new(elements.size)

  // How many of each element's steps have been added.
  var counts = List<Size>.filled(elements.size, 0)
  spec var reached = -max_key - 1
  proof starts_clear(elements, counts)
  while next_depth(elements, counts) is some(depth) {
    decreases max_key - reached
    invariant -max_key - 1 <= reached <= max_key and are_cut_at(elements, counts, reached)
    invariant light.is_at(elements, reached) and light.is_sized(elements.size, 0)
    invariant not has_surface(elements, reached)

    // The steps so far give the merged color at every depth that has been reached.
    invariant follows_up_to(merged, elements, reached)

    proof gap_is_followed(merged, elements, counts, reached, depth - 1)
    is_solid = light.add_steps_at(depth, elements, edit counts)
    proof light_has_merged_color(light, elements, depth)
    step = Step { depth, color: light.rounded(is_solid) }
    proof next_step_follows(merged, step, elements)
    merged.push(step)
    spec reached = depth
    if is_solid {
      proof surface_ends_pixel(merged, elements, depth)
      return
    }
  }

  proof end_is_followed(merged, elements, counts, reached)
}

// The depth of the nearest step that hasn't been added.
fn next_depth(elements: [[Step]], counts: [Size]) -> Key? {
  require counts.size == elements.size

  claim every i, curve in elements {
    counts[i] >= curve.size or result is some(depth) and depth <= curve[counts[i]].depth
  }

  claim if result is some(depth) {
    any i, curve in elements { counts[i] < curve.size and curve[counts[i]].depth == depth }
  }

  var depth = max_key + 1
  for i, curve in elements {
    if curve.get(counts[i]) is some(step) { depth = min(depth, step.depth) }
  }

  Key.of(depth)
}

// What has been merged so far, in a Color's units.
type ExactLight {
  red: Exact,
  green: Exact,
  blue: Exact,
  unblocked: Exact,
  // This is only here so that each step can reuse its memory.
  share: Share = Share.new(),
}

// A step is dimmed once by each of the other elements.
fn ExactLight.new(element_count: Size) -> ExactLight {
  proved require element_count > 0

  claim result.is_sized(element_count, 0) and result.unblocked.value() == full.power(element_count)
  claim result.red.value() == 0 and result.green.value() == 0 and result.blue.value() == 0

  zero = Exact.new(0, element_count - 1)
  ExactLight { red: zero, green: zero, blue: zero, unblocked: Exact.new(full, element_count - 1) }
}

// Adds each element's next step if it's at this depth, and says whether one of those was solid.
fn ExactLight.add_steps_at(edit self, depth: Key, elements: [[Step]], edit counts: [Size]) -> Bool {
  proved require every curve in elements { is_curve(curve) }
  proved require are_cut_at(elements, counts, depth - 1), not has_surface(elements, depth - 1)
  proved require @is_sized(elements.size, 0), @is_at(elements, depth - 1)

  claim are_cut_at(elements, counts, depth) and result == has_surface(elements, depth)
  claim @is_sized(elements.size, elements.size) and @is_at(elements, depth)

  var is_solid = false
  for i, curve in elements {
    invariant is_solid == has_surface(elements[..i], depth)
    invariant @is_sized(elements.size, i) and @is_partway(elements, i, depth)

    count = counts[i]
    proof curves.color_between(curve, count, depth - 1)
    proof one_more_element(elements, i, depth)
    if curve.get(count) is some(step) and step.depth == depth {
      proof curves.color_between(curve, count + 1, depth)
      proof light_is_in_range(@unblocked, elements, i, depth)
      @add_step(total(curve[..count]), step.color)
      prove @share.value() == dimming(elements, i, depth)
      if step.color.is_solid() { is_solid = true }
      counts[i] = count + 1
    } else {
      proof curves.color_between(curve, count, depth)
    }
  }

  is_solid
}

// Adds the step in which one element goes from the color `front` to `back`.
fn ExactLight.add_step(edit self, front: Color, back: Color) {
  spec element_count = (old @unblocked).size() + 1
  proved require @is_sized(@unblocked.size() + 1, 1 << 56), 0 <= @unblocked.nearest <= full
  proved require front.opacity < full

  claim every added in 0..1 << 56 {
    if (old self).is_sized(element_count, added) { @is_sized(element_count, added + 1) }
  }

  claim 0
    <= (old @unblocked).value() - @share.value() * (full - front.opacity)
    < full - front.opacity
  claim @red.value() == (old @red).value() + (back.red - front.red) * @share.value()
  claim @green.value() == (old @green).value() + (back.green - front.green) * @share.value()
  claim @blue.value() == (old @blue).value() + (back.blue - front.blue) * @share.value()
  claim @unblocked.value()
    == (old @unblocked).value() + (front.opacity - back.opacity) * @share.value()

  // The unblocked light is a product with a factor for each element, so this leaves the others'.
  @share.set_quotient(@unblocked, full - front.opacity)
  @red.add(back.red - front.red, @share)
  @green.add(back.green - front.green, @share)
  @blue.add(back.blue - front.blue, @share)
  @unblocked.add(front.opacity - back.opacity, @share)
}

fn ExactLight.rounded(self, is_solid: Bool) -> Color fails BadPixel {
  proved require 0 <= @unblocked.nearest <= full

  Color {
    red: Level.of(@red.nearest) else fail :too_bright,
    green: Level.of(@green.nearest) else fail :too_bright,
    blue: Level.of(@blue.nearest) else fail :too_bright,
    opacity: if is_solid { full } else { full - max(Int(@unblocked.nearest), 1) },
  }
}
