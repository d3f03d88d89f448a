// Merges the curves that several rows have for one pixel.
//
// Each step adds its light, dimmed by what the other curves block in front of it. The sums are
// exact, and each depth's color is rounded from them, so no error builds up.

import ./colors { Color, Level, full }
import ./curves { BadPixel, Step, is_curve, total }
import ./depths { Key }
import ./exact { Exact, Share }

// Replaces `merged` with a curve that has a step at each depth where one of `elements` does, up to
// the first solid one. At the same depth, the element that's listed first is in front.
pub fn merge(elements: [[Step]], edit merged: List<Step>) fails BadPixel {
  proved require elements.size > 0, every curve in elements { is_curve(curve) }

  merged.clear()
  var light = Light.new(elements.size), is_solid = false

  // How many of each element's steps have been added.
  var counts = List<Size>.filled(elements.size, 0)
  while next_depth(elements, counts) is some(depth) {
    for i, curve in elements {
      count = counts[i]
      if curve.get(count) is some(step) and step.depth == depth {
        light.add_step(total(curve[..count]), step.color)
        if step.color.is_solid() { is_solid = true }
        counts[i] = count + 1
      }
    }

    merged.push(Step { depth, color: light.rounded(is_solid) })
    if is_solid { return }
  }
}

// The depth of the nearest step that hasn't been added.
fn next_depth(elements: [[Step]], counts: [Size]) -> Key? {
  require counts.size == elements.size

  var nearest = depths.max_key + 1
  for i, curve in elements {
    if curve.get(counts[i]) is some(step) { nearest = min(nearest, step.depth) }
  }

  Key.of(nearest)
}

// What has been merged so far, in a Color's units.
type Light {
  red: Exact,
  green: Exact,
  blue: Exact,
  unblocked: Exact,
  // This is only here so that each step can reuse its memory.
  share: Share = Share.new(),
}

// A step is dimmed once by each of the other elements.
fn Light.new(element_count: Int) -> Light {
  require element_count > 0

  zero = Exact.new(0, element_count - 1)
  Light { red: zero, green: zero, blue: zero, unblocked: Exact.new(full, element_count - 1) }
}

// Adds the step in which one element goes from the color `front` to `back`.
fn Light.add_step(edit self, front: Color, back: Color) {
  // The unblocked light is a product with a factor for each element, so this leaves the others'.
  @share.set_quotient(@unblocked, full - front.opacity)
  @red.add(back.red - front.red, @share)
  @green.add(back.green - front.green, @share)
  @blue.add(back.blue - front.blue, @share)
  @unblocked.add(front.opacity - back.opacity, @share)
}

fn Light.rounded(self, is_solid: Bool) -> Color fails BadPixel {
  Color {
    red: Level.of(@red.nearest) else fail :too_bright,
    green: Level.of(@green.nearest) else fail :too_bright,
    blue: Level.of(@blue.nearest) else fail :too_bright,
    opacity: if is_solid { full } else { full - max(Int(@unblocked.nearest), 1) },
  }
}
