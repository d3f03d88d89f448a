// What a pixel's merged color is, for claims to compare the code with. It's written to be plainly
// right, so it mustn't call the code in curve_merging.stet.
//
// An *element* is the curve that one of the rows has for the pixel. Depths are keys, so `depth - 1`
// is just in front of `depth`. Nothing is divided until the end, so an amount is 65535 times too
// large for each element but one.

import ./colors { Color, Level, full }
import ./curves { Step, color_up_to }
import ./depths { max_key }

pub type Channel = red | green | blue

// The merged color up to a depth and at it, or none if that's too bright for a Color.
pub spec fn merged_color(elements: [[Step]], depth: Int) -> Color? {
  opaque

  scale = full.power(elements.size - 1)
  light = if has_surface(elements, depth) {
    0
  } else {
    max(nearest(let_through(elements, depth), scale), 1)
  }

  if light > full { return none }
  Color {
    red: try Level.of(nearest(added_up_to(elements, :red, depth), scale)),
    green: try Level.of(nearest(added_up_to(elements, :green, depth), scale)),
    blue: try Level.of(nearest(added_up_to(elements, :blue, depth), scale)),
    opacity: full - light,
  }
}

pub spec fn has_surface(elements: [[Step]], depth: Int) -> Bool {
  any curve in elements { color_up_to(curve, depth).opacity == full }
}

// A scale is odd, so there are no ties.
pub spec fn nearest(amount: Int, scale: Int) -> Int {
  require scale > 0

  (2 * amount + scale).floor_div(2 * scale)
}

// The product of what each element lets through.
pub spec fn let_through(elements: [[Step]], depth: Int) -> Int {
  claim 0 <= result <= full.power(elements.size)

  last = elements.last() else return 1
  let_through(elements[..elements.size - 1], depth) * passed(last, depth)
}

pub spec fn added_up_to(elements: [[Step]], channel: Channel, depth: Int) -> Int {
  decreases depth + max_key + 1

  if depth < -max_key { return 0 }
  added_up_to(elements, channel, depth - 1) + added_at(elements, channel, depth)
}

// The light of the steps at one depth. The last element's step is behind the others', so it doesn't
// dim them, but they dim it.
pub spec fn added_at(elements: [[Step]], channel: Channel, depth: Int) -> Int {
  last = elements.last() else return 0
  others = elements[..elements.size - 1]
  added_at(others, channel, depth) * passed(last, depth - 1)
    + rise(last, channel, depth) * let_through(others, depth)
}

pub spec fn passed(curve: [Step], depth: Int) -> Int { full - color_up_to(curve, depth).opacity }

// What the step at this depth adds, if there is one.
pub spec fn rise(curve: [Step], channel: Channel, depth: Int) -> Int {
  channel.of(color_up_to(curve, depth)) - channel.of(color_up_to(curve, depth - 1))
}

pub spec fn Channel.of(self, color: Color) -> Int {
  match self {
    :red => color.red
    :green => color.green
    :blue => color.blue
  }
}
