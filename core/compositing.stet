// What a pixel's color really is, for claims to compare the code with. It's written to be plainly
// right, so it mustn't call the code in samples.stet or samples_to_curve.stet.

import ./colors { Color, Level }
import ./samples { Sample }

// The color of the samples up to a depth and at it, or none if that's too bright for a Color.
pub spec fn true_color(samples: [Sample], up_to: F32) -> Color? {
  composite(in_depth_order(samples), up_to).color()
}

// Samples at the same depth stay in the order given.
pub spec fn in_depth_order(samples: [Sample]) -> [Sample] {
  var sorted: List<Sample> = samples
  sorted.sort_with((a, b) => a.depth < b.depth)
  sorted
}

// `light` is how much of what's behind the layers gets through them.
pub spec data Layers {
  red: F64 = 0.0,
  green: F64 = 0.0,
  blue: F64 = 0.0,
  light: F64 = 65_535.0,
  is_solid: Bool = false,
}

pub spec fn composite(sorted: [Sample], up_to: F32) -> Layers {
  back = sorted.last() else return Layers {}
  front = composite(sorted[..sorted.size - 1], up_to)
  if front.is_solid or back.depth > up_to { return front }

  Layers {
    red: front.red + front.light * F64(back.red),
    green: front.green + front.light * F64(back.green),
    blue: front.blue + front.light * F64(back.blue),
    light: front.light * (1.0 - F64(back.alpha)),
    is_solid: back.alpha == 1.0,
  }
}

pub spec fn Layers.color(self) -> Color? {
  light = if @is_solid { 0 } else { max(try level(@light), 1) }
  if light > 65_535 { return none }
  Color {
    red: try level(@red),
    green: try level(@green),
    blue: try level(@blue),
    opacity: 65_535 - light,
  }
}

spec fn level(amount: F64) -> Level? { Level.of(try amount.round_half_even().to_int()) }
