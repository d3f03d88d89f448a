// A plain compositor, for tests to compare the package with. It calls none of the package.

import deepthin { Color, Sample }
import ./samples

// A sample or an object, in floats that are precise enough for either.
data Layer { depth: F32, red: F64, green: F64, blue: F64, alpha: F64 }

// A Color whose levels may be out of range.
data Sums { red: Int, green: Int, blue: Int, opacity: Int }

fn Sums.color(self) -> Color {
  Color { red: @red, green: @green, blue: @blue, opacity: @opacity }
}

fn layer_of(sample: Sample) -> Layer {
  Sample { depth, red, green, blue, alpha } = sample
  Layer { depth, red, green, blue, alpha }
}

pub fn true_color(samples: [Sample], up_to: F32) -> Color {
  composited(samples.filter(sample => sample.depth <= up_to).map(layer_of)).color()
}

pub fn true_color_with(samples: [Sample], object: Color, depth: F32) -> Color {
  layer = Layer {
    depth,
    red: F64(object.red) / 65_535.0,
    green: F64(object.green) / 65_535.0,
    blue: F64(object.blue) / 65_535.0,
    alpha: F64(object.opacity) / 65_535.0,
  }

  composited(samples.map(layer_of) + [layer]).color()
}

// Picks the nearest layer that's left each time.
fn composited(take layers: List<Layer>) -> Sums {
  var left = layers
  var red = 0.0, green = 0.0, blue = 0.0, light = 65_535.0, is_solid = false
  while not left.is_empty() {
    var nearest = 0
    for i, layer in left {
      if layer.depth < left[nearest].depth { nearest = i }
    }

    layer = left.remove(nearest)
    red += light * layer.red
    green += light * layer.green
    blue += light * layer.blue
    light *= 1.0 - layer.alpha
    if layer.alpha == 1.0 { is_solid = true }
  }

  opacity = if is_solid { 65_535 } else { 65_535 - max(whole(light), 1) }
  Sums { red: whole(red), green: whole(green), blue: whole(blue), opacity }
}

// The red, green and blue of all the samples, even if those don't fit a Color.
pub fn levels_of(samples: [Sample]) -> [Int; 3] {
  Sums { red, green, blue, .. } = composited(samples.map(layer_of))
  [red, green, blue]
}

fn whole(x: F64) -> Int {
  x.round_half_even().to_int() else panic("test colors are finite")
}

// Each sample's depth, the floats on both sides of it, and the two ends of space.
pub fn depths_to_try(samples: [Sample]) -> List<F32> {
  far = F32.infinity()
  var depths: List<F32> = [-far, far]
  for sample in samples {
    depths.extend([sample.depth.nextafter(-far), sample.depth, sample.depth.nextafter(far)])
  }

  depths
}
