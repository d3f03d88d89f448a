// Compares `flatten_with` with the plain model.

import deepthin { Color, Limits, Row, full }
import random
import ../core/fixtures { any_limits, any_pixel, gray }
import ./helpers { packed, zero_limits }
import ./model { depths_to_try, true_color_with }

pub fn any_object(edit rng: random.Rng) -> Color {
  brightest = [0, 100, full, 1000 * full][rng.below(4)]
  Color {
    red: rng.between(-brightest, brightest),
    green: rng.between(-brightest, brightest),
    blue: rng.between(-brightest, brightest),
    opacity: if rng.chance(0.25) { [0, 1, full - 1, full][rng.below(4)] } else { rng.below(full) },
  }
}

// The limits count as the README says. Besides them, the package's curve has rounded the opacity
// by up to 1, and there are three roundings of the color: the curve's and the two answers'.
pub fn is_near_with(error: Int, level: Int, opacity: Int, limits: Limits) -> Bool {
  full * error.abs() <= opacity * limits.color + level.abs() * (limits.opacity + 1) + 3 * full / 2
}

test "an object of any color and opacity looks as it would among the original samples" (seed: u64) {
  var rng = random.new(seed)
  limits = if rng.chance(0.5) { zero_limits } else { any_limits(edit rng) }
  pixels = List.filled_by(2, _ => any_pixel(edit rng, max_samples: 24))
  row = Row.unpack(packed(pixels, limits))
  for x, samples in pixels {
    for depth in depths_to_try(samples) {
      // Generated objects are seldom solid, or only a glow.
      plain = Color { red: 2 * full, green: full, blue: 0, opacity: rng.below(2) * full }
      for object in [plain, any_object(edit rng)] {
        truth = true_color_with(samples, object, depth)
        found = row.flatten_with(x, object, depth)
        expect is_near_with(found.red - truth.red, object.red, object.opacity, limits)
        expect is_near_with(found.green - truth.green, object.green, object.opacity, limits)
        expect is_near_with(found.blue - truth.blue, object.blue, object.opacity, limits)
        expect (found.opacity == full) == (truth.opacity == full)

        // Only a translucent object has the opacity rounded a second time.
        rounding = if 0 < object.opacity < full { 1 } else { 0 }
        expect (found.opacity - truth.opacity).abs() <= rounding
      }
    }
  }
}

test "a soft edge doesn't turn thick smoke solid" {
  smoke = List.filled_by(40, i => gray(F32(i), 0.1, 0.5))
  row = Row.unpack(packed([smoke], zero_limits))
  expect row.flatten_with(0, Color { opacity: each(40_000, full - 1) }, 5.0).opacity == full - 1
  expect row.flatten_with(0, Color { opacity: full }, 5.0).opacity == full
}
