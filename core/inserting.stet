// Puts an object between a pixel's layers.

import ./colors { Color, Level, Limits, Opacity, full }
import ./samples { BadPixel }
import ./thinning { is_close }

// Whether `found` is the front, then the object, and then the rest, rounded to the nearest unit.
// Its opacity may be a whole unit short, so as not to turn solid.
pub spec fn is_composite(found: Color, front: Color, total: Color, object: Color) -> Bool {
  to_object = full - front.opacity
  past_object = full - object.opacity
  light_error = full * (full - found.opacity) - (full - total.opacity) * past_object
  is_nearest(found.red - front.red, to_object * object.red + past_object * (total.red - front.red))
    and is_nearest(
      found.green - front.green,
      to_object * object.green + past_object * (total.green - front.green),
    )
    and is_nearest(
      found.blue - front.blue,
      to_object * object.blue + past_object * (total.blue - front.blue),
    )
    and (2 * light_error.abs() < full or found.opacity == full - 1 and 0 < light_error < full)
}

spec fn is_nearest(units: Int, product: Int) -> Bool { 2 * (full * units - product).abs() < full }

// Returns a pixel's flattened color with `object` in it. `front` is the pixel's color up to the
// object's depth, and `total` is its whole color without the object.
pub fn insert(front: Color, total: Color, object: Color) -> Color fails BadPixel {
  claim if succeeds {
    (result.opacity == full) == (total.opacity == full or object.opacity == full)
  }

  claim if succeeds { result.opacity >= max(total.opacity, object.opacity) }
  claim if succeeds { is_composite(result, front, total, object) }
  claim if object == Color {} { succeeds and result == total }
  claim never panics

  red = channel(front.red, total.red, object.red, front.opacity, object.opacity)
  green = channel(front.green, total.green, object.green, front.opacity, object.opacity)
  blue = channel(front.blue, total.blue, object.blue, front.opacity, object.opacity)
  Color {
    red: Level.of(red) else fail :too_bright,
    green: Level.of(green) else fail :too_bright,
    blue: Level.of(blue) else fail :too_bright,
    opacity: combined_opacity(total, object),
  }
}

// As in a curve, layers that aren't solid stop one short of it, however little light they leave.
fn combined_opacity(total: Color, object: Color) -> Opacity {
  if total.is_solid() or object.is_solid() { return full }
  min(total.opacity + divide_by_full((full - total.opacity) * object.opacity), full - 1)
}

// The layers in front dim the object, and the object dims the layers behind.
fn channel(
  front: Level,
  total: Level,
  object: Level,
  front_opacity: Opacity,
  object_opacity: Opacity,
) -> Int {
  front
    + divide_by_full((full - front_opacity) * object + (full - object_opacity) * (total - front))
}

// Rounds to the nearest integer.
fn divide_by_full(product: Int) -> Int { (product + full / 2).floor_div(full) }

// The harm that thinning can do. An error in the color in front counts as far as the object is
// opaque, and an error in the opacity in front counts as far as the object is bright. Rounding adds
// less than 1.
pub proof fn error_is_bounded(
  front: Color,
  thinned: Color,
  total: Color,
  object: Color,
  limits: Limits,
) {
  require is_close(thinned, front, limits)

  claim if insert(front, total, object) returns truth
      and insert(thinned, total, object) returns found {
    looks_like(found, truth, object, limits)
  }

  spec opacities = (front.opacity, thinned.opacity, object.opacity)
  channel_is_bounded(front.red, thinned.red, total.red, object.red, opacities, limits)
  channel_is_bounded(front.green, thinned.green, total.green, object.green, opacities, limits)
  channel_is_bounded(front.blue, thinned.blue, total.blue, object.blue, opacities, limits)
}

pub spec fn looks_like(found: Color, truth: Color, object: Color, limits: Limits) -> Bool {
  is_bounded(found.red - truth.red, object.red, object.opacity, limits)
    and is_bounded(found.green - truth.green, object.green, object.opacity, limits)
    and is_bounded(found.blue - truth.blue, object.blue, object.opacity, limits)
    and found.opacity == truth.opacity
}

pub spec fn is_bounded(error: Int, level: Int, opacity: Int, limits: Limits) -> Bool {
  full * error.abs() < opacity * limits.color + level.abs() * limits.opacity + full
}

// The opacities are those of the true front, the thinned front and the object.
proof fn channel_is_bounded(
  front: Level,
  thinned: Level,
  total: Level,
  object: Level,
  opacities: (Opacity, Opacity, Opacity),
  limits: Limits,
) {
  require (thinned - front).abs() <= limits.color,
    (opacities.1 - opacities.0).abs() <= limits.opacity

  spec error = channel(thinned, total, object, opacities.1, opacities.2)
    - channel(front, total, object, opacities.0, opacities.2)
  claim is_bounded(error, object, opacities.2, limits)
}
