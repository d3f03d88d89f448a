// Puts an object between a pixel's layers.

import ./colors { Color, Level, Opacity, full }
import ./curves { BadPixel }

// Returns a pixel's flattened color with `object` in it. `front` is the pixel's color up to the
// object's depth, and `total` is its whole color without the object.
pub fn insert(front: Color, total: Color, object: Color) -> Color fails BadPixel {
  red = channel(front.red, total.red, object.red, front.opacity, object.opacity)
  green = channel(front.green, total.green, object.green, front.opacity, object.opacity)
  blue = channel(front.blue, total.blue, object.blue, front.opacity, object.opacity)
  Color {
    red: Level.of(red) else fail :too_bright,
    green: Level.of(green) else fail :too_bright,
    blue: Level.of(blue) else fail :too_bright,
    opacity: total.opacity + divide_by_full((full - total.opacity) * object.opacity),
  }
}

// The layers in front dim the object, and the object dims the layers behind.
fn channel(
  front: Level,
  total: Level,
  object: Level,
  front_opacity: Opacity,
  object_opacity: Opacity,
) -> Int {
  front
    + divide_by_full((full - front_opacity) * object + (full - object_opacity) * (total - front))
}

// Rounds to the nearest integer.
fn divide_by_full(product: Int) -> Int { (product + full / 2).floor_div(full) }
