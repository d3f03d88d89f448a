// Says how far a merged row may be from the samples that were rendered.
//
// Each input brings its own error, and 1 more because that's measured from a rounded color. An
// error in one input's opacity also dims the others' light wrongly, as far as they're bright.
// Rounding the merged color adds less than 1, and thinning it adds the new limit.

import ./colors { Color, Limits, full, max_level }
import ./curves { Step }

// How far one channel moves in one pixel, up or down, in a Color's units.
pub type Brightness = i128 where it >= 0

// What counts of a row that's merged. Its brightness is that of its brightest pixel.
pub data Input { total_error: Limits, brightness: Brightness }

// The brightness of a curve's brightest channel.
pub fn brightness_of(curve: [Step]) -> Brightness {
  var red: i128 = 0, green: i128 = 0, blue: i128 = 0, front = Color {}
  for step in curve {
    red += (step.color.red - front.red).abs()
    green += (step.color.green - front.green).abs()
    blue += (step.color.blue - front.blue).abs()
    front = step.color
  }

  max(red, max(green, blue))
}

// Returns the total error of a row that's merged from `inputs` and thinned within `limits`, or none
// if the color's would pass max_level.
pub fn after_merging(inputs: [Input], limits: Limits) -> Limits? {
  // A row alone isn't dimmed or rounded.
  if inputs is [only] {
    return thinned(only.total_error.color, only.total_error.opacity, limits)
  }

  // `dimming` is in 65535ths of a unit. If it overflows, it's far past max_level.
  var color: i128 = 0, opacity: i128 = 0, brightness: i128 = 0, dimming: i128 = 0
  for input in inputs {
    opacity_error = input.total_error.opacity + 1
    dimming = try dimming.checked_add(try brightness.checked_mul(opacity_error))
    dimming = try dimming.checked_add(try input.brightness.checked_mul(opacity))
    brightness = try brightness.checked_add(input.brightness)
    color += input.total_error.color + 1
    opacity += opacity_error
  }

  rounded_up = (dimming - 1).floor_div(full) + 1
  thinned(color + rounded_up + 1, opacity + 1, limits)
}

// No two opacities are further apart than `full`.
fn thinned(color: i128, opacity: i128, limits: Limits) -> Limits? {
  if color > max_level - limits.color { return none }
  Limits { color: Int(color) + limits.color, opacity: Int(min(opacity + limits.opacity, full)) }
}
