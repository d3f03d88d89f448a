// Says how far a merged row may be from the samples that were rendered.
//
// Each row brings its own error, and 1 more because that's measured from a rounded color. An
// error in one row's opacity also dims the others' light wrongly, as far as they're bright.
// Rounding the merged color adds less than 1, and thinning it adds the new limit.

import ./colors { Color, Limits, full, max_level }
import ./curves { Step }
import ./merged_colors { Channel }

// How far one channel moves in one pixel, up or down, in a Color's units.
pub type Brightness = i128 where it >= 0

// All that the formula needs to know of a row. Its brightness is that of its brightest pixel.
pub data RowSummary { total_error: Limits, brightness: Brightness }

// The sizes of one channel's steps, added up.
pub spec fn swing(curve: [Step], channel: Channel) -> Int {
  claim 0 <= result <= 2 * max_level * curve.size

  last = curve.last() else return 0
  front = curve[..curve.size - 1]
  swing(front, channel)
    + (channel.of(last.color) - channel.of(front.last()?.color else Color {})).abs()
}

// The brightness of a curve's brightest channel.
pub fn brightness_of(curve: [Step]) -> Brightness {
  claim result == max(swing(curve, :red), max(swing(curve, :green), swing(curve, :blue)))

  var red: i128 = 0, green: i128 = 0, blue: i128 = 0, front = Color {}
  for at, step in curve {
    invariant front == (curve[..at].last()?.color else Color {})
    invariant red == swing(curve[..at], :red)
      and green == swing(curve[..at], :green)
      and blue == swing(curve[..at], :blue)

    red += (step.color.red - front.red).abs()
    green += (step.color.green - front.green).abs()
    blue += (step.color.blue - front.blue).abs()
    front = step.color
  }

  max(red, max(green, blue))
}

pub spec fn color_errors(summaries: [RowSummary]) -> Int {
  summaries.sum(summary => summary.total_error.color)
}

pub spec fn opacity_errors(summaries: [RowSummary]) -> Int {
  summaries.sum(summary => summary.total_error.opacity)
}

pub spec fn brightnesses(summaries: [RowSummary]) -> Int {
  summaries.sum(summary => summary.brightness)
}

// For every pair of different rows, in both orders, the first's brightness times (the second's
// opacity error plus 1). It's in 65535ths of a unit.
pub spec fn dimming_errors(summaries: [RowSummary]) -> Int {
  claim result >= 0

  last = summaries.last() else return 0
  others = summaries[..summaries.size - 1]
  dimming_errors(others)
    + brightnesses(others) * (last.total_error.opacity + 1)
    + last.brightness * (opacity_errors(others) + others.size)
}

// What merging adds to the rows' own errors by rounding, before it thins.
pub spec fn rounding_error(summaries: [RowSummary]) -> Int {
  if summaries.size == 1 { 0 } else { summaries.size + 1 }
}

pub spec fn total_color_error(summaries: [RowSummary], limits: Limits) -> Int {
  limits.color
    + color_errors(summaries)
    + rounding_error(summaries)
    + (dimming_errors(summaries) + full - 1) / full
}

pub spec fn is_total_error(error: Limits, summaries: [RowSummary], limits: Limits) -> Bool {
  error.color == total_color_error(summaries, limits)
    and error.opacity
      == min(limits.opacity + opacity_errors(summaries) + rounding_error(summaries), full)
}

// The total errors are no larger than NOTES.md says, so they're small enough to be useful.
pub proof fn total_error_is_small(error: Limits, summaries: [RowSummary], limits: Limits) {
  require summaries.size > 0, is_total_error(error, summaries, limits)

  claim if summaries.size == 1 {
    error.color <= summaries[0].total_error.color + limits.color
      and error.opacity <= summaries[0].total_error.opacity + limits.opacity
  }

  // The dimming is rounded up to a whole unit.
  claim full * (error.color - limits.color - color_errors(summaries) - summaries.size - 1)
    < dimming_errors(summaries) + full
  claim error.opacity <= limits.opacity + opacity_errors(summaries) + summaries.size + 1
}

proof fn dimming_errors_grow(summaries: [RowSummary], count: Int) {
  require 0 <= count <= summaries.size

  claim dimming_errors(summaries[..count]) <= dimming_errors(summaries)

  if count < summaries.size { dimming_errors_grow(summaries[..summaries.size - 1], count) }
}

// Returns the total error of a row that's merged from these rows and thinned within `limits`, or
// none if the color's would pass max_level.
pub fn after_merging(summaries: [RowSummary], limits: Limits) -> Limits? {
  claim if result is some(error) {
    is_total_error(error, summaries, limits)
      and limits.color <= error.color
      and limits.opacity <= error.opacity
  } else {
    total_color_error(summaries, limits) > max_level
  }

  // A row alone isn't dimmed or rounded.
  if summaries is [only] {
    return thinned(only.total_error.color, only.total_error.opacity, limits)
  }

  // `dimming` is in 65535ths of a unit. If it overflows, it's far past max_level.
  var color: i128 = 0, opacity: i128 = 0, brightness: i128 = 0, dimming: i128 = 0
  for at, summary in summaries {
    invariant color == color_errors(summaries[..at]) + at and at <= color <= at * (max_level + 1)
    invariant opacity == opacity_errors(summaries[..at]) + at and at <= opacity <= at * (full + 1)
    invariant brightness == brightnesses(summaries[..at]) and brightness >= 0
    invariant dimming == dimming_errors(summaries[..at])

    proof dimming_errors_grow(summaries, at + 1)
    opacity_error = summary.total_error.opacity + 1
    dimming = try dimming.checked_add(try brightness.checked_mul(opacity_error))
    dimming = try dimming.checked_add(try summary.brightness.checked_mul(opacity))
    brightness = try brightness.checked_add(summary.brightness)
    color += summary.total_error.color + 1
    opacity += opacity_error
  }

  rounded_up = (dimming - 1).floor_div(full) + 1
  thinned(color + rounded_up + 1, opacity + 1, limits)
}

// No two opacities are further apart than `full`.
fn thinned(color: i128, opacity: i128, limits: Limits) -> Limits? {
  require color >= 0, 0 <= opacity <= 1 << 80

  if color > max_level - limits.color { return none }
  Limits { color: Int(color) + limits.color, opacity: Int(min(opacity + limits.opacity, full)) }
}
