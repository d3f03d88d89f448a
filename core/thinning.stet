// Follows a curve with as few steps as the limits allow.
//
// The last step has the curve's exact total. The others are rounded to a grid, so that they take
// few bits to store. Each of those stands for the longest run of the curve that one color on the
// grid can. Any part of such a run is one too, so no other choice of runs has fewer.

import ./colors { Color, Level, Limits, full, max_level }
import ./curves { Step, color_at, is_curve, total }

pub type Shift = Int where 0 <= it <= 36

// A rounded color's channels are multiples of 1 << shift.
pub data Grid { color_shift: Shift, opacity_shift: Shift where it <= 14 }

// The spacing is at most half of the limit. A coarser grid needs more steps, and a finer one needs
// more bits for each. This is part of the format, since a row only stores its limits.
pub fn grid_for(limits: Limits) -> Grid {
  Grid {
    color_shift: max(limits.color.bit_width() - 2, 0),
    opacity_shift: max(limits.opacity.bit_width() - 2, 0),
  }
}

// Replaces `kept` with the steps that follow `curve`.
pub fn thin(curve: [Step], limits: Limits, edit kept: List<Step>) {
  tested claim if is_curve(curve) {
    is_curve(kept)
      and total(kept) == total(curve)
      and curve.all(step => color_at(kept, step.depth).is_within(limits, step.color))
  }

  kept.clear()
  last = curve.last() else return
  grid = grid_for(limits)

  // The exact last step covers all that it can, unless it's solid and so can't move.
  var end = curve.size - 1
  if not last.color.is_solid() {
    while end > 0 and last.color.is_within(limits, curve[end - 1].color) { end -= 1 }
  }

  // A faint start needs no step.
  var at = 0
  while at < end and Color {}.is_within(limits, curve[at].color) { at += 1 }

  while at < end {
    depth = curve[at].depth
    var run = Run.of(curve[at].color)
    at += 1
    while at < end {
      longer = run.including(curve[at].color)
      if not longer.fits(limits, grid) { break }
      run = longer
      at += 1
    }

    kept.push(Step { depth, color: run.rounded(grid, last.color) })
  }

  if total(kept) != last.color {
    kept.push(Step { depth: curve[end].depth, color: last.color })
  }
}

// The lowest and highest values of each channel, over some consecutive steps.
type Run { red: Span, green: Span, blue: Span, opacity: Span }

fn Run.of(color: Color) -> Run {
  Run {
    red: Span.of(color.red),
    green: Span.of(color.green),
    blue: Span.of(color.blue),
    opacity: Span.of(color.opacity),
  }
}

fn Run.including(self, color: Color) -> Run {
  Run {
    red: @red.including(color.red),
    green: @green.including(color.green),
    blue: @blue.including(color.blue),
    opacity: @opacity.including(color.opacity),
  }
}

fn Run.fits(self, limits: Limits, grid: Grid) -> Bool {
  @red.fits(limits.color, grid.color_shift)
    & @green.fits(limits.color, grid.color_shift)
    & @blue.fits(limits.color, grid.color_shift)
    & @opacity.fits(limits.opacity, grid.opacity_shift)
}

fn Run.rounded(self, grid: Grid, flattened: Color) -> Color {
  Color {
    red: @red.rounded(grid.color_shift, flattened.red),
    green: @green.rounded(grid.color_shift, flattened.green),
    blue: @blue.rounded(grid.color_shift, flattened.blue),
    opacity: @opacity.rounded(grid.opacity_shift, min(flattened.opacity, full - 1)),
  }
}

type Span { low: Level, high: Level }

fn Span.of(level: Level) -> Span { Span { low: level, high: level } }

fn Span.including(self, level: Level) -> Span {
  Span { low: min(@low, level), high: max(@high, level) }
}

// Whether some level on the grid is within the limit of both ends.
fn Span.fits(self, limit: Level, shift: Shift) -> Bool {
  round_down(@low + limit, shift) >= @high - limit
}

// Returns the level on the grid that's nearest to the middle. It isn't rounded up past `ceiling`,
// since a later step would then have to take light away.
fn Span.rounded(self, shift: Shift, ceiling: Level) -> Level {
  nearest = round_down((@low + @high + (1 << shift)) >> 1, shift)
  min(nearest, round_down(max(@high, ceiling), shift))
}

fn round_down(level: Int, shift: Shift) -> Int { (level >> shift) << shift }
