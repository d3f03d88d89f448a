// Follows a curve with as few steps as the limits allow.
//
// The last step has the curve's exact total. The others are rounded to a grid, so that they take
// few bits to store. Each of those stands for the longest run of the curve that one color on the
// grid can. Any part of such a run is one too, so no other choice of runs has fewer.

part proofs/thinning, proofs/fewest

import ./colors { Color, Level, Limits, full }
import ./curves { Step, color_between, color_up_to, is_curve, total }

pub type Shift = Int where 0 <= it <= 36

// A rounded color's channels are multiples of 1 << shift.
pub data Grid { color_shift: Shift, opacity_shift: Shift where it <= 14 }

// The spacing is at most half of the limit. A coarser grid needs more steps, and a finer one needs
// more bits for each. This is part of the format, since a row only stores its limits.
pub fn grid_for(limits: Limits) -> Grid {
  Grid {
    color_shift: max(limits.color.bit_width() - 2, 0),
    opacity_shift: max(limits.opacity.bit_width() - 2, 0),
  }
}

// Each channel differs by no more than its limit.
pub spec fn is_close(a: Color, b: Color, limits: Limits) -> Bool {
  -limits.color <= a.red - b.red <= limits.color
    and -limits.color <= a.green - b.green <= limits.color
    and -limits.color <= a.blue - b.blue <= limits.color
    and -limits.opacity <= a.opacity - b.opacity <= limits.opacity
}

// Each channel is a multiple of the grid's spacing.
pub spec fn Grid.has(self, color: Color) -> Bool {
  color.red % (1 << @color_shift) == 0
    and color.green % (1 << @color_shift) == 0
    and color.blue % (1 << @color_shift) == 0
    and color.opacity % (1 << @opacity_shift) == 0
}

// Whether steps can be packed without loss: they're a curve, with all but the last on the grid.
pub spec fn Grid.can_pack(self, steps: [Step]) -> Bool {
  claim if result { steps.size <= curves.max_steps } by { curves.has_room(steps) }

  is_curve(steps) and every i in 0..steps.size - 1 { @has(steps[i].color) }
}

// Whether `steps` could have been kept: they can be packed, and keep every rule but being few.
pub spec fn is_thinning_of(steps: [Step], curve: [Step], limits: Limits) -> Bool {
  grid_for(limits).can_pack(steps)
    and total(steps) == total(curve)
    and (total(curve).opacity != full or steps.last() == curve.last())
    and every depth: Int {
      is_close(color_up_to(steps, depth), color_up_to(curve, depth), limits)
    }
}

// Replaces `kept` with the steps that follow `curve`.
pub fn thin(curve: [Step], limits: Limits, edit kept: List<Step>) {
  claim if is_curve(curve) {
    every depth: Int {
      is_close(color_up_to(kept, depth), color_up_to(curve, depth), limits)
    }
  }

  claim total(kept) == total(curve)
  claim if is_curve(curve) { grid_for(limits).can_pack(kept) }
  claim if is_curve(curve) and total(curve).opacity == full { kept.last() == curve.last() }
  claim kept.size <= curve.size
  claim every other: List<Step> {
    if is_curve(curve) and is_thinning_of(other, curve, limits) { kept.size <= other.size }
  }

  claim every step in kept {
    any original in curve { step.depth == original.depth }
  }

  claim never panics

  kept.clear()
  last = curve.last() else return
  grid = grid_for(limits)
  end = last_step_position(curve, limits)

  // A faint start needs no step.
  var at = 0
  while at < end and Color {}.is_within(limits, curve[at].color) { at += 1 }

  proof faint_start_follows(curve, at, limits)
  proof first_step_is_needed(curve, at, end, limits)
  while at < end {
    // The steps so far are close enough at each depth in front of this run.
    invariant if is_curve(curve) { follows_until(kept, curve, at, limits) }
    invariant if is_curve(curve) { leaves_room(total(kept), curve[at].color, last.color, grid) }
    invariant every step in kept { grid.has(step.color) }

    // No other thinning gets this far with fewer steps.
    invariant needs_as_many(kept.size, curve, at, end, limits)

    (run, next) = longest_run(curve, at, end, limits, grid)
    step = Step { depth: curve[at].depth, color: run.rounded(grid, last.color) }
    proof run_is_close(run, curve, at, next, limits, grid, last.color)
    proof opacity_keeps_rising(total(kept), run, curve, at, next, grid)
    proof next_step_follows(kept, step, curve, at, next, limits)
    proof rounded_is_on_grid(run, grid, last.color)
    proof next_step_is_needed(kept.size, curve, at, next, end, limits)
    kept.push(step)
    at = next
  }

  step = Step { depth: curve[end].depth, color: last.color }
  proof next_step_follows(kept, step, curve, end, curve.size, limits)
  if total(kept) != last.color { kept.push(step) }
}

// The exact last step moves forward to cover all that it can, unless it's solid.
inline fn last_step_position(curve: [Step], limits: Limits) -> Int {
  require curve.size > 0

  claim 0 <= result < curve.size
  claim every i in result..curve.size { is_close(total(curve), curve[i].color, limits) }
  claim if total(curve).is_solid() { result == curve.size - 1 }
  claim must_end_by(curve, result, limits)

  flattened = total(curve)
  var at = curve.size - 1
  if flattened.is_solid() { return at }
  while at > 0 and flattened.is_within(limits, curve[at - 1].color) { at -= 1 }
  at
}

// Returns the longest run from `start` that fits and stops by `end`, and the position after it.
inline fn longest_run(
  curve: [Step],
  start: Int,
  end: Int,
  limits: Limits,
  grid: Grid,
) -> (Run, Int) {
  require 0 <= start < end <= curve.size, grid == grid_for(limits)

  claim start < result.1 <= end
  claim result.0.fits(limits, grid) and result.0.spans(curve, start, result.1)
  claim result.1 == end or needs_two_colors(curve, start, result.1, limits)

  var run = Run.of(curve[start].color)
  for at in start + 1..end {
    // The run is no wider than its steps, so it only ends where it has to.
    invariant run.is_tight(curve, start, at)

    longer = run.including(curve[at].color)
    proof misfit_needs_two_colors(longer, curve, start, at, limits)
    if not longer.fits(limits, grid) { return (run, at) }
    run = longer
  }

  (run, end)
}

// The lowest and highest values of each channel, over some consecutive steps.
type Run { red: Span, green: Span, blue: Span, opacity: Span }

fn Run.of(color: Color) -> Run {
  Run {
    red: Span.of(color.red),
    green: Span.of(color.green),
    blue: Span.of(color.blue),
    opacity: Span.of(color.opacity),
  }
}

fn Run.including(self, color: Color) -> Run {
  Run {
    red: @red.including(color.red),
    green: @green.including(color.green),
    blue: @blue.including(color.blue),
    opacity: @opacity.including(color.opacity),
  }
}

fn Run.fits(self, limits: Limits, grid: Grid) -> Bool {
  @red.fits(limits.color, grid.color_shift)
    & @green.fits(limits.color, grid.color_shift)
    & @blue.fits(limits.color, grid.color_shift)
    & @opacity.fits(limits.opacity, grid.opacity_shift)
}

fn Run.rounded(self, grid: Grid, flattened: Color) -> Color {
  Color {
    red: @red.rounded(grid.color_shift, flattened.red),
    green: @green.rounded(grid.color_shift, flattened.green),
    blue: @blue.rounded(grid.color_shift, flattened.blue),
    opacity: @opacity.rounded(grid.opacity_shift, min(flattened.opacity, full - 1)),
  }
}

type Span { low: Level, high: Level }

fn Span.of(level: Level) -> Span { Span { low: level, high: level } }

fn Span.including(self, level: Level) -> Span {
  Span { low: min(@low, level), high: max(@high, level) }
}

// Whether some level on the grid is within the limit of both ends.
fn Span.fits(self, limit: Level, shift: Shift) -> Bool {
  round_down(@low + limit, shift) >= @high - limit
}

// Returns the level on the grid that's nearest to the middle. It isn't rounded up past `ceiling`,
// since a later step would then have to take light away.
fn Span.rounded(self, shift: Shift, ceiling: Level) -> Level {
  nearest = round_down((@low + @high + (1 << shift)) >> 1, shift)
  min(nearest, round_down(max(@high, ceiling), shift))
}

fn round_down(level: Int, shift: Shift) -> Int { (level >> shift) << shift }
