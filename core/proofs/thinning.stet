// Why `thin` stays within the limits, and keeps its steps in order.

part of thinning

// `kept` is a curve that follows `curve` at each depth in front of step `end`, and has no step
// beyond.
spec fn follows_until(kept: [Step], curve: [Step], end: Int, limits: Limits) -> Bool {
  is_curve(kept)
    and 0 <= end <= curve.size
    and (end == curve.size or kept.size == 0 or kept[kept.size - 1].depth < curve[end].depth)
    and every depth: Int {
      if end == curve.size or depth < curve[end].depth {
        is_close(color_up_to(kept, depth), color_up_to(curve, depth), limits)
      }
    }
}

proof fn faint_start_follows(curve: [Step], end: Int, limits: Limits) {
  require 0 <= end < curve.size
  require every i in 0..end { is_close(Color {}, curve[i].color, limits) }

  claim if is_curve(curve) { follows_until([], curve, end, limits) }
}

spec fn last_color(steps: [Step]) -> Color {
  if steps.size == 0 { Color {} } else { steps[steps.size - 1].color }
}

// A step that's close to a run carries `kept` on to the run's end. If it repeats a color, it isn't
// needed.
proof fn next_step_follows(
  kept: [Step],
  step: Step,
  curve: [Step],
  start: Int,
  end: Int,
  limits: Limits,
) {
  require 0 <= start < end <= curve.size, step.depth == curve[start].depth
  require every i in start..end { is_close(step.color, curve[i].color, limits) }
  require if is_curve(curve) {
    follows_until(kept, curve, start, limits)
      and last_color(kept).opacity <= min(step.color.opacity, full - 1)
  }

  claim if is_curve(curve) { follows_until(kept + [step], curve, end, limits) }
  claim if is_curve(curve) and last_color(kept) == step.color {
    follows_until(kept, curve, end, limits)
  }

  if is_curve(curve) {
    prove every depth: Int {
      if step.depth <= depth and (end == curve.size or depth < curve[end].depth) {
        is_close(step.color, color_up_to(curve, depth), limits)
      }
    }
  }
}

spec fn Span.holds(self, level: Int) -> Bool { @low <= level <= @high }

spec fn Run.holds(self, color: Color) -> Bool {
  @red.holds(color.red)
    and @green.holds(color.green)
    and @blue.holds(color.blue)
    and @opacity.holds(color.opacity)
}

// The run holds these steps' colors, and its opacity goes no further than theirs.
spec fn Run.spans(self, curve: [Step], start: Int, end: Int) -> Bool {
  0 <= start < end <= curve.size
    and (every i in start..end { @holds(curve[i].color) })
    and 0 <= @opacity.low
    and @opacity.high <= full
    and (not is_curve(curve)
      or @opacity == Span { low: curve[start].color.opacity, high: curve[end - 1].color.opacity })
}

// If any level on the grid is close to both ends of a span, the one that's chosen is.
proof fn rounded_is_close(span: Span, limit: Level, shift: Shift, ceiling: Level) {
  require span.low <= span.high, span.fits(limit, shift), 1 << shift <= limit + 1

  claim span.high - limit <= span.rounded(shift, ceiling) <= span.low + limit
}

proof fn run_is_close(
  run: Run,
  curve: [Step],
  start: Int,
  end: Int,
  limits: Limits,
  grid: Grid,
  flattened: Color,
) {
  require grid == grid_for(limits), run.fits(limits, grid), run.spans(curve, start, end)

  claim every i in start..end {
    is_close(run.rounded(grid, flattened), curve[i].color, limits)
  }

  // Each channel is rounded by itself.
  rounded_is_close(run.red, limits.color, grid.color_shift, flattened.red)
  rounded_is_close(run.green, limits.color, grid.color_shift, flattened.green)
  rounded_is_close(run.blue, limits.color, grid.color_shift, flattened.blue)
  rounded_is_close(
    run.opacity,
    limits.opacity,
    grid.opacity_shift,
    min(flattened.opacity, full - 1),
  )
}

// No later step is less opaque than `kept`, whether it's rounded from `next` on or is the exact
// total.
spec fn leaves_room(kept: Color, next: Color, flattened: Color, grid: Grid) -> Bool {
  spacing = 1 << grid.opacity_shift
  kept.opacity % spacing == 0
    and 2 * kept.opacity <= 2 * next.opacity + spacing
    and kept.opacity <= min(flattened.opacity, full - 1)
}

proof fn rounded_is_between(span: Span, shift: Shift, ceiling: Level, below: Level) {
  require 0 <= span.low <= span.high <= ceiling, 0 <= below <= ceiling
  require below % (1 << shift) == 0, 2 * below <= 2 * span.low + (1 << shift)

  claim below <= span.rounded(shift, ceiling) <= ceiling
  claim span.rounded(shift, ceiling) % (1 << shift) == 0
  claim 2 * span.rounded(shift, ceiling) <= 2 * span.high + (1 << shift)
}

proof fn opacity_keeps_rising(
  kept: Color,
  run: Run,
  curve: [Step],
  start: Int,
  end: Int,
  grid: Grid,
) {
  require run.spans(curve, start, end), end < curve.size
  require if is_curve(curve) {
    leaves_room(kept, curve[start].color, last_color(curve), grid)
  }

  claim if is_curve(curve) {
    kept.opacity <= run.rounded(grid, last_color(curve)).opacity
      and leaves_room(
        run.rounded(grid, last_color(curve)),
        curve[end].color,
        last_color(curve),
        grid,
      )
  }

  if is_curve(curve) {
    rounded_is_between(
      run.opacity,
      grid.opacity_shift,
      min(last_color(curve).opacity, full - 1),
      kept.opacity,
    )
  }
}

proof fn rounded_is_on_grid(run: Run, grid: Grid, flattened: Color) {
  require 0 <= run.opacity.low, 0 <= run.opacity.high <= full

  claim grid.has(run.rounded(grid, flattened))
}
