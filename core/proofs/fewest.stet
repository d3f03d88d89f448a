// Why no thinning has fewer steps than `thin` keeps: each step of any other one is at or in front
// of the same step of `thin`'s, so it can't finish sooner.

part of thinning

// The exact last step can't be in front of step `end`.
spec fn must_end_by(curve: [Step], end: Int, limits: Limits) -> Bool {
  0 <= end < curve.size
    and (end == 0
      or total(curve).opacity == full
      or not is_close(total(curve), curve[end - 1].color, limits))
}

// No color on the grid is close to all of the steps from `first` to `last`.
spec fn needs_two_colors(curve: [Step], first: Int, last: Int, limits: Limits) -> Bool {
  0 <= first <= last < curve.size and every color: Color {
    not grid_for(limits).has(color)
      or any i in first..last + 1 { not is_close(color, curve[i].color, limits) }
  }
}

spec fn Span.is_near(self, level: Int, limit: Int) -> Bool {
  @high - limit <= level <= @low + limit
}

spec fn Run.is_near(self, color: Color, limits: Limits) -> Bool {
  @red.is_near(color.red, limits.color)
    and @green.is_near(color.green, limits.color)
    and @blue.is_near(color.blue, limits.color)
    and @opacity.is_near(color.opacity, limits.opacity)
}

// Each end of each span is the level of one of these steps.
spec fn Run.is_tight(self, curve: [Step], start: Int, end: Int) -> Bool {
  0 <= start < end <= curve.size
    and (any i in start..end { curve[i].color.red == @red.low })
    and (any i in start..end { curve[i].color.red == @red.high })
    and (any i in start..end { curve[i].color.green == @green.low })
    and (any i in start..end { curve[i].color.green == @green.high })
    and (any i in start..end { curve[i].color.blue == @blue.low })
    and (any i in start..end { curve[i].color.blue == @blue.high })
    and (any i in start..end { curve[i].color.opacity == @opacity.low })
    and (any i in start..end { curve[i].color.opacity == @opacity.high })
}

proof fn misfit_needs_two_colors(run: Run, curve: [Step], first: Int, last: Int, limits: Limits) {
  require run.is_tight(curve, first, last + 1)

  spec grid = grid_for(limits)
  claim run.fits(limits, grid) or needs_two_colors(curve, first, last, limits)

  prove every color: Color {
    if grid.has(color) and run.is_near(color, limits) { run.fits(limits, grid) }
  }
}

// Any thinning has `count` steps and another, which isn't behind step `at`, unless that's the end.
spec fn needs_as_many(count: Int, curve: [Step], at: Int, end: Int, limits: Limits) -> Bool {
  0 <= count and 0 <= at <= end < curve.size and every other: List<Step> {
    if is_curve(curve) and is_thinning_of(other, curve, limits) {
      if at < end {
        count < other.size and other[count].depth <= curve[at].depth
      } else {
        count == 0 or count < other.size
      }
    }
  }
}

proof fn is_close_to_step(other: [Step], curve: [Step], at: Int, limits: Limits) {
  require is_curve(curve), is_thinning_of(other, curve, limits), 0 <= at < curve.size

  claim is_close(color_up_to(other, curve[at].depth), curve[at].color, limits)

  color_between(curve, at + 1, curve[at].depth)
}

proof fn first_step_is_needed(curve: [Step], at: Int, end: Int, limits: Limits) {
  require 0 <= at <= end < curve.size, at == end or not is_close(Color {}, curve[at].color, limits)

  claim needs_as_many(0, curve, at, end, limits)

  prove every other: List<Step> {
    if is_curve(curve) and is_thinning_of(other, curve, limits) and at < end {
      other.size > 0 and other[0].depth <= curve[at].depth
    }
  } by {
    if is_curve(curve) and is_thinning_of(other, curve, limits) {
      is_close_to_step(other, curve, at, limits)
      if other.size == 0 or curve[at].depth < other[0].depth {
        color_between(other, 0, curve[at].depth)
      }
    }
  }
}

proof fn next_step_is_needed(
  count: Int,
  curve: [Step],
  at: Int,
  next: Int,
  end: Int,
  limits: Limits,
) {
  require needs_as_many(count, curve, at, end, limits),
    at < next <= end,
    must_end_by(curve, end, limits)
  require next == end or needs_two_colors(curve, at, next, limits)

  claim needs_as_many(count + 1, curve, next, end, limits)

  prove every other: List<Step> {
    if is_curve(curve) and is_thinning_of(other, curve, limits) {
      count + 1 < other.size and (next == end or other[count + 1].depth <= curve[next].depth)
    }
  } by {
    if is_curve(curve) and is_thinning_of(other, curve, limits) {
      last_step_is_later(other, curve, at, end, limits)
      if next < end { one_step_is_too_few(other, count, curve, at, next, limits) }
    }
  }
}

proof fn last_step_is_later(other: [Step], curve: [Step], at: Int, end: Int, limits: Limits) {
  require is_curve(curve), is_thinning_of(other, curve, limits), other.size > 0
  require must_end_by(curve, end, limits), 0 <= at < end

  claim curve[at].depth < other[other.size - 1].depth

  is_close_to_step(other, curve, end - 1, limits)
}

proof fn one_step_is_too_few(
  other: [Step],
  count: Int,
  curve: [Step],
  at: Int,
  next: Int,
  limits: Limits,
) {
  require is_curve(curve),
    is_thinning_of(other, curve, limits),
    needs_two_colors(curve, at, next, limits)
  require 0 <= count < other.size - 1, other[count].depth <= curve[at].depth

  claim other[count + 1].depth <= curve[next].depth

  if other[count + 1].depth > curve[next].depth {
    prove every i in at..next + 1 { is_close(other[count].color, curve[i].color, limits) } by {
      is_close_to_step(other, curve, i, limits)
      color_between(other, count + 1, curve[i].depth)
    }
  }
}
