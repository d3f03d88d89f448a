import random
import ./colors { max_level }
import ./fixtures { any_limits, any_pixel, curve_of }

fn thinned(curve: [Step], limits: Limits) -> List<Step> {
  var kept = List<Step>()
  thin(curve, limits, edit kept)
  kept
}

// A curve whose channels are all alike, with a step at each of the depths 1, 2, 3…
fn ramp(levels: [Int]) -> List<Step> {
  List.filled_by(levels.size, i => gray_step(i + 1, levels[i]))
}

fn gray_step(depth: Int, level: Int) -> Step {
  Step { depth, color: Color { red: level, green: level, blue: level, opacity: level } }
}

const tens = Limits { color: 10, opacity: 10 }

test "each run becomes a rounded step, and the last step is exact" {
  expect thinned(ramp([4, 10, 11, 20, 29, 40, 55, 95, 101]), tens)
    == [gray_step(3, 20), gray_step(6, 48), gray_step(8, 101)]
}

test "a solid surface doesn't move forward into thick smoke" {
  expect thinned(ramp([full - 2, full - 1, full]), tens)
    == [gray_step(1, full - 3), gray_step(3, full)]
}

test "a pixel that ends up clear needs steps only if it strays" {
  glow = Step { depth: 1, color: Color { red: 12 } }
  expect thinned([glow, gray_step(2, 0)], Limits { color: 12, opacity: 0 }).is_empty()
  expect thinned([glow, gray_step(2, 0)], tens) == [glow, gray_step(2, 0)]
}

test "the brightest and darkest levels can be rounded" {
  limits = Limits { color: each(0, 1000, max_level - 1, max_level), opacity: 0 }
  bright = Step { depth: 1, color: Color { red: max_level, green: -max_level, opacity: 1 } }
  curve = [bright, gray_step(2, 2)]
  expect thinned(curve, limits) == curve
}

// Tries every level on the grid that's near the first value.
fn has_one_level(values: [Int], limit: Int, shift: Int) -> Bool {
  spacing = 1 << shift
  for i in (values[0] - limit).floor_div(spacing)..=(values[0] + limit).floor_div(spacing) {
    if values.all(value => (value - i * spacing).abs() <= limit) { return true }
  }

  false
}

fn has_one_rounded_color(steps: [Step], limits: Limits) -> Bool {
  grid = grid_for(limits)
  has_one_level(steps.map(step => Int(step.color.red)), limits.color, grid.color_shift)
    and has_one_level(steps.map(step => Int(step.color.green)), limits.color, grid.color_shift)
    and has_one_level(steps.map(step => Int(step.color.blue)), limits.color, grid.color_shift)
    and has_one_level(
      steps.map(step => Int(step.color.opacity)),
      limits.opacity,
      grid.opacity_shift,
    )
}

fn stays_near(steps: [Step], color: Color, limits: Limits) -> Bool {
  steps.all(step => step.color.is_within(limits, color))
}

// Tries every way to cut a curve into a clear start, rounded runs and an exact end.
fn fewest_steps(curve: [Step], limits: Limits) -> Int {
  flattened = total(curve)
  if flattened == Color {} and stays_near(curve, flattened, limits) { return 0 }

  var fewest_before = List<Int>(), fewest = curve.size
  for end in 0..curve.size {
    var count = if stays_near(curve[..end], Color {}, limits) { 0 } else { end }
    for start in 0..end {
      if has_one_rounded_color(curve[start..end], limits) {
        count = min(count, fewest_before[start] + 1)
      }
    }

    fewest_before.push(count)
    can_end_here = end == curve.size - 1 or not flattened.is_solid()
    if can_end_here and stays_near(curve[end..], flattened, limits) {
      fewest = min(fewest, count + 1)
    }
  }

  fewest
}

test "no choice of rounded steps is shorter" (seed: u64) {
  var rng = random.new(seed)
  for _ in 0..10 {
    curve = curve_of(any_pixel(edit rng, max_samples: 12))
    limits = any_limits(edit rng)
    expect thinned(curve, limits).size == fewest_steps(curve, limits)
  }
}

test "rounding never makes a step take light away" (seed: u64) {
  var rng = random.new(seed)
  for _ in 0..10 {
    samples = any_pixel(edit rng).filter(s => s.red >= 0.0 and s.green >= 0.0 and s.blue >= 0.0)
    var before = Color {}
    for step in thinned(curve_of(samples), any_limits(edit rng)) {
      color = step.color
      expect color.red >= before.red and color.green >= before.green and color.blue >= before.blue
      before = color
    }
  }
}
