// Guesses a pixel's steps from the pixels to its left, so that a row only stores how wrong the
// guesses were. The writer and the reader make the same guesses, so these rules are part of the
// format.

import ./colors { Color, Level, Opacity, max_level }
import ./curves { Step, total }
import ./depths { Key, max_key }

// A tint is an amount of color for each 1 << tint_bits of opacity.
const tint_bits = 8
type Tint = Int where -(max_level << tint_bits) <= it <= max_level << tint_bits

pub type Predictor {
  // The nearest pixel to the left that has any steps.
  neighbor: List<Step> = [],
  // The tint of the latest translucent layers.
  red_tint: Tint = 0,
  green_tint: Tint = 0,
  blue_tint: Tint = 0,
  // The depths of the latest two solid surfaces.
  surface: Key = 0,
  earlier_surface: Key = 0,
}

pub fn Predictor.new() -> Predictor { Predictor {} }

// The predictor for the pixel after one that has these steps.
pub spec fn Predictor.after(self, steps: [Step]) -> Predictor {
  opaque

  var next = self
  next.learn(steps)
  next
}

// Whether two predictors make the same guesses about a last step, now and in later pixels.
pub spec fn Predictor.agrees_on_last(self, other: Predictor) -> Bool {
  @neighbor.last() == other.neighbor.last()
    and @surface == other.surface
    and @earlier_surface == other.earlier_surface
}

// Only the last steps of earlier pixels play a part in guessing a last step.
pub proof fn last_steps_are_enough(a: Predictor, b: Predictor, a_steps: [Step], b_steps: [Step]) {
  require a.agrees_on_last(b), a_steps.last() == b_steps.last()

  claim a.total() == b.total()
  claim a.last_depth(true) == b.last_depth(true) and a.last_depth(false) == b.last_depth(false)
  claim a.after(a_steps).agrees_on_last(b.after(b_steps))
}

// Moves on from a pixel that has these steps.
pub fn Predictor.learn(edit self, steps: [Step]) {
  last = steps.last() else return
  var layers = last.color
  if last.color.is_solid() {
    layers = total(steps[..steps.size - 1])
    @earlier_surface = if total(@neighbor).is_solid() { @surface } else { last.depth }
    @surface = last.depth
  }

  if layers.opacity > 0 {
    @red_tint = (layers.red << tint_bits) / layers.opacity
    @green_tint = (layers.green << tint_bits) / layers.opacity
    @blue_tint = (layers.blue << tint_bits) / layers.opacity
  }

  @neighbor.clear()
  @neighbor.extend(steps)
}

// Guesses that a pixel flattens to the same color as its neighbor.
pub fn Predictor.total(self) -> Color { total(@neighbor) }

// Guesses the color of the step after `front`, given its opacity.
pub inline fn Predictor.color(self, front: Color, opacity: Opacity) -> Color {
  blocked = opacity - front.opacity
  Color {
    red: tinted(front.red, @red_tint, blocked),
    green: tinted(front.green, @green_tint, blocked),
    blue: tinted(front.blue, @blue_tint, blocked),
    opacity,
  }
}

// The clamp only moves a guess toward the levels that are possible.
inline fn tinted(level: Level, tint: Tint, blocked: Int) -> Level {
  (level + ((tint * blocked) >> tint_bits)).clamp(-max_level, max_level)
}

// Guesses that a step is at the depth where the neighbor was nearest to the same opacity. The
// search resumes at `position`, which starts at 0 for each pixel.
pub inline fn Predictor.depth(self, edit position: Size, opacity: Opacity) -> Key {
  claim never panics
  claim terminates

  if position >= @neighbor.size { return @last_depth(is_solid: false) }

  while position + 1 < @neighbor.size
      and @neighbor[position].color.opacity + @neighbor[position + 1].color.opacity < 2 * opacity {
    position += 1
  }

  position += 1
  @neighbor[position - 1].depth
}

// The guess that `depth` makes, and the position that it leaves.
pub spec fn Predictor.depth_from(self, position: Size, opacity: Opacity) -> (Key, Size) {
  var next = position
  depth = @depth(edit next, opacity)
  (depth, next)
}

// Guesses that a solid surface keeps its slope, and that anything else ends where its neighbor did.
pub fn Predictor.last_depth(self, is_solid: Bool) -> Key {
  if is_solid {
    return (2 * @surface - @earlier_surface).clamp(-max_key, max_key)
  }

  @neighbor.last()?.depth else 0
}
