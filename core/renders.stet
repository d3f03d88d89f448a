// What the rendered samples look like when they're composited with no rounding at all. Total errors
// are proved against this. It's written to be plainly right, and knows nothing of rows or merging.

import ./colors { Color, full }
import ./curves { Step, color_up_to }
import ./depths { Key, max_key }
import ./merged_colors { Channel }

// A sample whose color and alpha are fractions of `unit`. Any float is such a fraction.
pub spec data ExactSample { depth: Key, red: Int, green: Int, blue: Int, alpha: Int, unit: Int }
  where unit > 0 and 0 <= alpha <= unit

pub spec fn ExactSample.is_clear(self) -> Bool {
  @red == 0 and @green == 0 and @blue == 0 and @alpha == 0
}

// Nothing is divided, so what follows are fractions of this. The samples may be in any order, but
// those at the same depth are composited in the order given.
pub spec fn denominator(samples: [ExactSample]) -> Int {
  claim result > 0

  last = samples.last() else return 1
  denominator(samples[..samples.size - 1]) * last.unit
}

// The light that gets past the samples up to a depth, and at it.
pub spec fn light_left(samples: [ExactSample], depth: Int) -> Int {
  claim 0 <= result <= denominator(samples)

  last = samples.last() else return 1
  light_left(samples[..samples.size - 1], depth) * last.passed(depth)
}

pub spec fn ExactSample.passed(self, depth: Int) -> Int {
  if @depth <= depth { @unit - @alpha } else { @unit }
}

pub spec fn emitted_up_to(samples: [ExactSample], channel: Channel, depth: Int) -> Int {
  decreases depth + max_key + 1

  if depth < -max_key { return 0 }
  emitted_up_to(samples, channel, depth - 1) + emitted_at(samples, channel, depth)
}

// The light of the samples at one depth, each dimmed by all of those in front of it.
pub spec fn emitted_at(samples: [ExactSample], channel: Channel, depth: Int) -> Int {
  last = samples.last() else return 0
  others = samples[..samples.size - 1]
  level = match channel {
    :red => last.red
    :green => last.green
    :blue => last.blue
  }

  emitted_at(others, channel, depth) * last.passed(depth - 1)
    + (if last.depth == depth { level } else { 0 }) * light_left(others, depth)
}

// At every depth, the steps' color and opacity are within these many units of the samples'.
pub spec fn is_near(
  steps: [Step],
  samples: [ExactSample],
  color_error: Int,
  opacity_error: Int,
) -> Bool {
  every depth: Key {
    is_near_at(color_up_to(steps, depth), samples, depth, color_error, opacity_error)
  }
}

pub spec fn is_near_at(
  color: Color,
  samples: [ExactSample],
  depth: Int,
  color_error: Int,
  opacity_error: Int,
) -> Bool {
  unit = denominator(samples)
  ((full - color.opacity) * unit - full * light_left(samples, depth)).abs() <= opacity_error * unit
    and every channel: Channel {
      (channel.of(color) * unit - full * emitted_up_to(samples, channel, depth)).abs()
        <= color_error * unit
    }
}

// The samples of several renders, with the first render's listed first.
pub spec fn together(renders: [[ExactSample]]) -> [ExactSample] {
  last = renders.last() else return []
  together(renders[..renders.size - 1]) + last
}
