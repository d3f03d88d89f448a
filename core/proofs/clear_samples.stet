// Why clear samples make no difference, either to a packed pixel or to a total error.

import ../colors { Color, Limits, full }
import ../compositing { true_color }
import ../curves { Step, color_up_to, is_curve }
import ../depths { Depth, Key, max_key }
import ../merged_colors { Channel }
import ../renders {
  ExactSample, denominator, emitted_at, emitted_up_to, is_near, is_near_at, light_left,
}
import ../samples { Sample }
import ../thinning

// In floats, they leave a curve clear at every depth, so thinning keeps none of its steps.
pub proof fn need_no_steps(samples: [Sample], curve: [Step], limits: Limits) {
  require every sample in samples { sample.is_clear() }
  require every depth: Depth {
    true_color(samples, depth) == color_up_to(curve, depths.key_of(depth))
  }

  require is_curve(curve)

  claim thinning.is_thinning_of([], curve, limits)

  prove every at, step in curve { step.color == Color {} } by {
    spec depth = depths.depth_of(step.depth)
    prove not depth.is_nan() and depths.key_of(depth) == step.depth
    curves.color_between(curve, at + 1, step.depth)
    clear_samples_add_nothing(compositing.in_depth_order(samples), depth)
  }
}

proof fn clear_samples_add_nothing(sorted: [Sample], depth: F32) {
  require every sample in sorted { sample.is_clear() }

  spec layers = compositing.composite(sorted, depth)
  claim layers == compositing.Layers {}
  claim layers.color() == Color {}

  if sorted.size > 0 { clear_samples_add_nothing(sorted[..sorted.size - 1], depth) }
  prove layers == compositing.Layers {}
  zero_rounds_to_zero(layers.red)
  zero_rounds_to_zero(layers.green)
  zero_rounds_to_zero(layers.blue)
  prove identical(layers.light, 65_535.0)
}

// This holds of -0 too.
proof fn zero_rounds_to_zero(amount: F64) {
  require amount == 0.0

  claim amount.round_half_even().to_int() == 0
}

pub spec fn without_clear(samples: [ExactSample]) -> [ExactSample] {
  samples.filter(sample => not sample.is_clear())
}

// In exact fractions, each of them multiplies the amounts by its unit, and their denominator too.
pub proof fn change_no_error(
  steps: [Step],
  samples: [ExactSample],
  others: [ExactSample],
  color_error: Int,
  opacity_error: Int,
) {
  require is_near(steps, samples, color_error, opacity_error)
  require without_clear(samples) == without_clear(others)

  claim is_near(steps, others, color_error, opacity_error)

  prove every depth: Key {
    is_near_at(color_up_to(steps, depth), others, depth, color_error, opacity_error)
  } by {
    spec color = color_up_to(steps, depth)

    // Both lists are judged by the samples that they have in common.
    clear_samples_are_ignored(color, samples, depth, color_error, opacity_error)
    clear_samples_are_ignored(color, others, depth, color_error, opacity_error)
  }
}

proof fn clear_samples_are_ignored(
  color: Color,
  samples: [ExactSample],
  depth: Int,
  color_error: Int,
  opacity_error: Int,
) {
  spec rest = without_clear(samples)
  claim is_near_at(color, samples, depth, color_error, opacity_error)
    == is_near_at(color, rest, depth, color_error, opacity_error)

  spec factor = clear_units(samples)
  spec unit = denominator(rest)
  layers_are_scaled(samples, :red, depth)
  units_cancel(full - color.opacity, light_left(rest, depth), opacity_error, unit, factor)
  prove every channel: Channel {
    is_within(
      channel.of(color),
      emitted_up_to(samples, channel, depth),
      color_error,
      denominator(samples),
    ) == is_within(channel.of(color), emitted_up_to(rest, channel, depth), color_error, unit)
  } by {
    // The light and its denominator have the same factor.
    emitted_light_is_scaled(samples, channel, depth)
    units_cancel(channel.of(color), emitted_up_to(rest, channel, depth), color_error, unit, factor)
  }
}

// The units of the clear samples, multiplied together.
spec fn clear_units(samples: [ExactSample]) -> Int {
  claim result > 0

  last = samples.last() else return 1
  clear_units(samples[..samples.size - 1]) * (if last.is_clear() { last.unit } else { 1 })
}

proof fn layers_are_scaled(samples: [ExactSample], channel: Channel, depth: Int) {
  spec rest = without_clear(samples)
  spec factor = clear_units(samples)
  claim denominator(samples) == denominator(rest) * factor
  claim light_left(samples, depth) == light_left(rest, depth) * factor
  claim emitted_at(samples, channel, depth) == emitted_at(rest, channel, depth) * factor

  if samples.last() is some(last) {
    spec front = samples[..samples.size - 1]
    layers_are_scaled(front, channel, depth)
    prove rest == if last.is_clear() { without_clear(front) } else { without_clear(front) + [last] }
  }
}

proof fn emitted_light_is_scaled(samples: [ExactSample], channel: Channel, depth: Int) {
  decreases depth + max_key + 1

  claim emitted_up_to(samples, channel, depth)
    == emitted_up_to(without_clear(samples), channel, depth) * clear_units(samples)

  if depth >= -max_key {
    emitted_light_is_scaled(samples, channel, depth - 1)
    layers_are_scaled(samples, channel, depth)
  }
}

// Whether `level` is within `error` of `amount`, which is a fraction of `unit`.
spec fn is_within(level: Int, amount: Int, error: Int, unit: Int) -> Bool {
  (level * unit - full * amount).abs() <= error * unit
}

proof fn units_cancel(level: Int, amount: Int, error: Int, unit: Int, factor: Int) {
  require factor > 0

  claim is_within(level, amount * factor, error, unit * factor)
    == is_within(level, amount, error, unit)
}
