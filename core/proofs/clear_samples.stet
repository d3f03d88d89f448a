// Why clear samples make no difference to a total error.
//
// Each of them multiplies the exact amounts by its unit, and their denominator too.

part of proved

spec fn without_clear(samples: [ExactSample]) -> [ExactSample] {
  samples.filter(sample => not sample.is_clear())
}

proof fn clear_samples_keep_total_error(
  row: Row,
  x: Int,
  samples: [ExactSample],
  others: [ExactSample],
  allowance: Int,
) {
  require keeps_total_error(row, x, samples, allowance)
  require without_clear(samples) == without_clear(others)

  claim keeps_total_error(row, x, others, allowance)

  spec color_error = row.total_error.color + allowance
  spec opacity_error = row.total_error.opacity + allowance
  prove every depth: Key {
    is_near_at(
      curves.color_up_to(row.steps_of(x), depth),
      others,
      depth,
      color_error,
      opacity_error,
    )
  } by {
    spec color = curves.color_up_to(row.steps_of(x), depth)

    // Both lists are judged by the samples that they have in common.
    clear_samples_are_ignored(color, samples, depth, color_error, opacity_error)
    clear_samples_are_ignored(color, others, depth, color_error, opacity_error)
  }
}

proof fn clear_samples_are_ignored(
  color: Color,
  samples: [ExactSample],
  depth: Int,
  color_error: Int,
  opacity_error: Int,
) {
  spec rest = without_clear(samples)
  claim is_near_at(color, samples, depth, color_error, opacity_error)
    == is_near_at(color, rest, depth, color_error, opacity_error)

  spec factor = clear_units(samples)
  spec unit = denominator(rest)
  layers_are_scaled(samples, :red, depth)
  units_cancel(full - color.opacity, light_left(rest, depth), opacity_error, unit, factor)
  prove every channel: Channel {
    is_within(
      channel.of(color),
      emitted_up_to(samples, channel, depth),
      color_error,
      denominator(samples),
    ) == is_within(channel.of(color), emitted_up_to(rest, channel, depth), color_error, unit)
  } by {
    // The light and its denominator have the same factor.
    emitted_light_is_scaled(samples, channel, depth)
    units_cancel(channel.of(color), emitted_up_to(rest, channel, depth), color_error, unit, factor)
  }
}

// The units of the clear samples, multiplied together.
spec fn clear_units(samples: [ExactSample]) -> Int {
  claim result > 0

  last = samples.last() else return 1
  clear_units(samples[..samples.size - 1]) * (if last.is_clear() { last.unit } else { 1 })
}

proof fn layers_are_scaled(samples: [ExactSample], channel: Channel, depth: Int) {
  spec rest = without_clear(samples)
  spec factor = clear_units(samples)
  claim denominator(samples) == denominator(rest) * factor
  claim light_left(samples, depth) == light_left(rest, depth) * factor
  claim emitted_at(samples, channel, depth) == emitted_at(rest, channel, depth) * factor

  if samples.last() is some(last) {
    spec front = samples[..samples.size - 1]
    layers_are_scaled(front, channel, depth)
    prove rest == if last.is_clear() { without_clear(front) } else { without_clear(front) + [last] }
  }
}

proof fn emitted_light_is_scaled(samples: [ExactSample], channel: Channel, depth: Int) {
  decreases depth + max_key + 1

  claim emitted_up_to(samples, channel, depth)
    == emitted_up_to(without_clear(samples), channel, depth) * clear_units(samples)

  if depth >= -max_key {
    emitted_light_is_scaled(samples, channel, depth - 1)
    layers_are_scaled(samples, channel, depth)
  }
}

// Whether `level` is within `error` of `amount`, which is a fraction of `unit`.
spec fn is_within(level: Int, amount: Int, error: Int, unit: Int) -> Bool {
  (level * unit - full * amount).abs() <= error * unit
}

proof fn units_cancel(level: Int, amount: Int, error: Int, unit: Int, factor: Int) {
  require factor > 0

  claim is_within(level, amount * factor, error, unit * factor)
    == is_within(level, amount, error, unit)
}
