// One channel of some elements, beside that of their renders.

part of proved

// Its levels and lights are all fractions of its scale, which stands for white.
spec data Group { elements: List<List<Step>>, samples: List<ExactSample>, channel: Channel }

spec fn Group.scale(self) -> Int {
  opaque

  claim result > 0

  full.power(@elements.size) * denominator(@samples)
}

spec fn Group.level(self, depth: Int) -> Int {
  opaque

  added_up_to(@elements, @channel, depth) * denominator(@samples)
}

spec fn Group.true_level(self, depth: Int) -> Int {
  opaque

  emitted_up_to(@samples, @channel, depth) * full.power(@elements.size)
}

spec fn Group.light(self, depth: Int) -> Int {
  opaque

  claim 0 <= result <= @scale()

  let_through(@elements, depth) * denominator(@samples)
}

spec fn Group.true_light(self, depth: Int) -> Int {
  opaque

  claim 0 <= result <= @scale()

  light_left(@samples, depth) * full.power(@elements.size)
}

// How far the level has moved, up or down.
spec fn Group.moved(self, depth: Int) -> Int {
  decreases depth + max_key + 1

  claim result >= 0

  if depth < -max_key { return 0 }
  @moved(depth - 1) + (@level(depth) - @level(depth - 1)).abs()
}

// The color's error is in 65535ths of a unit, and the others are in units.
spec data Bounds { color: Int, opacity: Int, brightness: Int }

spec fn Group.is_within_at(self, bounds: Bounds, depth: Int) -> Bool {
  full * full * (@level(depth) - @true_level(depth)).abs() <= bounds.color * @scale()
    and full * (@light(depth) - @true_light(depth)).abs() <= bounds.opacity * @scale()
    and full * @moved(depth) <= bounds.brightness * @scale()
}

spec fn Group.is_within(self, bounds: Bounds) -> Bool {
  opaque

  every depth in -max_key - 1..max_key + 1 { @is_within_at(bounds, depth) }
}

proof fn true_light_only_falls(group: Group, depth: Int) {
  claim group.true_light(depth) <= group.true_light(depth - 1)

  light_only_falls(group.samples, depth)
}

proof fn light_only_falls(samples: [ExactSample], depth: Int) {
  claim light_left(samples, depth) <= light_left(samples, depth - 1)

  if samples.size > 0 { light_only_falls(samples[..samples.size - 1], depth) }
}

proof fn all_light_is_left(samples: [ExactSample], depth: Int) {
  require depth < -max_key

  claim light_left(samples, depth) == denominator(samples)

  if samples.size > 0 { all_light_is_left(samples[..samples.size - 1], depth) }
}

spec fn bounds_for(summary: RowSummary) -> Bounds {
  Bounds {
    color: full * (summary.total_error.color + 1),
    opacity: summary.total_error.opacity + 1,
    brightness: summary.brightness,
  }
}

proof fn one_element_adds_its_color(curve: [Step], channel: Channel, depth: Int) {
  decreases depth + max_key + 1

  claim added_up_to([curve], channel, depth) == channel.of(color_up_to(curve, depth))

  if depth >= -max_key { one_element_adds_its_color(curve, channel, depth - 1) }
}

// The sizes of the steps up to a depth, added up.
spec fn swing_up_to(curve: [Step], channel: Channel, depth: Int) -> Int {
  claim 0 <= result <= swing(curve, channel)

  last = curve.last() else return 0
  if last.depth <= depth {
    swing(curve, channel)
  } else {
    swing_up_to(curve[..curve.size - 1], channel, depth)
  }
}

proof fn rise_counts_in_swing(curve: [Step], channel: Channel, depth: Int) {
  require is_curve(curve)

  claim swing_up_to(curve, channel, depth - 1) + rise(curve, channel, depth).abs()
    <= swing_up_to(curve, channel, depth)

  if curve.size > 0 {
    rise_counts_in_swing(curve[..curve.size - 1], channel, depth)
  }
}

proof fn one_element_moves_by_its_swing(group: Group, depth: Int) {
  require group.elements.size == 1, is_curve(group.elements[0])
  decreases depth + max_key + 1

  spec curve = group.elements[0]
  spec unit = denominator(group.samples)
  claim group.level(depth) == group.channel.of(color_up_to(curve, depth)) * unit
  claim group.moved(depth) <= swing_up_to(curve, group.channel, depth) * unit

  one_element_adds_its_color(curve, group.channel, depth)
  if depth >= -max_key {
    one_element_moves_by_its_swing(group, depth - 1)
    rise_counts_in_swing(curve, group.channel, depth)
    prove (group.level(depth) - group.level(depth - 1)).abs()
      == rise(curve, group.channel, depth).abs() * unit
  }
}

proof fn one_element_is_within(group: Group, summary: RowSummary) {
  require group.elements.size == 1, is_described_by(group.elements[0], group.samples, summary)

  claim group.is_within(bounds_for(summary))

  spec curve = group.elements[0]
  spec unit = denominator(group.samples)
  prove group.scale() == full * unit
  prove every depth in -max_key - 1..max_key + 1 {
    group.is_within_at(bounds_for(summary), depth)
  } by {
    one_element_moves_by_its_swing(group, depth)
    if depth < -max_key {
      curves.starts_clear(curve, depth)
      all_light_is_left(group.samples, depth)
    }

    prove group.light(depth) == passed(curve, depth) * unit
    prove group.true_level(depth) == full * emitted_up_to(group.samples, group.channel, depth)
  }
}
