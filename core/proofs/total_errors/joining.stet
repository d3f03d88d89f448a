// How the errors of two groups add up when they're merged.

part of proved

spec fn Group.joined(self, back: Group) -> Group {
  Group { elements: @elements + back.elements, samples: @samples + back.samples, channel: @channel }
}

spec fn Bounds.joined(self, other: Bounds) -> Bounds {
  Bounds {
    color: @color + other.color + @brightness * other.opacity + other.brightness * @opacity,
    opacity: @opacity + other.opacity,
    brightness: @brightness + other.brightness,
  }
}

// Compositing two lists of samples together is the same as merging their exact curves.
proof fn renders_merge_as_curves(
  front: [ExactSample],
  back: [ExactSample],
  channel: Channel,
  depth: Int,
) {
  claim denominator(front + back) == denominator(front) * denominator(back)
  claim light_left(front + back, depth) == light_left(front, depth) * light_left(back, depth)
  claim emitted_at(front + back, channel, depth)
    == emitted_at(front, channel, depth) * light_left(back, depth - 1)
      + emitted_at(back, channel, depth) * light_left(front, depth)

  if back.size > 0 {
    renders_merge_as_curves(front, back[..back.size - 1], channel, depth)
  }
}

spec fn can_join(front: Group, back: Group) -> Bool {
  back.elements.size == 1 and back.channel == front.channel
}

proof fn lights_multiply(front: Group, back: Group, depth: Int) {
  require can_join(front, back)

  spec both = front.joined(back)
  claim both.scale() == front.scale() * back.scale()
  claim both.light(depth) == front.light(depth) * back.light(depth)
  claim both.true_light(depth) == front.true_light(depth) * back.true_light(depth)

  renders_merge_as_curves(front.samples, back.samples, front.channel, depth)
  prove let_through(both.elements, depth)
    == let_through(front.elements, depth) * let_through(back.elements, depth)
}

spec fn Group.rise(self, depth: Int) -> Int { @level(depth) - @level(depth - 1) }

spec fn Group.true_rise(self, depth: Int) -> Int { @true_level(depth) - @true_level(depth - 1) }

proof fn rises_are_dimmed(front: Group, back: Group, depth: Int) {
  require can_join(front, back), depth >= -max_key

  spec both = front.joined(back)
  claim both.rise(depth)
    == front.rise(depth) * back.light(depth - 1) + back.rise(depth) * front.light(depth)
  claim both.true_rise(depth)
    == front.true_rise(depth) * back.true_light(depth - 1)
      + back.true_rise(depth) * front.true_light(depth)

  spec channel = front.channel
  renders_merge_as_curves(front.samples, back.samples, channel, depth)
  rise_is_what_is_added(front, depth)
  rise_is_what_is_added(back, depth)
  rise_is_what_is_added(both, depth)
  prove added_at(both.elements, channel, depth)
    == added_at(front.elements, channel, depth) * let_through(back.elements, depth - 1)
      + added_at(back.elements, channel, depth) * let_through(front.elements, depth)
}

proof fn rise_is_what_is_added(group: Group, depth: Int) {
  require depth >= -max_key

  claim group.rise(depth)
    == added_at(group.elements, group.channel, depth) * denominator(group.samples)
  claim group.true_rise(depth)
    == emitted_at(group.samples, group.channel, depth) * full.power(group.elements.size)
}

spec fn Group.error(self, depth: Int) -> Int { @level(depth) - @true_level(depth) }

proof fn product_is_bounded(a: Int, b: Int, most_a: Int, most_b: Int) {
  require a.abs() <= most_a, b.abs() <= most_b

  claim (a * b).abs() <= most_a * most_b
}

// What one group's step adds to the error that's carried. `other` dims it by its light at `seen`.
proof fn step_adds_error(
  group: Group,
  other: Group,
  bounds: Bounds,
  others: Bounds,
  depth: Int,
  seen: Int,
) {
  require group.is_within_at(bounds, depth - 1), other.is_within_at(others, seen), depth >= -max_key

  spec fall = other.true_light(seen - 1) - other.true_light(seen)
  spec added = group.rise(depth) * other.light(seen)
    - group.true_rise(depth) * other.true_light(seen)
    - group.error(depth) * other.true_light(seen)
    + group.error(depth - 1) * other.true_light(seen - 1)
  claim full * full * added.abs()
    <= bounds.color * group.scale() * fall
      + full * (group.moved(depth) - group.moved(depth - 1)) * others.opacity * other.scale()

  spec light_error = other.light(seen) - other.true_light(seen)
  true_light_only_falls(other, seen)

  // The step is dimmed wrongly, and the error in front of it is kept as far as the light falls.
  prove added == group.rise(depth) * light_error + group.error(depth - 1) * fall
  product_is_bounded(
    group.rise(depth),
    full * light_error,
    group.moved(depth) - group.moved(depth - 1),
    others.opacity * other.scale(),
  )
  product_is_bounded(full * full * group.error(depth - 1), fall, bounds.color * group.scale(), fall)
}

// The error of the two together, besides each group's present error, dimmed by the other.
spec fn carried_error(front: Group, back: Group, depth: Int) -> Int {
  front.joined(back).error(depth)
    - front.error(depth) * back.true_light(depth - 1)
    - back.error(depth) * front.true_light(depth)
}

// A group's own error can only be carried by the share of the light that the other has blocked.
spec fn most_carried(
  group: Group,
  other: Group,
  bounds: Bounds,
  others: Bounds,
  depth: Int,
  seen: Int,
) -> Int {
  bounds.color * group.scale() * (other.scale() - other.true_light(seen))
    + full * group.moved(depth) * others.opacity * other.scale()
}

proof fn carried_error_is_bounded(
  front: Group,
  back: Group,
  fronts: Bounds,
  backs: Bounds,
  depth: Int,
) {
  require can_join(front, back),
    front.is_within(fronts),
    back.is_within(backs),
    -max_key - 1 <= depth <= max_key
  decreases depth + max_key + 1

  claim full * full * carried_error(front, back, depth).abs()
    <= most_carried(front, back, fronts, backs, depth, depth - 1)
      + most_carried(back, front, backs, fronts, depth, depth)

  prove front.is_within_at(fronts, depth) and back.is_within_at(backs, depth)

  if depth >= -max_key {
    carried_error_is_bounded(front, back, fronts, backs, depth - 1)
    rises_are_dimmed(front, back, depth)
    step_adds_error(front, back, fronts, backs, depth, depth - 1)
    step_adds_error(back, front, backs, fronts, depth, depth)
  } else {
    prove front.error(depth) == 0
      and back.error(depth) == 0
      and front.joined(back).error(depth) == 0

    // Nothing is carried yet, and neither group's bound is negative.
    prove most_carried(front, back, fronts, backs, depth, depth - 1) >= 0
    prove most_carried(back, front, backs, fronts, depth, depth) >= 0
  }
}

proof fn share_of_error(
  group: Group,
  other: Group,
  bounds: Bounds,
  others: Bounds,
  depth: Int,
  seen: Int,
) {
  require group.is_within_at(bounds, depth), other.is_within_at(others, depth)

  claim most_carried(group, other, bounds, others, depth, seen)
      + full * full * (group.error(depth) * other.true_light(seen)).abs()
    <= (bounds.color + bounds.brightness * others.opacity) * group.scale() * other.scale()

  product_is_bounded(
    full * full * group.error(depth),
    other.true_light(seen),
    bounds.color * group.scale(),
    other.true_light(seen),
  )
  product_is_bounded(
    full * group.moved(depth),
    others.opacity * other.scale(),
    bounds.brightness * group.scale(),
    others.opacity * other.scale(),
  )
}

proof fn dimming_moves_no_further(front: Group, back: Group, depth: Int) {
  require can_join(front, back)
  decreases depth + max_key + 1

  claim front.joined(back).moved(depth)
    <= front.moved(depth) * back.scale() + back.moved(depth) * front.scale()

  if depth >= -max_key {
    dimming_moves_no_further(front, back, depth - 1)
    rises_are_dimmed(front, back, depth)
    product_is_bounded(
      front.rise(depth),
      back.light(depth - 1),
      front.moved(depth) - front.moved(depth - 1),
      back.scale(),
    )
    product_is_bounded(
      back.rise(depth),
      front.light(depth),
      back.moved(depth) - back.moved(depth - 1),
      front.scale(),
    )
  }
}

proof fn opacity_errors_add(front: Group, back: Group, fronts: Bounds, backs: Bounds, depth: Int) {
  require can_join(front, back), front.is_within_at(fronts, depth), back.is_within_at(backs, depth)

  spec both = front.joined(back)
  claim full * (both.light(depth) - both.true_light(depth)).abs()
    <= (fronts.opacity + backs.opacity) * both.scale()

  lights_multiply(front, back, depth)
  product_is_bounded(
    full * (front.light(depth) - front.true_light(depth)),
    back.light(depth),
    fronts.opacity * front.scale(),
    back.scale(),
  )
  product_is_bounded(
    full * (back.light(depth) - back.true_light(depth)),
    front.true_light(depth),
    backs.opacity * back.scale(),
    front.scale(),
  )
}

proof fn joining_adds_errors(front: Group, back: Group, fronts: Bounds, backs: Bounds) {
  require can_join(front, back), front.is_within(fronts), back.is_within(backs)

  spec both = front.joined(back)
  claim both.is_within(fronts.joined(backs))

  prove every depth in -max_key - 1..max_key + 1 {
    both.is_within_at(fronts.joined(backs), depth)
  } by {
    lights_multiply(front, back, depth)
    opacity_errors_add(front, back, fronts, backs, depth)
    prove full * full * both.error(depth).abs() <= fronts.joined(backs).color * both.scale() by {
      carried_error_is_bounded(front, back, fronts, backs, depth)
      share_of_error(front, back, fronts, backs, depth, depth - 1)
      share_of_error(back, front, backs, fronts, depth, depth)
    }

    prove full * both.moved(depth) <= (fronts.brightness + backs.brightness) * both.scale() by {
      dimming_moves_no_further(front, back, depth)
    }
  }
}
