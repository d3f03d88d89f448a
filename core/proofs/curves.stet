// Why `accumulate` gives the samples' true color at every depth, and an opacity that never falls.

part of curves

// The opacity of a step that isn't solid.
spec fn smoke_opacity(unblocked: F64) -> Int {
  min(full - (unblocked.round_half_even().to_int() else 0), full - 1)
}

proof fn less_light_is_left(unblocked: F64, alpha: F32) {
  require 0.0 <= unblocked <= F64(full), 0.0 <= alpha <= 1.0

  spec left = unblocked * (1.0 - F64(alpha))
  claim 0.0 <= left <= unblocked
  claim smoke_opacity(unblocked) <= smoke_opacity(left)

  prove 0.0 <= left.round_half_even() <= unblocked.round_half_even() <= F64(full)
  truncating_keeps_order(left.round_half_even(), unblocked.round_half_even())
}

proof fn truncating_keeps_order(low: F64, high: F64) {
  require 0.0 <= low <= high <= F64(full)

  claim low.to_int() is some(a) and high.to_int() is some(b) and 0 <= a <= b <= full
}

proof fn sorting_changes_nothing(samples: [Sample]) {
  require is_front_to_back(samples), every sample in samples { is_valid(sample) }

  claim identical(in_depth_order(samples), samples)
}

spec fn Light.layers(self, is_solid: Bool) -> compositing.Layers {
  compositing.Layers { red: @red, green: @green, blue: @blue, light: @unblocked, is_solid }
}

// The curve has the samples' color at each depth in front of sample `end`.
spec fn follows_samples(curve: [Step], samples: [Sample], end: Int) -> Bool {
  0 <= end <= samples.size and every depth: Depth {
    if end == samples.size or depth < samples[end].depth {
      composite(samples, depth).color() == color_up_to(curve, key_of(depth))
    }
  }
}

// The color up to a depth is that of the first `count` samples, if the next is hidden or behind it.
proof fn composite_stops(samples: [Sample], count: Int, depth: Depth) {
  require is_front_to_back(samples), 0 <= count <= samples.size
  decreases samples.size

  spec front = composite(samples[..count], F32.infinity())
  claim if (count == 0 or samples[count - 1].depth <= depth)
      and (count == samples.size or depth < samples[count].depth or front.is_solid) {
    identical(composite(samples, depth), front)
  }

  if samples.size > 0 {
    composite_stops(samples[..samples.size - 1], min(count, samples.size - 1), depth)
  }
}

proof fn next_step_follows(curve: [Step], step: Step, samples: [Sample], at: Int) {
  spec layers = composite(samples[..at + 1], F32.infinity())

  require is_front_to_back(samples), 0 <= at < samples.size, follows_samples(curve, samples, at)
  require not samples[at].depth.is_nan(),
    step.depth == key_of(samples[at].depth),
    layers.color() == step.color

  claim follows_samples(
    curve + [step],
    samples,
    if layers.is_solid { samples.size } else { at + 1 },
  )

  prove every depth: Depth {
    if layers.is_solid or at + 1 == samples.size or depth < samples[at + 1].depth {
      composite(samples, depth).color() == color_up_to(curve + [step], key_of(depth))
    }
  } by {
    composite_stops(samples, at + 1, depth)
  }
}

pub proof fn starts_clear(curve: [Step], depth: Int) {
  require depth < -depths.max_key

  claim color_up_to(curve, depth) == Color {}
}

pub proof fn solid_from_surface(curve: [Step], samples: [Sample], depth: Depth) {
  require is_curve(curve), ends_at_surface(curve, samples)

  claim (color_up_to(curve, key_of(depth)).opacity == full)
    == any sample in samples { sample.alpha == 1.0 and sample.depth <= depth }
}

spec fn Light.has_blocked(self, opacity: Opacity) -> Bool {
  (F64(opacity) - (F64(full) - @unblocked)).abs() < 0.5
}

proof fn alpha_is_enough(light: Light, before: Opacity, opacity: Opacity) {
  require light.has_blocked(before), before <= opacity

  spec alpha = light.alpha_for(opacity)
  claim if opacity < full { 0.0 <= alpha < 1.0 }
  claim if opacity < full {
    Light { ..light, unblocked: light.unblocked * (1.0 - F64(alpha)) }.has_blocked(opacity)
  }

  spec missing = F64(opacity) - (F64(full) - light.unblocked)
  if opacity < full and missing.abs() >= 0.5 {
    rounding_is_small(light.unblocked, F64(opacity))
  } else if opacity < full {
    prove light.unblocked * (1.0 - F64(alpha)) == light.unblocked
  }
}

proof fn rounding_is_small(unblocked: F64, opacity: F64) {
  require 0.25 <= unblocked <= 65_536.0, 0.0 <= opacity <= 65_534.0

  spec alpha = F32((opacity - (65_535.0 - unblocked)) / unblocked)
  claim (opacity - (65_535.0 - unblocked * (1.0 - F64(alpha)))).abs() <= 0.1
}
