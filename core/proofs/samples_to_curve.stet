// Why `accumulate` gives the samples' true color at every depth, and an opacity that never falls.

part of samples_to_curve

// The opacity of a step that isn't solid.
spec fn smoke_opacity(unblocked: F64) -> Int {
  min(full - (unblocked.round_half_even().to_int() else 0), full - 1)
}

proof fn less_light_is_left(unblocked: F64, alpha: F32) {
  require 0.0 <= unblocked <= F64(full), 0.0 <= alpha <= 1.0

  spec left = unblocked * (1.0 - F64(alpha))
  claim 0.0 <= left <= unblocked
  claim smoke_opacity(unblocked) <= smoke_opacity(left)

  prove 0.0 <= left.round_half_even() <= unblocked.round_half_even() <= F64(full)
  truncating_keeps_order(left.round_half_even(), unblocked.round_half_even())
}

proof fn truncating_keeps_order(low: F64, high: F64) {
  require 0.0 <= low <= high <= F64(full)

  claim low.to_int() is some(a) and high.to_int() is some(b) and 0 <= a <= b <= full
}

proof fn sorting_changes_nothing(samples: [Sample]) {
  require is_front_to_back(samples), every sample in samples { is_valid(sample) }

  claim identical(in_depth_order(samples), samples)
}

spec fn layers_of(light: FloatLight, is_solid: Bool) -> compositing.Layers {
  compositing.Layers {
    red: light.red,
    green: light.green,
    blue: light.blue,
    light: light.unblocked,
    is_solid,
  }
}

// The curve has the samples' color at each depth in front of sample `end`.
spec fn follows_samples(curve: [Step], samples: [Sample], end: Int) -> Bool {
  0 <= end <= samples.size and every depth: Depth {
    if end == samples.size or depth < samples[end].depth {
      composite(samples, depth).color() == color_up_to(curve, key_of(depth))
    }
  }
}

// The color up to a depth is that of the first `count` samples, if the next is hidden or behind it.
proof fn composite_stops(samples: [Sample], count: Int, depth: Depth) {
  require is_front_to_back(samples), 0 <= count <= samples.size
  decreases samples.size

  spec front = composite(samples[..count], F32.infinity())
  claim if (count == 0 or samples[count - 1].depth <= depth)
      and (count == samples.size or depth < samples[count].depth or front.is_solid) {
    identical(composite(samples, depth), front)
  }

  if samples.size > 0 {
    composite_stops(samples[..samples.size - 1], min(count, samples.size - 1), depth)
  }
}

proof fn next_step_follows(curve: [Step], step: Step, samples: [Sample], at: Int) {
  spec layers = composite(samples[..at + 1], F32.infinity())

  require is_front_to_back(samples), 0 <= at < samples.size, follows_samples(curve, samples, at)
  require not samples[at].depth.is_nan(),
    step.depth == key_of(samples[at].depth),
    layers.color() == step.color

  claim follows_samples(
    curve + [step],
    samples,
    if layers.is_solid { samples.size } else { at + 1 },
  )

  prove every depth: Depth {
    if layers.is_solid or at + 1 == samples.size or depth < samples[at + 1].depth {
      composite(samples, depth).color() == color_up_to(curve + [step], key_of(depth))
    }
  } by {
    composite_stops(samples, at + 1, depth)
  }
}

pub proof fn solid_from_surface(curve: [Step], samples: [Sample], depth: Depth) {
  require is_curve(curve), ends_at_surface(curve, samples)

  claim (color_up_to(curve, key_of(depth)).opacity == full)
    == any sample in samples { sample.alpha == 1.0 and sample.depth <= depth }
}
