// Composites a pixel's samples into a curve.

part proofs/samples_to_curve

import ./colors { Color, full, max_level }
import ./compositing { composite, in_depth_order, true_color }
import ./curves { Step, color_up_to, is_curve }
import ./depths { Depth, key_of }
import ./samples { BadPixel, FloatLight, Sample, is_valid }

// The curve is solid just if a sample is, and then it ends at the depth of the nearest such sample.
pub spec fn ends_at_surface(curve: [Step], samples: [Sample]) -> Bool {
  if curve.last() is some(last) and last.color.opacity == full {
    depth = depths.depth_of(last.depth)
    (any sample in samples { sample.alpha == 1.0 and sample.depth == depth })
      and every sample in samples { sample.alpha != 1.0 or sample.depth >= depth }
  } else {
    every sample in samples { sample.alpha != 1.0 }
  }
}

pub spec fn is_at_depths_of_samples(curve: [Step], samples: [Sample]) -> Bool {
  every step in curve {
    any sample in samples { sample.depth == depths.depth_of(step.depth) }
  }
}

// Replaces `curve` with one that has a step for each depth, up to the first solid sample. Samples
// at the same depth are composited in the order given.
pub fn accumulate(samples: [Sample], edit curve: List<Step>) fails BadPixel {
  claim if succeeds { is_curve(curve) and curve.size <= samples.size }
  claim if succeeds {
    ends_at_surface(curve, samples) and is_at_depths_of_samples(curve, samples)
  }

  claim if succeeds {
    every depth: Depth {
      true_color(samples, depth) == color_up_to(curve, key_of(depth))
    }
  }

  claim if every sample in samples { is_valid(sample) } {
    succeeds
      or fails :too_bright and any sample in samples { true_color(samples, sample.depth) is none }
  } else {
    fails
  }

  claim never panics

  var is_sorted = true, previous = -F32.infinity()
  for at, sample in samples {
    invariant every i in 0..at { is_valid(samples[i]) }
    invariant at == 0 or previous == samples[at - 1].depth
    invariant if is_sorted { is_front_to_back(samples[..at]) }

    if sample.depth.is_nan() { fail :bad_depth(at) }
    if not (0.0 <= sample.alpha <= 1.0) { fail :bad_alpha(at) }
    if not (sample.red.is_finite() and sample.green.is_finite() and sample.blue.is_finite()) {
      fail :bad_color(at)
    }

    if sample.depth < previous { is_sorted = false }
    previous = sample.depth
  }

  if is_sorted {
    proof sorting_changes_nothing(samples)
    accumulate_sorted(samples, edit curve)
  } else {
    var sorted = copy samples
    sorted.sort_with((a, b) => a.depth < b.depth)
    proof stable_sorts_agree(sorted, in_depth_order(samples), samples, (a, b) => a.depth < b.depth)
    accumulate_sorted(sorted, edit curve)
  }
}

spec fn is_front_to_back(samples: [Sample]) -> Bool {
  every i in 1..samples.size { samples[i - 1].depth <= samples[i].depth }
}

fn accumulate_sorted(samples: [Sample], edit curve: List<Step>) fails BadPixel {
  proved require is_front_to_back(samples), every sample in samples { is_valid(sample) }

  claim if succeeds { is_curve(curve) and curve.size <= samples.size }
  claim if succeeds {
    ends_at_surface(curve, samples) and is_at_depths_of_samples(curve, samples)
  }

  claim if succeeds { follows_samples(curve, samples, samples.size) }
  claim succeeds
    or fails :too_bright
      and any sample in samples { composite(samples, sample.depth).color() is none }
  claim never panics

  curve.clear()
  prove every depth: Depth {
    if samples.is_empty() or depth < samples[0].depth {
      composite(samples, depth).color() == Color {}
    }
  } by {
    composite_stops(samples, 0, depth)
  }

  var light = FloatLight {}
  for at, sample in samples {
    invariant is_curve(curve) and curve.size <= at and is_at_depths_of_samples(curve, samples)
    invariant 0.0 <= light.unblocked <= F64(full)
    invariant every i in 0..at { samples[i].alpha != 1.0 }
    invariant if curve.last() is some(last) {
      last.color.opacity <= smoke_opacity(light.unblocked)
        and (at == samples.size or last.depth < key_of(samples[at].depth))
    }

    invariant identical(composite(samples[..at], F32.infinity()), layers_of(light, is_solid: false))
    invariant follows_samples(curve, samples, at)

    proof less_light_is_left(light.unblocked, sample.alpha)
    light.add_behind(sample)
    is_solid = sample.alpha == 1.0
    if not is_solid and at + 1 < samples.size and samples[at + 1].depth == sample.depth { continue }

    depth = key_of(sample.depth)
    proof composite_stops(samples, at + 1, sample.depth)
    step = Step { depth, color: rounded_color(light, is_solid) }
    proof next_step_follows(curve, step, samples, at)
    curve.push(step)
    if is_solid { return }
  }
}

fn rounded_color(light: FloatLight, is_solid: Bool) -> Color fails BadPixel {
  proved require 0.0 <= light.unblocked <= F64(full)

  claim if succeeds {
    layers_of(light, is_solid).color() == result
  } else {
    layers_of(light, is_solid).color() is none
  }

  // Thick smoke stops one short of solid, so that a surface behind it still has a step of its own.
  opacity = if is_solid { full } else { min(full - rounded_level(light.unblocked), full - 1) }
  Color {
    red: rounded_level(light.red),
    green: rounded_level(light.green),
    blue: rounded_level(light.blue),
    opacity,
  }
}

fn rounded_level(amount: F64) -> Int fails BadPixel {
  amount.round_half_even().to_int(-max_level, max_level) else fail :too_bright
}
