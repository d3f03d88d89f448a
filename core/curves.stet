// Turns a pixel's samples into a curve, which gives its accumulated color at every depth.

part proofs/curves

import ./colors { Color, Level, Opacity, full, max_level }
import ./compositing { composite, in_depth_order, true_color }
import ./depths { Depth, Key, key_of }

// One layer of a pixel. The color is premultiplied by alpha, and may be brighter than 1.
pub data Sample { depth: F32, red: F32, green: F32, blue: F32, alpha: F32 }

// It neither adds light nor blocks any. Some renderers write such a sample where they hit nothing.
internal fn Sample.is_clear(self) -> Bool {
  @red == 0.0 and @green == 0.0 and @blue == 0.0 and @alpha == 0.0
}

// A curve is a list of steps. It starts out clear, and has a step's color from that step's depth
// on.
pub data Step { depth: Key, color: Color }

// A sample is identified by its position in the list that the caller gave.
pub type BadPixel = bad_depth(Size) | bad_alpha(Size) | bad_color(Size) | too_bright

BadPixel is Shown {
  fn text(self) -> Text {
    match self {
      :bad_depth(at) => "the depth of sample {at} isn't a number"
      :bad_alpha(at) => "the alpha of sample {at} isn't between 0 and 1"
      :bad_color(at) => "the color of sample {at} isn't finite"
      :too_bright => "the color adds up to more than a million times white"
    }
  }
}

// Whether `back` can be the next step after `front`.
pub fn can_follow(front: Step, back: Step) -> Bool {
  front.depth < back.depth
    and front.color.opacity <= back.color.opacity
    and not front.color.is_solid()
}

// The steps are in depth order, their opacity never falls, and only the last can be solid.
pub spec fn is_curve(steps: [Step]) -> Bool {
  every i in 1..steps.size {
    steps[i - 1].depth < steps[i].depth
      and steps[i - 1].color.opacity <= steps[i].color.opacity
      and steps[i - 1].color.opacity < full
  }
}

// The color of the last step that isn't behind `depth`.
pub spec fn color_up_to(curve: [Step], depth: Int) -> Color {
  last = curve.last() else return Color {}
  if last.depth <= depth { last.color } else { color_up_to(curve[..curve.size - 1], depth) }
}

pub proof fn is_ordered(curve: [Step], front: Int, back: Int) {
  require is_curve(curve), 0 <= front < back < curve.size

  claim curve[front].depth < curve[back].depth
  claim curve[front].color.opacity <= curve[back].color.opacity

  if front + 1 < back { is_ordered(curve, front, back - 1) }
}

// A curve has at most one step for each depth.
pub const max_steps = 2 * depths.max_key + 1

pub proof fn has_room(curve: [Step]) {
  require is_curve(curve)

  claim curve.size <= max_steps
}

// Between two steps, a curve has the color of the one in front.
pub proof fn color_between(curve: [Step], count: Int, depth: Int) {
  require is_curve(curve), 0 <= count <= curve.size
  require count == 0 or curve[count - 1].depth <= depth
  require count == curve.size or depth < curve[count].depth

  claim color_up_to(curve, depth) == if count == 0 { Color {} } else { curve[count - 1].color }

  if count < curve.size { color_between(curve[..curve.size - 1], count, depth) }
}

// The color that has accumulated up to a depth, and at it.
pub fn color_at(curve: [Step], depth: Key) -> Color {
  claim if is_curve(curve) { result == color_up_to(curve, depth) }

  count = curve.partition_point(step => step.depth <= depth)
  total(curve[..count])
}

// The color of a whole curve, flattened.
pub fn total(curve: [Step]) -> Color {
  claim result == color_up_to(curve, depths.max_key)

  curve.last()?.color else Color {}
}

// What has been composited so far, in a Color's units but not yet rounded.
type Light { red: F64 = 0.0, green: F64 = 0.0, blue: F64 = 0.0, unblocked: F64 = F64(full) }

fn Light.add_behind(edit self, sample: Sample) {
  @red += @unblocked * F64(sample.red)
  @green += @unblocked * F64(sample.green)
  @blue += @unblocked * F64(sample.blue)
  @unblocked *= 1.0 - F64(sample.alpha)
}

fn Light.rounded(self, is_solid: Bool) -> Color fails BadPixel {
  proved require 0.0 <= @unblocked <= F64(full)

  claim if succeeds {
    @layers(is_solid).color() == result
  } else {
    @layers(is_solid).color() is none
  }

  // Thick smoke stops one short of solid, so that a surface behind it still has a step of its own.
  opacity = if is_solid { full } else { min(full - rounded_level(@unblocked), full - 1) }
  Color {
    red: rounded_level(@red),
    green: rounded_level(@green),
    blue: rounded_level(@blue),
    opacity,
  }
}

fn rounded_level(amount: F64) -> Int fails BadPixel {
  amount.round_half_even().to_int(-max_level, max_level) else fail :too_bright
}

pub spec fn is_valid(sample: Sample) -> Bool {
  not sample.depth.is_nan()
    and 0.0 <= sample.alpha <= 1.0
    and sample.red.is_finite()
    and sample.green.is_finite()
    and sample.blue.is_finite()
}

// The curve is solid just if a sample is, and then it ends at the depth of the nearest such sample.
pub spec fn ends_at_surface(curve: [Step], samples: [Sample]) -> Bool {
  if curve.last() is some(last) and last.color.opacity == full {
    depth = depths.depth_of(last.depth)
    (any sample in samples { sample.alpha == 1.0 and sample.depth == depth })
      and every sample in samples { sample.alpha != 1.0 or sample.depth >= depth }
  } else {
    every sample in samples { sample.alpha != 1.0 }
  }
}

pub spec fn has_depths_of(curve: [Step], samples: [Sample]) -> Bool {
  every step in curve {
    any sample in samples { sample.depth == depths.depth_of(step.depth) }
  }
}

// Replaces `curve` with one that has a step for each depth, up to the first solid sample. Samples
// at the same depth are composited in the order given.
pub fn accumulate(samples: [Sample], edit curve: List<Step>) fails BadPixel {
  claim if succeeds { is_curve(curve) and curve.size <= samples.size }
  claim if succeeds {
    ends_at_surface(curve, samples) and has_depths_of(curve, samples)
  }

  claim if succeeds {
    every depth: Depth {
      true_color(samples, depth) == color_up_to(curve, key_of(depth))
    }
  }

  claim if every sample in samples { is_valid(sample) } {
    succeeds
      or fails :too_bright and any sample in samples { true_color(samples, sample.depth) is none }
  } else {
    fails
  }

  claim never panics

  var is_sorted = true, previous = -F32.infinity()
  for at, sample in samples {
    invariant every i in 0..at { is_valid(samples[i]) }
    invariant at == 0 or previous == samples[at - 1].depth
    invariant if is_sorted { is_front_to_back(samples[..at]) }

    if sample.depth.is_nan() { fail :bad_depth(at) }
    if not (0.0 <= sample.alpha <= 1.0) { fail :bad_alpha(at) }
    if not (sample.red.is_finite() and sample.green.is_finite() and sample.blue.is_finite()) {
      fail :bad_color(at)
    }

    if sample.depth < previous { is_sorted = false }
    previous = sample.depth
  }

  if is_sorted {
    proof sorting_changes_nothing(samples)
    accumulate_sorted(samples, edit curve)
  } else {
    var sorted = copy samples
    sorted.sort_with((a, b) => a.depth < b.depth)
    proof stable_sorts_agree(sorted, in_depth_order(samples), samples, (a, b) => a.depth < b.depth)
    accumulate_sorted(sorted, edit curve)
  }
}

spec fn is_front_to_back(samples: [Sample]) -> Bool {
  every i in 1..samples.size { samples[i - 1].depth <= samples[i].depth }
}

fn accumulate_sorted(samples: [Sample], edit curve: List<Step>) fails BadPixel {
  proved require is_front_to_back(samples), every sample in samples { is_valid(sample) }

  claim if succeeds { is_curve(curve) and curve.size <= samples.size }
  claim if succeeds {
    ends_at_surface(curve, samples) and has_depths_of(curve, samples)
  }

  claim if succeeds { follows_samples(curve, samples, samples.size) }
  claim succeeds
    or fails :too_bright
      and any sample in samples { composite(samples, sample.depth).color() is none }
  claim never panics

  curve.clear()
  prove every depth: Depth {
    if samples.is_empty() or depth < samples[0].depth {
      composite(samples, depth).color() == Color {}
    }
  } by {
    composite_stops(samples, 0, depth)
  }

  var light = Light {}
  for at, sample in samples {
    invariant is_curve(curve) and curve.size <= at and has_depths_of(curve, samples)
    invariant 0.0 <= light.unblocked <= F64(full)
    invariant every i in 0..at { samples[i].alpha != 1.0 }
    invariant if curve.last() is some(last) {
      last.color.opacity <= smoke_opacity(light.unblocked)
        and (at == samples.size or last.depth < key_of(samples[at].depth))
    }

    invariant identical(composite(samples[..at], F32.infinity()), light.layers(is_solid: false))
    invariant follows_samples(curve, samples, at)

    proof less_light_is_left(light.unblocked, sample.alpha)
    light.add_behind(sample)
    is_solid = sample.alpha == 1.0
    if not is_solid and at + 1 < samples.size and samples[at + 1].depth == sample.depth { continue }

    depth = key_of(sample.depth)
    proof composite_stops(samples, at + 1, sample.depth)
    step = Step { depth, color: light.rounded(is_solid) }
    proof next_step_follows(curve, step, samples, at)
    curve.push(step)
    if is_solid { return }
  }
}

// The sample is at the step's depth, and is solid just if the step is.
pub spec fn is_sample_for(sample: Sample, step: Step) -> Bool {
  sample.depth == depths.depth_of(step.depth)
    and 0.0 <= sample.alpha <= 1.0
    and (sample.alpha == 1.0) == (step.color.opacity == full)
}

// Returns a sample for each step, such that compositing them gives the curve again. A float only
// has 24 bits, so that's exact for steps of less than 128 times white.
pub fn samples_of(curve: [Step]) -> List<Sample> {
  proved require is_curve(curve)

  claim result.size == curve.size
  claim every at, step in curve { is_sample_for(result[at], step) }

  // Each sample is worked out from what the ones before it really give, so no error builds up.
  var samples = List<Sample>(), light = Light {}
  for at, step in curve {
    invariant samples.size == at and every i in 0..at { is_sample_for(samples[i], curve[i]) }
    invariant total(curve[..at]).is_solid() or light.has_blocked(total(curve[..at]).opacity)

    color = step.color
    is_last = at == curve.size - 1
    proof alpha_is_enough(light, total(curve[..at]).opacity, color.opacity)
    sample = Sample {
      depth: depths.depth_of(step.depth),
      red: light.color_for(color.red, light.red, is_last),
      green: light.color_for(color.green, light.green, is_last),
      blue: light.color_for(color.blue, light.blue, is_last),
      alpha: if color.is_solid() { 1.0 } else { light.alpha_for(color.opacity) },
    }

    light.add_behind(sample)
    samples.push(sample)
  }

  samples
}

// The alpha that brings the opacity up to `opacity`. If it's already that to the nearest unit, this
// is 0, and not a tiny correction that might be negative.
fn Light.alpha_for(self, opacity: Opacity) -> F32 {
  missing = F64(opacity) - (F64(full) - @unblocked)
  if missing.abs() < 0.5 { 0.0 } else { F32(missing / @unblocked) }
}

// What a sample has to hold for a channel that's at `amount` to round to `level`, or 0 if it
// already does. Where no float is near enough, this falls short. If it went too far, the next
// sample would have to take light away. The last has no next, so it takes the nearer float that
// stays within max_level.
fn Light.color_for(self, level: Level, amount: F64, is_last: Bool) -> F32 {
  wanted = F64(level)
  if amount.round_half_even() == wanted { return 0.0 }

  nearest = F32((wanted - amount) / @unblocked)
  reached = @level_with(nearest, amount)
  if reached == wanted { return nearest }

  below = if reached < wanted { nearest } else { nearest.nextafter(-F32.infinity()) }
  if not is_last { return below }

  above = below.nextafter(F32.infinity())
  low = @level_with(below, amount)
  high = @level_with(above, amount)
  if low < -F64(max_level) { return above }
  if high > F64(max_level) { return below }
  if high - wanted < wanted - low { above } else { below }
}

// What a channel that's at `amount` rounds to, once a sample with this color is behind it.
fn Light.level_with(self, color: F32, amount: F64) -> F64 {
  (amount + @unblocked * F64(color)).round_half_even()
}
