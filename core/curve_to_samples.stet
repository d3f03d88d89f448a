// Turns a curve back into samples, for another deep compositor.

part proofs/curve_to_samples

import ./colors { Color, Opacity, full, max_level }
import ./curves { Step, is_curve, total }
import ./depths
import ./samples { FloatLight, Sample }

// The sample is at the step's depth, and is solid just if the step is.
pub spec fn is_sample_for(sample: Sample, step: Step) -> Bool {
  sample.depth == depths.depth_of(step.depth)
    and 0.0 <= sample.alpha <= 1.0
    and (sample.alpha == 1.0) == (step.color.opacity == full)
}

// Returns a sample for each step, such that compositing them gives the curve again. A float only
// has 24 bits, so that's exact for steps of less than 128 times white.
pub fn samples_of(curve: [Step]) -> List<Sample> {
  proved require is_curve(curve)

  claim result.size == curve.size
  claim every at, step in curve { is_sample_for(result[at], step) }

  // Each sample is worked out from what the ones before it really give, so no error builds up.
  var samples = List<Sample>(), light = FloatLight {}
  for at, step in curve {
    invariant samples.size == at and every i in 0..at { is_sample_for(samples[i], curve[i]) }
    invariant total(curve[..at]).is_solid() or has_blocked(light, total(curve[..at]).opacity)

    proof alpha_is_enough(light, total(curve[..at]).opacity, step.color.opacity)
    sample = if at < curve.size - 1 {
      sample_for(light, step, color_at_most)
    } else {
      sample_for(light, step, nearest_color)
    }

    light.add_behind(sample)
    samples.push(sample)
  }

  samples
}

// The sample that takes `light` to the step's color. `rule` chooses a float for each channel.
inline fn sample_for(light: FloatLight, step: Step, rule: pure fn(Gap) -> F32) -> Sample {
  Color { red, green, blue, opacity } = step.color
  unblocked = light.unblocked
  Sample {
    depth: depths.depth_of(step.depth),
    red: Gap { amount: light.red, wanted: F64(red), unblocked }.color_by(rule),
    green: Gap { amount: light.green, wanted: F64(green), unblocked }.color_by(rule),
    blue: Gap { amount: light.blue, wanted: F64(blue), unblocked }.color_by(rule),
    alpha: if step.color.is_solid() { 1.0 } else { alpha_for(light, opacity) },
  }
}

// The alpha that brings the opacity up to `opacity`. If it's already that to the nearest unit, this
// is 0, and not a tiny correction that might be negative.
fn alpha_for(light: FloatLight, opacity: Opacity) -> F32 {
  missing = F64(opacity) - (F64(full) - light.unblocked)
  if missing.abs() < 0.5 { 0.0 } else { F32(missing / light.unblocked) }
}

// A channel is at `amount`, and the next sample should make it round to `wanted`.
type Gap { amount: F64, wanted: F64, unblocked: F64 }

// As with alpha, a channel that already rounds to the right level gets 0.
inline fn Gap.color_by(self, rule: pure fn(Gap) -> F32) -> F32 {
  if @amount.round_half_even() == @wanted { 0.0 } else { rule(self) }
}

// This closes the gap, unless the color is too bright for a float to be that precise.
fn Gap.estimate(self) -> F32 { F32((@wanted - @amount) / @unblocked) }

// What the channel rounds to, once a sample with this color is behind it.
fn Gap.level_with(self, color: F32) -> F64 { (@amount + @unblocked * F64(color)).round_half_even() }

// Where no float is near enough, this falls short. If it went too far, the next sample would have
// to take light away.
fn color_at_most(gap: Gap) -> F32 {
  color = gap.estimate()
  if gap.level_with(color) <= gap.wanted { color } else { color.nextafter(-F32.infinity()) }
}

// The last sample has no next, so it may go too far, if that's nearer and stays within max_level.
fn nearest_color(gap: Gap) -> F32 {
  if gap.level_with(gap.estimate()) == gap.wanted { return gap.estimate() }

  below = color_at_most(gap)
  above = below.nextafter(F32.infinity())
  low = gap.level_with(below)
  high = gap.level_with(above)
  is_above_nearer = high <= F64(max_level) and high - gap.wanted < gap.wanted - low
  if low < -F64(max_level) or is_above_nearer { above } else { below }
}
