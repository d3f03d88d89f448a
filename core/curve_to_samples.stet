// Turns a curve back into samples, for another deep compositor.

part proofs/curve_to_samples

import ./colors { Level, Opacity, full, max_level }
import ./curves { Step, is_curve, total }
import ./depths
import ./samples { FloatLight, Sample }

// The sample is at the step's depth, and is solid just if the step is.
pub spec fn is_sample_for(sample: Sample, step: Step) -> Bool {
  sample.depth == depths.depth_of(step.depth)
    and 0.0 <= sample.alpha <= 1.0
    and (sample.alpha == 1.0) == (step.color.opacity == full)
}

// Returns a sample for each step, such that compositing them gives the curve again. A float only
// has 24 bits, so that's exact for steps of less than 128 times white.
pub fn samples_of(curve: [Step]) -> List<Sample> {
  proved require is_curve(curve)

  claim result.size == curve.size
  claim every at, step in curve { is_sample_for(result[at], step) }

  // Each sample is worked out from what the ones before it really give, so no error builds up.
  var samples = List<Sample>(), light = FloatLight {}
  for at, step in curve {
    invariant samples.size == at and every i in 0..at { is_sample_for(samples[i], curve[i]) }
    invariant total(curve[..at]).is_solid() or has_blocked(light, total(curve[..at]).opacity)

    color = step.color
    is_last = at == curve.size - 1
    proof alpha_is_enough(light, total(curve[..at]).opacity, color.opacity)
    sample = Sample {
      depth: depths.depth_of(step.depth),
      red: color_for(light, color.red, light.red, is_last),
      green: color_for(light, color.green, light.green, is_last),
      blue: color_for(light, color.blue, light.blue, is_last),
      alpha: if color.is_solid() { 1.0 } else { alpha_for(light, color.opacity) },
    }

    light.add_behind(sample)
    samples.push(sample)
  }

  samples
}

// The alpha that brings the opacity up to `opacity`. If it's already that to the nearest unit, this
// is 0, and not a tiny correction that might be negative.
fn alpha_for(light: FloatLight, opacity: Opacity) -> F32 {
  missing = F64(opacity) - (F64(full) - light.unblocked)
  if missing.abs() < 0.5 { 0.0 } else { F32(missing / light.unblocked) }
}

// What a sample has to hold for a channel that's at `amount` to round to `level`, or 0 if it
// already does. Where no float is near enough, this falls short. If it went too far, the next
// sample would have to take light away. The last has no next, so it takes the nearer float that
// stays within max_level.
fn color_for(light: FloatLight, level: Level, amount: F64, is_last: Bool) -> F32 {
  wanted = F64(level)
  if amount.round_half_even() == wanted { return 0.0 }

  nearest = F32((wanted - amount) / light.unblocked)
  reached = level_with(light, nearest, amount)
  if reached == wanted { return nearest }

  below = if reached < wanted { nearest } else { nearest.nextafter(-F32.infinity()) }
  if not is_last { return below }

  above = below.nextafter(F32.infinity())
  low = level_with(light, below, amount)
  high = level_with(light, above, amount)
  if low < -F64(max_level) { return above }
  if high > F64(max_level) { return below }
  if high - wanted < wanted - low { above } else { below }
}

// What a channel that's at `amount` rounds to, once a sample with this color is behind it.
fn level_with(light: FloatLight, color: F32, amount: F64) -> F64 {
  (amount + light.unblocked * F64(color)).round_half_even()
}
