// Compares packed rows with the plain model.

import big { Integer }
import deepthin { Limits, Row, Sample, flatten_row, full }
import random
import ../core/fixtures { any_limits, any_pixel, gray }
import ./helpers { packed, zero_limits }
import ./model { depths_to_try, true_color }
import ./samples

fn expect_within_limits(pixels: [List<Sample>], limits: Limits) {
  row = Row.unpack(packed(pixels, limits))
  expect row.limits == limits
  expect_near_samples(row, pixels, limits)
}

pub fn expect_near_samples(row: Row, pixels: [List<Sample>], limits: Limits) {
  expect row.width() == pixels.size
  for x, samples in pixels {
    for depth in depths_to_try(samples) {
      found = row.flatten(x, depth)
      truth = true_color(samples, depth)
      expect (found.red - truth.red).abs() <= limits.color
      expect (found.green - truth.green).abs() <= limits.color
      expect (found.blue - truth.blue).abs() <= limits.color
      expect (found.opacity - truth.opacity).abs() <= limits.opacity
      expect (found.opacity == full) == samples.any(s => s.alpha == 1.0 and s.depth <= depth)
    }
  }
}

test "at every depth, the color is within the limits, and solid just where it was" (seed: u64) {
  var rng = random.new(seed)
  limits = any_limits(edit rng)
  expect_within_limits(List.filled_by(3, _ => any_pixel(edit rng, max_samples: 24)), limits)
}

test "a row reads back on every grid, up to the largest limits" {
  // The color swings from a million times white to its negative, so any limit leaves rounded steps.
  swings = [gray(1.0, 1e6, 0.0), gray(2.0, -2e6, 0.25), gray(3.0, 2.6e6, 0.5), gray(4.0, -3.0, 1.0)]
  smoke = List.filled_by(6, i => gray(F32(i), 0.1, 0.3))
  limit = (1 << each(0..=36)) - each(0, 1)
  expect_within_limits([swings, smoke, swings], Limits { color: limit, opacity: min(limit, full) })
}

test "the flattened color is unchanged" (seed: u64) {
  var rng = random.new(seed)
  pixels = List.filled_by(8, _ => any_pixel(edit rng))
  expect flatten_row(packed(pixels, any_limits(edit rng)))
    == pixels.map(samples => true_color(samples, F32.infinity()))
}

test "a packed row flattens as an unpacked one does" (seed: u64) {
  var rng = random.new(seed)
  bytes = packed(List.filled_by(8, _ => any_pixel(edit rng)), any_limits(edit rng))
  row = Row.unpack(bytes)
  depth = F32(rng.between(-2, 20))
  expect flatten_row(bytes, depth) == List.filled_by(8, x => row.flatten(x, depth))
}

// Any F32 is a whole number of 2^-149ths.
fn in_smallest_parts(number: F32) -> Integer {
  Integer.from_float(F64(number) * F64(2).powi(149)) else panic("test samples are finite")
}

fn is_within_one(units: Int, amount: Integer, scale: Integer) -> Bool {
  scale.mul_int(units).sub(amount.mul_int(65_535)).abs().compare(scale) <= 0
}

// The proof of the total errors takes this as a condition.
test "a packed color is within 1 of the samples composited in exact fractions" (seed: u64) {
  var rng = random.new(seed)
  samples = any_pixel(edit rng).sorted_by(sample => sample.depth)
  row = Row.unpack(packed([samples], zero_limits))

  one = in_smallest_parts(1.0)
  var red = Integer.from_int(0), light = Integer.from_int(1), scale = Integer.from_int(1)
  for at, sample in samples {
    red = red.mul(one).add(light.mul(in_smallest_parts(sample.red)))
    light = light.mul(one.sub(in_smallest_parts(sample.alpha)))
    scale = scale.mul(one)
    if samples.get(at + 1)?.depth == sample.depth { continue }

    color = row.flatten(0, sample.depth)
    expect is_within_one(color.red, red, scale)
      and is_within_one(full - color.opacity, light, scale)
  }
}
