// Composites what `row.samples` gives, with the plain model.

import deepthin { Color, Limits, Row, Sample }
import random
import ../core/fixtures { any_limits, any_pixel, gray }
import ./helpers { packed, zero_limits }
import ./model { levels_of, true_color }

// Round numbers often add up to halfway between two units, which random floats hardly ever do.
fn any_round_pixel(edit rng: random.Rng) -> List<Sample> {
  most = 1 << rng.below(17)
  least = if rng.chance(0.2) { -most } else { 0 }
  List.filled_by(rng.below(6), _ => Sample {
    depth: F32(rng.below(8)),
    red: F32(rng.between(least, most)) / 2.0,
    green: F32(rng.between(least, most)) / 4.0,
    blue: if rng.chance(0.5) { 0.0 } else { F32(rng.between(least, most)) / 2.0 },
    alpha: F32([0.0, 0.0, 0.5, 1.0][rng.below(4)]),
  })
}

fn random_and_round_pixels(edit rng: random.Rng) -> List<List<Sample>> {
  List.filled_by(8, _ => any_pixel(edit rng)) + List.filled_by(8, _ => any_round_pixel(edit rng))
}

// Smoke, and then a wall or a glow that brings the color to within a float's spacing of the most
// that's allowed, up or down.
fn any_brightest_pixel(edit rng: random.Rng) -> List<Sample> {
  smoke = gray(1.0, 0.0, F32(rng.float() * 0.999))
  light = 65_535.0 * (1.0 - F64(smoke.alpha))
  level = F64(((1 << 36) - rng.below(1 << rng.below(14))) * [1, -1][rng.below(2)]) / light
  most = F32(level).nextafter(0.0)
  [smoke, gray(2.0, F32(level - F64(most)), 0.0), gray(2.0, most, F32(rng.below(2)))]
}

pub fn adds_light(sample: Sample) -> Bool {
  sample.red >= 0.0 and sample.green >= 0.0 and sample.blue >= 0.0
}

pub fn expect_samples_give_colors(row: Row, x: Int) {
  require 0 <= x < row.width()

  kept = row.samples(x)
  var before = Color {}
  for sample in kept {
    found = true_color(kept, sample.depth)
    color = row.flatten(x, sample.depth)
    expect is_near_as_float(found.red, color.red, before.red)
    expect is_near_as_float(found.green, color.green, before.green)
    expect is_near_as_float(found.blue, color.blue, before.blue)
    expect found.opacity == color.opacity
    before = found
  }
}

// It has to be exact unless the step is 128 times white or more.
fn is_near_as_float(found: Int, level: Int, before: Int) -> Bool {
  (found - level).abs() <= (level - before).abs() >> 23
}

// The last sample is as near as a float can be without passing 2^36 units. Any other is as near as
// it can be without being too bright.
pub fn expect_nearest_floats(row: Row, x: Int) {
  require 0 <= x < row.width()

  kept = row.samples(x)
  for at, sample in kept {
    color = row.flatten(x, sample.depth)
    found = levels_of(kept[..at + 1])
    darker = levels_of(kept[..at] + [nudged(sample, -F32.infinity())])
    brighter = levels_of(kept[..at] + [nudged(sample, F32.infinity())])
    for i, level in [color.red, color.green, color.blue] {
      if found[i] == level { continue }

      expect darker[i] < level < brighter[i]
      if at < kept.size - 1 {
        expect found[i] < level
      } else {
        allowed = [darker[i], found[i], brighter[i]].filter(other => other.abs() <= 1 << 36)
        expect allowed.has(found[i])
        expect allowed.all(other => (found[i] - level).abs() <= (other - level).abs())
      }
    }
  }
}

// Moves each of a sample's colors to the next float.
fn nudged(sample: Sample, toward: F32) -> Sample {
  Sample {
    ..sample,
    red: sample.red.nextafter(toward),
    green: sample.green.nextafter(toward),
    blue: sample.blue.nextafter(toward),
  }
}

test "the samples are in depth order, and end at the first solid surface" (seed: u64) {
  var rng = random.new(seed)
  pixels = List.filled_by(8, _ => any_pixel(edit rng))
  row = Row.unpack(packed(pixels, any_limits(edit rng)))
  for x, samples in pixels {
    kept = row.samples(x)
    for i in 1..kept.size {
      expect kept[i - 1].depth < kept[i].depth and kept[i - 1].alpha < 1.0
    }

    expect kept.all(k => 0.0 <= k.alpha <= 1.0 and samples.any(s => s.depth == k.depth))

    surface = samples.filter(s => s.alpha == 1.0).min_by(s => s.depth)?.depth
    expect kept.first_where(k => k.alpha == 1.0)?.depth == surface
  }
}

test "compositing the samples gives the row's colors" (seed: u64) {
  var rng = random.new(seed)
  pixels = List.filled_by(4, _ => any_pixel(edit rng))
  row = Row.unpack(packed(pixels, any_limits(edit rng)))
  for x in 0..row.width() { expect_samples_give_colors(row, x) }
}

test "no float would bring a pixel's samples nearer to its flattened color" (seed: u64) {
  var rng = random.new(seed)
  pixels = random_and_round_pixels(edit rng) + List.filled_by(8, _ => any_brightest_pixel(edit rng))
  row = Row.unpack(packed(pixels, any_limits(edit rng)))
  for x in 0..row.width() { expect_nearest_floats(row, x) }
}

test "a bright wall that's halfway between two units keeps its flattened color" {
  wall = [gray(1.0, each(256.5, 257.5, 1001.5, 20_001.5, -256.5), 1.0)]
  kept = Row.unpack(packed([wall], zero_limits)).samples(0)
  expect true_color(kept, 1.0) == true_color(wall, 1.0)
}

test "a bright wall comes back as the float that's nearest to the flattened color" {
  wall = Sample { depth: 2.0, red: 65_504.0, green: 0.0, blue: 0.0, alpha: 1.0 }
  row = Row.unpack(packed([[gray(1.0, 0.0, 0.009), wall]], Limits { color: 257, opacity: 257 }))
  kept = row.samples(0)
  expect row.flatten(0).red == 4_254_169_400
  expect kept[1].red == 65_554.65625 and true_color(kept, 2.0).red == 4_254_169_417
}

test "a bright surface behind the thickest smoke keeps its color" {
  smoke = List.filled_by(120, i => gray(F32(i), 0.01, 0.1))
  samples = smoke + [gray(300.0, 50_000.0, 1.0)]
  kept = Row.unpack(packed([samples], zero_limits)).samples(0)
  expect true_color(kept, 300.0) == true_color(samples, 300.0)
}

test "samples without a negative color don't come back with one" (seed: u64) {
  var rng = random.new(seed)
  pixels = random_and_round_pixels(edit rng).map(samples => samples.filter(adds_light))
  row = Row.unpack(packed(pixels, any_limits(edit rng)))
  for x in 0..row.width() { expect row.samples(x).all(adds_light) }
}

test "black smoke behind a very bright light doesn't come back negative" {
  // The two glows add up to a color that no single float can hold.
  pixel = [gray(1.0, 9000.0, 0.0), gray(1.0, F32(each(1..10)) / 10.0, 0.0), gray(2.0, 0.0, 0.5)]
  expect Row.unpack(packed([pixel], zero_limits)).samples(0).all(adds_light)
}

test "black smoke behind a light that's halfway between two units stays black" {
  pixel = [gray(1.0, each(256.5, 257.5, 1001.5), 0.0), gray(2.0, 0.0, 0.5)]
  expect Row.unpack(packed([pixel], zero_limits)).samples(0)[1].red == 0.0
}
