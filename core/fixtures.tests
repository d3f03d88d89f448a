// Makes pixels and rows for the tests.

import random
import ./colors { Limits }
import ./curves { Step }
import ./damage { add_checksum }
import ./samples { Sample }
import ./samples_to_curve { accumulate }
import /tests/helpers { one_percent, packed }

pub fn gray(depth: F32, level: F32, alpha: F32) -> Sample {
  Sample { depth, red: level, green: level, blue: level, alpha }
}

pub fn sample(depth: F32, red: F32, green: F32, blue: F32, alpha: F32) -> Sample {
  Sample { depth, red, green, blue, alpha }
}

pub fn glow(depth: F32, red: F32) -> Sample { sample(depth, red, 0.0, 0.0, 0.0) }

pub fn curve_of(samples: [Sample]) -> List<Step> {
  var curve = List<Step>()
  accumulate(samples, edit curve)
  curve
}

// A row with smoke, nothing, smoke in front of a wall, and a wall alone.
pub fn smoky_row() -> List<u8> {
  smoke = List.filled_by(30, i => gray(1.0 + F32(i) / 8.0, 0.004, 0.005))
  packed([smoke, [], smoke + [gray(9.0, 0.5, 1.0)], [gray(9.1, 0.5, 1.0)]], one_percent)
}

// Gives forged bytes a good checksum.
pub fn sealed(body: [u8]) -> List<u8> {
  var row = copy body
  add_checksum(edit row)
  row
}

// Returns valid samples that are unsorted and often tied. A pixel may be faint or thick, very
// bright or negative, and have several solid samples or none.
pub fn any_pixel(edit rng: random.Rng, max_samples: Int = 40) -> List<Sample> {
  thickness = [0.0, 0.0001, 0.01, 0.1, 0.999][rng.below(5)]
  brightness = [0.0, 0.0001, 0.01, 0.1, 1.0, 10_000.0][rng.below(6)]
  offset = if rng.chance(0.2) { 0.5 } else { 0.0 }
  solid_share = [0.0, 0.05][rng.below(2)]
  List.filled_by(rng.below(max_samples + 1), _ => Sample {
    depth: any_depth(edit rng),
    red: F32((rng.float() - offset) * brightness),
    green: F32((rng.float() - offset) * brightness),
    blue: F32((rng.float() - offset) * brightness),
    alpha: if rng.chance(solid_share) { 1.0 } else { F32(rng.float() * thickness) },
  })
}

// Returns up to three clear samples, with zeros of either sign.
pub fn any_clear_pixel(edit rng: random.Rng) -> List<Sample> {
  List.filled_by(rng.below(4), _ => Sample {
    depth: any_depth(edit rng),
    red: any_zero(edit rng),
    green: any_zero(edit rng),
    blue: any_zero(edit rng),
    alpha: any_zero(edit rng),
  })
}

fn any_zero(edit rng: random.Rng) -> F32 {
  if rng.chance(0.5) { 0.0 } else { -0.0 }
}

fn any_depth(edit rng: random.Rng) -> F32 {
  match rng.below(20) {
    0 => [-F32.infinity(), F32.infinity(), F32.max_value(), -0.0][rng.below(4)]
    1..=6 => F32(rng.between(-2, 5))
    else => F32(rng.float() * 100.0)
  }
}

// Most color limits are near the colors of an ordinary pixel, and the rest go up to the largest.
pub fn any_limits(edit rng: random.Rng) -> Limits {
  color_bits = if rng.chance(0.75) { 20 } else { 36 }
  Limits { color: any_limit(edit rng, color_bits), opacity: any_limit(edit rng, 16) }
}

fn any_limit(edit rng: random.Rng, max_bits: Int) -> Int { rng.below(1 << rng.below(max_bits + 1)) }
