// Small rows, for the tests of merging.

import random
import ./damage { add_checksum }
import ./fixtures { any_pixel, glow, gray, sample }
import ./samples { Sample }
import /tests/helpers { limits_of, one_percent, packed, zero_limits }

// A row of one pixel, with limits of 0.
pub fn row_of(samples: [Sample]) -> List<u8> { packed([samples], zero_limits) }

pub fn smoke() -> List<u8> { row_of([gray(1.0, 0.2, 0.2), gray(3.0, 0.2, 0.2)]) }

pub fn red_smoke() -> List<u8> {
  row_of([sample(1.0, 0.2, 0.0, 0.0, 0.2), sample(3.0, 0.2, 0.0, 0.0, 0.2)])
}

pub fn blue_smoke() -> List<u8> {
  row_of([sample(2.0, 0.0, 0.0, 0.4, 0.4), sample(4.0, 0.0, 0.0, 0.4, 0.4)])
}

pub fn wall(depth: F32) -> List<u8> { row_of([sample(depth, 0.0, 1.0, 0.0, 1.0)]) }

pub fn haze() -> List<u8> {
  packed([[gray(1.0, 0.0, 0.009), gray(3.0, 0.0, 0.009)]], one_percent)
}

pub fn fire(limit: Int = 0) -> List<u8> { packed([[glow(2.0, 30.0)]], limits_of(limit)) }

// At depth 2, the samples are 590 units redder than the row, which has no steps.
pub fn flicker() -> List<u8> { packed([[glow(1.0, 0.009), glow(3.0, -0.009)]], one_percent) }

pub fn empty(limit: Int, width: Size = 1) -> List<u8> {
  packed(List.filled(width, []), limits_of(limit))
}

pub fn any_row(edit rng: random.Rng) -> List<u8> {
  packed([any_pixel(edit rng, max_samples: 3)], one_percent)
}

// Adds zeros, noise, a second copy, or a checksum that makes the whole look sound.
pub fn with_any_tail(edit rng: random.Rng, bytes: [u8]) -> List<u8> {
  var longer = copy bytes
  match rng.below(4) {
    0 => longer.grow_by(rng.between(1, 9), 0)
    1 => longer.append(List.filled_by(rng.between(1, 40), _ => u8(rng.below(256))))
    2 => longer.extend(bytes)
    else => add_checksum(edit longer)
  }

  longer
}
