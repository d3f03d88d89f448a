import big { Integer }
import random

// The number, times 65535 for each of its digits.
fn Exact.scaled(self) -> Integer {
  var scaled = Integer.from_i128(@nearest)
  for digit in @digits { scaled = scaled.mul_int(full).add_int(digit) }
  scaled
}

// Dims `light` so that only `passed` 65535ths of it are left, and returns what it was, in whites.
fn dim(edit light: Exact, passed: Opacity) -> Share {
  var share = Share.new()
  share.set_quotient(light, full)
  light.add(passed - full, share)
  share
}

test "the whole part is the nearest integer, however close the fraction is to a half" {
  var light = Exact.new(full, 1)
  _ = dim(edit light, 1)
  least = dim(edit light, full)

  var number = Exact.new(7, 1)
  sign = each(1, -1)
  number.add(sign * half, least)
  expect number.nearest == 7
  number.add(sign, least)
  expect number.nearest == 7 + sign
}

test "dimming and adding lose nothing" (seed: u64) {
  var rng = random.new(seed)
  count = rng.below(12)
  scale = Integer.from_int(full).pow(count)
  var light = Exact.new(full, count), sum = Exact.new(0, count)
  var true_share = copy scale, true_sum = Integer.from_int(0)
  for _ in 0..count {
    passed = [0, 1, half, full - 1, rng.below(full), rng.below(full)][rng.below(6)]
    most = 1 << rng.below(38)
    amount = rng.between(-most, most)
    sum.add(amount, dim(edit light, passed))

    true_sum = true_sum.add(true_share.mul_int(amount))
    true_share = true_share.mul_int(passed).div_rounded(Integer.from_int(full), :half_even)
      else panic("full isn't 0")
    expect sum.scaled() == true_sum and light.scaled() == true_share.mul_int(full)
    expect true_sum.div_rounded(scale, :half_even) == Integer.from_i128(sum.nearest)
  }
}
