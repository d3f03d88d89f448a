// Numbers that can be dimmed by any number of opacities without any rounding.
//
// Dimming multiplies by so many 65535ths, so a number has a whole part and then digits in base
// 65535, one for each time that it may be dimmed. A digit may be negative, and is less than half of
// the base. That keeps the fraction under a half, so the whole part is always the nearest integer.

import ./colors { Opacity, full }

const half = full / 2

type Digit = Int where -half <= it <= half

// The whole part is wide enough that no list of rows can overflow it.
pub type Exact { pub readonly nearest: i128, digits: List<Digit> }

pub fn Exact.new(whole: Int, digit_count: Size) -> Exact {
  Exact { nearest: whole, digits: List<Digit>.filled(digit_count, 0) }
}

// A part of an amount of light. Its digits may be larger than an Exact's, which saves carrying.
pub type Share { whole: Opacity = 0, digits: List<ShareDigit> = [] }

type ShareDigit = Int where -full <= it <= 2 * full

pub fn Share.new() -> Share { Share {} }

// Makes this `light` divided by `divisor`, which has to leave no remainder.
pub fn Share.set_quotient(edit self, light: Exact, divisor: Int) {
  require 0 <= light.nearest <= full, 1 <= divisor <= full

  whole = Int(light.nearest)
  @whole = whole / divisor
  @digits.clear()
  var remainder = whole % divisor
  for digit in light.digits {
    dividend = remainder * full + digit
    @digits.push(dividend.floor_div(divisor))
    remainder = dividend.floor_mod(divisor)
  }
}

// Adds `amount` times `share`.
pub fn Exact.add(edit self, amount: Int, share: Share) {
  require amount.abs() <= 2 * colors.max_level, share.digits.size == @digits.size

  var carry = 0
  for at in reverse 0..@digits.size {
    sum = @digits[at] + amount * share.digits[at] + carry
    carry = (sum + half).floor_div(full)
    @digits[at] = sum - carry * full
  }

  @nearest += amount * share.whole + carry
}
