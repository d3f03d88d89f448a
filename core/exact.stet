// Numbers that can be dimmed by any number of opacities without any rounding.
//
// Dimming multiplies by so many 65535ths, so a number has a whole part and then digits in base
// 65535, one for each time that it may be dimmed. A digit may be negative, and is less than half of
// the base. That keeps the fraction under a half, so the whole part is always the nearest integer.

part proofs/exact

import ./colors { Opacity, full, max_level }

const half = full / 2

type Digit = Int where -half <= it <= half

// The whole part is wide enough that no list of rows can overflow it.
pub type Exact { pub readonly nearest: i128, digits: List<Digit> }

// What a number is multiplied by to make it whole.
pub spec fn Exact.scale(self) -> Int { full.power(@digits.size) }

// The number, times its scale.
pub spec fn Exact.value(self) -> Int {
  opaque

  claim -@scale() < 2 * (result - @nearest * @scale()) < @scale() by { fraction_is_small(@digits) }

  @nearest * @scale() + value_of(@digits)
}

pub spec fn Exact.size(self) -> Int { @digits.size }

pub fn Exact.new(whole: Int, digit_count: Size) -> Exact {
  claim result.size() == digit_count and result.nearest == whole
  claim result.value() == whole * result.scale()

  Exact { nearest: whole, digits: List<Digit>.filled(digit_count, 0) }
}

// A part of an amount of light. Its digits may be larger than an Exact's, which saves carrying.
pub type Share { whole: Opacity = 0, digits: List<ShareDigit> = [] }

type ShareDigit = Int where -full <= it <= 2 * full

pub spec fn Share.size(self) -> Int { @digits.size }

pub spec fn Share.value(self) -> Int {
  opaque

  @whole * full.power(@digits.size) + value_of(@digits)
}

pub fn Share.new() -> Share { Share {} }

// Makes this `light` divided by `divisor`. If the last digit leaves a remainder, that's dropped.
pub fn Share.set_quotient(edit self, light: Exact, divisor: Int) {
  require 0 <= light.nearest <= full, 1 <= divisor <= full

  claim @size() == light.size()
  claim 0 <= light.value() - @value() * divisor < divisor

  whole = Int(light.nearest)
  @whole = whole / divisor
  @digits.clear()
  var remainder = whole % divisor
  for at, digit in light.digits {
    invariant @digits.size == at and @whole == whole / divisor and 0 <= remainder < divisor
    invariant @value() * divisor + remainder
      == whole * full.power(at) + value_of(light.digits[..at])

    dividend = remainder * full + digit
    proof next_digit(@digits, dividend.floor_div(divisor))
    proof next_digit(light.digits[..at], digit)
    @digits.push(dividend.floor_div(divisor))
    remainder = dividend.floor_mod(divisor)
  }
}

// Adds `amount` times `share`.
pub fn Exact.add(edit self, amount: Int, share: Share) {
  proved require -2 * max_level <= amount <= 2 * max_level, share.size() == @size()
  proved require -(1 << 120) <= @nearest <= 1 << 120

  claim @size() == (old self).size() and @value() == (old self).value() + amount * share.value()
  claim -(1 << 54) <= @nearest - old @nearest <= 1 << 54

  var carry = 0
  for at in reverse 0..@digits.size {
    invariant @digits.size == share.digits.size and @digits[..at] == (old @digits)[..at]
    invariant value_of(@digits[at..]) + carry * full.power(@digits.size - at)
      == value_of((old @digits)[at..]) + amount * value_of(share.digits[at..])

    sum = @digits[at] + amount * share.digits[at] + carry
    carry = (sum + half).floor_div(full)
    @digits[at] = sum - carry * full
  }

  @nearest += amount * share.whole + carry
}
