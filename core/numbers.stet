// Writes numbers in few bits when they're about as large as the ones before them.
//
// This is an Exp-Golomb code whose order adapts. With the order k, a number n is written as
// w = n + (1 << k): a 0 for each bit by which w is wider than k + 1, then a 1, and then the bits of
// w below its top one, lowest first. The order follows the average width of recent numbers.

import cursor/low_bits { Reader, Writer }

pub const max_width = 44

pub type Number = Int where 0 <= it < 1 << max_width
pub type Difference = Int where -(1 << (max_width - 1)) <= it < 1 << (max_width - 1)

// The bits ran out, or hold a number that's too large.
pub data BadNumber {}

// Each kind of number has its own Code. The average is in sixteenths of a bit.
pub type Code { average_width: Int where 0 <= it < 16 * max_width + 8 = 0 }

pub fn Code.new() -> Code { Code {} }

inline fn Code.order(self) -> Int { max(@average_width - 8, 0) >> 4 }

inline fn Code.learn(edit self, number: Number) {
  @average_width = @average_width - (@average_width >> 3) + 2 * number.bit_width()
}

pub inline fn Code.put(edit self, edit bits: Writer, number: Number) {
  order = @order()
  word = number + (1 << order)
  top = word.bit_width() - 1
  zeros = top - order
  if zeros + 1 + top <= 32 {
    bits.put(((word << 1) | 1) << zeros, zeros + 1 + top)
  } else {
    bits.unary(u32(zeros))
    put_wide(edit bits, word, top)
  }

  @learn(number)
}

// Writes the lowest `width` bits of a value. A Writer only takes 32 at a time.
pub inline fn put_wide(edit bits: Writer, value: Int, width: Int) {
  require 0 <= width <= 64

  bits.put(value, min(width, 32))
  if width > 32 { bits.put(value >> 32, width - 32) }
}

pub inline fn Code.get(edit self, edit bits: Reader) -> Number fails BadNumber {
  order = @order()
  zeros = bits.peek().trailing_zeros()
  top = order + zeros
  if top > max_width { fail BadNumber {} }

  bits.skip(zeros + 1) catch _ { fail BadNumber {} }
  low = bits.unsigned(top) catch _ { fail BadNumber {} }
  number = Number.of(low + (1 << top) - (1 << order)) else fail BadNumber {}
  @learn(number)
  number
}

pub fn Code.put_signed(edit self, edit bits: Writer, difference: Difference) {
  @put(edit bits, zigzag(difference))
}

pub inline fn Code.get_signed(edit self, edit bits: Reader) -> Difference fails BadNumber {
  from_zigzag(@get(edit bits))
}

// The differences 0, -1, 1, -2, 2… are written as the numbers 0, 1, 2, 3, 4…
pub inline fn zigzag(difference: Difference) -> Number { (difference << 1) ^ (difference >> 63) }

pub inline fn from_zigzag(number: Number) -> Difference { (number >> 1) ^ -(number & 1) }
