// Writes numbers in few bits when they're about as large as the ones before them.
//
// This is an Exp-Golomb code whose order adapts. With the order k, a number n is written as
// w = n + (1 << k): a 0 for each bit by which w is wider than k + 1, then a 1, and then the bits of
// w below its top one, lowest first. The order follows the average width of recent numbers.

import cursor/low_bits { Reader, Writer }
import ./streams { bits_of, unread, written }

pub const max_width = 44

pub type Number = Int where 0 <= it < 1 << max_width
pub type Difference = Int where -(1 << (max_width - 1)) <= it < 1 << (max_width - 1)

// The bits ran out, or hold a number that's too large.
pub data BadNumber {}

// Each kind of number has its own Code. The average is in sixteenths of a bit.
pub type Code { average_width: Int where 0 <= it < 16 * max_width + 8 = 0 }

pub fn Code.new() -> Code { Code {} }

inline fn Code.order(self) -> Int { max(@average_width - 8, 0) >> 4 }

inline fn Code.learn(edit self, number: Number) {
  @average_width = @average_width - (@average_width >> 3) + 2 * number.bit_width()
}

// The bits of a number.
pub spec fn Code.encoding(self, number: Number) -> [Int] {
  opaque

  claim result.size > 0

  order = @order()
  word = number + (1 << order)
  top = word.bit_width() - 1
  bits_of(1 << (top - order), top - order + 1) + bits_of(word - (1 << top), top)
}

// The code for the number after this one.
pub spec fn Code.after(self, number: Number) -> Code {
  opaque

  var next = self
  next.learn(number)
  next
}

pub inline fn Code.put(edit self, edit bits: Writer, number: Number) {
  claim written(bits) == written(old bits) + (old self).encoding(number)
  claim self == (old self).after(number)

  order = @order()
  word = number + (1 << order)
  top = word.bit_width() - 1
  zeros = top - order
  proof streams.high_bits_are_ignored(word - (1 << top), 1, top)
  if zeros + 1 + top <= 32 {
    proof streams.bits_join(1 << zeros, zeros + 1, word, top)
    streams.put(edit bits, ((word << 1) | 1) << zeros, zeros + 1 + top)
  } else {
    streams.put_wide(edit bits, 1 << zeros, zeros + 1)
    streams.put_wide(edit bits, word, top)
  }

  @learn(number)
}

pub inline fn Code.get(edit self, edit bits: Reader) -> Number fails BadNumber {
  claim every sent: Number {
    if (old self).encoding(sent).is_prefix_of(unread(old bits)) {
      succeeds
        and result == sent
        and self == (old self).after(sent)
        and unread(old bits) == (old self).encoding(sent) + unread(bits)
    }
  } by {
    unfold (old self).encoding(sent)
  }

  order = @order()
  zeros = streams.count_zeros(bits)
  top = order + zeros
  if top > max_width { fail BadNumber {} }

  streams.skip(edit bits, zeros + 1) catch _ { fail BadNumber {} }
  low = streams.get(edit bits, top) catch _ { fail BadNumber {} }
  number = Number.of(low + (1 << top) - (1 << order)) else fail BadNumber {}
  @learn(number)
  number
}

pub fn Code.put_signed(edit self, edit bits: Writer, difference: Difference) {
  claim written(bits) == written(old bits) + (old self).encoding(zigzag(difference))
  claim self == (old self).after(zigzag(difference))

  @put(edit bits, zigzag(difference))
}

pub inline fn Code.get_signed(edit self, edit bits: Reader) -> Difference fails BadNumber {
  claim every sent: Difference {
    if (old self).encoding(zigzag(sent)).is_prefix_of(unread(old bits)) {
      succeeds
        and result == sent
        and self == (old self).after(zigzag(sent))
        and unread(old bits) == (old self).encoding(zigzag(sent)) + unread(bits)
    }
  }

  from_zigzag(@get(edit bits))
}

// The differences 0, -1, 1, -2, 2… are written as the numbers 0, 1, 2, 3, 4…
pub inline fn zigzag(difference: Difference) -> Number { (difference << 1) ^ (difference >> 63) }

pub inline fn from_zigzag(number: Number) -> Difference { (number >> 1) ^ -(number & 1) }

pub proof fn zigzag_reads_back(difference: Difference) {
  claim from_zigzag(zigzag(difference)) == difference
}
