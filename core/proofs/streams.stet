// Facts about lists of bits, and how the calls of cursor/low_bits change them.

part of streams

// All the bytes that a reader was given.
spec fn bytes_of(bits: Reader) -> [u8] {
  claim 8 * result.size == bits.position + bits.remaining()

  var end = bits
  end.skip(bits.remaining()) catch _ { return [] }
  end.bytes_read()
}

pub proof fn bits_split(value: Int, low: Int, high: Int) {
  require value >= 0, low >= 0, high >= 0
  decreases low

  claim bits_of(value, low + high) == bits_of(value, low) + bits_of(value >> low, high)

  if low > 0 { bits_split(value / 2, low - 1, high) }
}

// Only the lowest `width` bits of a value count.
pub proof fn high_bits_are_ignored(low: Int, high: Int, width: Int) {
  require low >= 0, high >= 0, width >= 0
  decreases width

  claim bits_of(low + (high << width), width) == bits_of(low, width)

  if width > 0 { high_bits_are_ignored(low / 2, high, width - 1) }
}

pub proof fn bits_join(low: Int, low_width: Int, high: Int, high_width: Int) {
  require low_width >= 0, high_width >= 0, 0 <= low < 1 << low_width, high >= 0
  decreases low_width

  claim bits_of(low + (high << low_width), low_width + high_width)
    == bits_of(low, low_width) + bits_of(high, high_width)

  if low_width > 0 { bits_join(low / 2, low_width - 1, high, high_width) }
}

pub proof fn same_bits_are_same_value(a: Int, b: Int, width: Int) {
  require width >= 0, 0 <= a < 1 << width, 0 <= b < 1 << width
  decreases width

  claim if bits_of(a, width) == bits_of(b, width) { a == b }

  if width > 0 { same_bits_are_same_value(a / 2, b / 2, width - 1) }
}

proof fn number_has_bits(bytes: [u8], at: Int, width: Int) {
  require at >= 0, width >= 0

  claim if at + width <= 8 * bytes.size {
    bits_in(bytes)[at..at + width] == bits_of(low_bits.number_at(bytes, at, width), width)
  }

  if width > 0 { number_has_bits(bytes, at + 1, width - 1) }
}

proof fn written_number_has_bits(bits: Writer, at: Int, width: Int) {
  require at >= 0, width >= 0, at + width <= bits.position()

  claim bits.number_at(at, width) >= 0
  claim written(bits)[at..at + width] == bits_of(bits.number_at(at, width), width)

  if width > 0 { written_number_has_bits(bits, at + 1, width - 1) }
}

proof fn put_adds_bits(before: Writer, after: Writer, value: Int, width: Int) {
  require 0 <= width <= 32, after.extends(before), after.position() == before.position() + width
  require after.number_at(before.position(), width) == u64.wrap(value) % pow2(width)

  claim if value >= 0 { written(after) == written(before) + bits_of(value, width) }

  if value >= 0 {
    written_number_has_bits(after, before.position(), width)
    pow2_is_shift(width)
    high_bits_are_ignored(value % (1 << width), value / (1 << width), width)
  }
}

proof fn zero_has_only_zeros(width: Int) {
  claim every bit in bits_of(0, width) { bit == 0 }

  if width > 0 { zero_has_only_zeros(width - 1) }
}

proof fn aligning_pads(before: Writer, after: Writer) {
  require after.is_padding_of(before), after.out.size == (before.position() + 7) / 8

  claim is_padded(after.out, written(before))

  zero_has_only_zeros(8 * after.out.size - before.position())
}

proof fn peek_finds_one(bits: Reader, zeros: Int) {
  require 0 <= zeros < 57

  claim if bits_of(1 << zeros, zeros + 1).is_prefix_of(unread(bits)) {
    bits.peek().trailing_zeros() == zeros
  }

  if bits_of(1 << zeros, zeros + 1).is_prefix_of(unread(bits)) {
    spec bytes = bytes_of(bits)
    spec number = low_bits.number_at(bytes, bits.position, zeros + 1)
    number_has_bits(bytes, bits.position, zeros + 1)
    pow2_is_shift(zeros + 1)
    same_bits_are_same_value(number, 1 << zeros, zeros + 1)
    low_bits.buffer_has_number(
      bits.peek(),
      bytes,
      bits.position,
      64 - (bits.position & 7),
      zeros + 1,
    )
    lowest_one(bits.peek(), zeros)
  }
}

proof fn lowest_one(word: u64, zeros: Int) {
  require 0 <= zeros < 57, word & low_bits.low_mask(zeros + 1) == 1 << zeros

  claim word.trailing_zeros() == zeros
}
