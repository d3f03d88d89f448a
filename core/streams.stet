// Writes and reads bits, with claims that treat a stream as a plain list of 0s and 1s.
//
// Each part of the format has a spec function that gives its bits. Its writer claims to add those
// to what's `written`. Its reader claims that if they come first in what's `unread`, it returns the
// same value and moves past them.

part proofs/streams

import cursor
import cursor/low_bits { Reader, Writer }

// The lowest `width` bits of a value that isn't negative, lowest first.
pub spec fn bits_of(value: Int, width: Int) -> [Int] {
  opaque

  decreases width

  claim result.size == max(width, 0)

  if width <= 0 { [] } else { [value % 2] + bits_of(value / 2, width - 1) }
}

pub spec fn bits_in(bytes: [u8]) -> [Int] {
  opaque

  claim result.size == 8 * bytes.size

  range_list(0, 8 * bytes.size).map(at => low_bits.bit_at(bytes, at))
}

pub spec fn written(bits: Writer) -> [Int] {
  opaque

  claim result.size == bits.position()

  range_list(0, bits.position()).map(at => {
    low_bits.written_bit(bits.out, bits.out.size, bits.buffer, at)
  })
}

pub spec fn unread(bits: Reader) -> [Int] {
  opaque

  claim result.size == bits.remaining()

  bits_in(bytes_of(bits))[bits.position..]
}

// The bytes hold these bits, and then zeros up to a whole byte.
pub spec fn is_padded(bytes: [u8], bits: [Int]) -> Bool {
  0 <= 8 * bytes.size - bits.size < 8
    and bits_in(bytes) == bits + bits_of(0, 8 * bytes.size - bits.size)
}

pub inline fn put(edit bits: Writer, value: Int, width: Int) {
  require 0 <= width <= 32

  claim if value >= 0 { written(bits) == written(old bits) + bits_of(value, width) }

  bits.put(value, width)
  proof put_adds_bits(old bits, bits, value, width)
}

// A Writer only takes 32 bits at a time.
pub inline fn put_wide(edit bits: Writer, value: Int, width: Int) {
  require 0 <= width <= 64

  claim if value >= 0 { written(bits) == written(old bits) + bits_of(value, width) }

  put(edit bits, value, min(width, 32))
  if width > 32 { put(edit bits, value >> 32, width - 32) }
  proof if value >= 0 and width > 32 { bits_split(value, 32, width - 32) }
}

pub fn finish(take bits: Writer) -> List<u8> {
  claim is_padded(result, written(old bits))

  var aligned = bits
  aligned.align()
  proof aligning_pads(old bits, aligned)
  aligned.finish()
}

pub inline fn reader(bytes: [u8]) -> Reader {
  claim unread(result) == bits_in(bytes)

  low_bits.reader(bytes)
}

pub inline fn get(edit bits: Reader, width: Int) -> Int fails cursor.Error {
  require 0 <= width <= 57

  claim succeeds == (width <= unread(old bits).size)
  claim if succeeds { 0 <= result < 1 << width }
  claim if succeeds { unread(old bits) == bits_of(result, width) + unread(bits) }
  claim every value in 0..1 << width {
    if bits_of(value, width).is_prefix_of(unread(old bits)) { succeeds and result == value }
  } by {
    if succeeds { same_bits_are_same_value(value, result, width) }
  }

  proof number_has_bits(bytes_of(bits), bits.position, width)
  bits.unsigned(width)
}

pub inline fn skip(edit bits: Reader, count: Int) fails cursor.Error {
  claim succeeds == (0 <= count <= unread(old bits).size)
  claim if succeeds { unread(bits) == unread(old bits)[count..] }

  bits.skip(count)
}

// Counts the zeros before the next 1, without moving past them. It may not see beyond 56 of them.
pub inline fn count_zeros(bits: Reader) -> Int {
  claim 0 <= result <= 64
  claim every zeros in 0..57 {
    if bits_of(1 << zeros, zeros + 1).is_prefix_of(unread(bits)) { result == zeros }
  } by {
    peek_finds_one(bits, zeros)
  }

  bits.peek().trailing_zeros()
}

// Reads the rest, and says whether it was just the padding of the last byte.
pub fn is_at_end(edit bits: Reader) -> Bool {
  spec left = unread(old bits)
  claim result == (left.size < 8 and left == bits_of(0, left.size))

  count = bits.remaining()
  if count >= 8 { return false }

  padding = get(edit bits, count) catch _ { never }
  padding == 0
}
