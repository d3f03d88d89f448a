// Writes the fields of a pixel's rounded steps. Each field has one width for the whole pixel, so a
// reader knows where every field is without decoding the ones before it, and can skip them all.
//
//   widths  for each of the five fields, its width less its width in the block before, in the code of numbers.stet
//   steps   for each step, its five fields, lowest bit first

part proofs/blocks

import cursor/low_bits { Reader, Writer }
import ./numbers { BadNumber, Code, Number, max_width, zigzag }
import ./streams { bits_of, unread, written }

const field_count = 5

// The most bits that a Reader returns at once. Nearly every step fits in that many.
const max_word = 57

pub type Fields = [Number; field_count]

type Width = Int where 0 <= it <= max_width
type Widths = [Width; field_count]

pub type BlockCoder {
  widths: Widths = [0; field_count],
  codes: [Code; field_count] = [Code.new(); field_count],
}

pub fn BlockCoder.new() -> BlockCoder { BlockCoder {} }

// The bits of a block.
pub spec fn BlockCoder.encoding(self, block: [Fields]) -> [Int] {
  opaque

  widths = widths_for(block)
  @widths_encoding(widths, field_count) + steps_encoding(block, widths)
}

// The coder for the block after this one.
pub spec fn BlockCoder.after(self, block: [Fields]) -> BlockCoder {
  opaque

  @with_widths(widths_for(block))
}

pub inline fn BlockCoder.put(edit self, edit bits: Writer, block: [Fields]) {
  claim written(bits) == written(old bits) + (old self).encoding(block)
  claim self == (old self).after(block)

  widths = measure(block)
  @put_widths(edit bits, widths)
  spec start = written(bits)
  for at, fields in block {
    invariant written(bits) == start + steps_encoding(block[..at], widths)

    put_step(edit bits, fields, widths)
  }
}

// Replaces `block` with the fields of the next `count` steps.
pub inline fn BlockCoder.get(edit self, edit bits: Reader, count: Size, edit block: List<Fields>)
    fails BadNumber {
  claim every sent: List<Fields> {
    if sent.size == count and (old self).encoding(sent).is_prefix_of(unread(old bits)) {
      succeeds
        and block == sent
        and self == (old self).after(sent)
        and unread(old bits) == (old self).encoding(sent) + unread(bits)
    }
  } by {
    steps_encoding_size(sent, widths_for(sent))
    steps_are_unambiguous(sent, block, widths_for(sent))
  }

  @get_widths(edit bits, count)
  get_steps(edit bits, count, @widths, edit block)
}

pub fn BlockCoder.skip(edit self, edit bits: Reader, count: Size) fails BadNumber {
  claim every sent: List<Fields> {
    if sent.size == count and (old self).encoding(sent).is_prefix_of(unread(old bits)) {
      succeeds
        and self == (old self).after(sent)
        and unread(old bits) == (old self).encoding(sent) + unread(bits)
    }
  } by {
    steps_encoding_size(sent, widths_for(sent))
  }

  @get_widths(edit bits, count)
  streams.skip(edit bits, count * step_width(@widths)) catch _ { fail BadNumber {} }
}

inline fn measure(block: [Fields]) -> Widths {
  claim result == widths_for(block)

  // A step takes at least a bit, so that a small row can't unpack into a huge one.
  var largest: Fields = [0, 0, 0, 0, 1]
  for at, fields in block {
    invariant every i in 0..field_count { largest[i] == largest_field(block[..at], i) }

    for i in 0..field_count { largest[i] = max(largest[i], fields[i]) }
  }

  var widths: Widths = [0; field_count]
  for i in 0..field_count { widths[i] = largest[i].bit_width() }
  widths
}

inline fn BlockCoder.put_widths(edit self, edit bits: Writer, widths: Widths) {
  claim written(bits) == written(old bits) + (old self).widths_encoding(widths, field_count)
  claim self == (old self).with_widths(widths)

  for i in 0..field_count {
    invariant written(bits) == written(old bits) + (old self).widths_encoding(widths, i)

    @codes[i].put_signed(edit bits, widths[i] - @widths[i])
    @widths[i] = widths[i]
  }
}

// It fails unless the bits that are left have room for `count` steps.
fn BlockCoder.get_widths(edit self, edit bits: Reader, count: Size) fails BadNumber {
  claim every sent: Widths {
    spec encoding = (old self).widths_encoding(sent, field_count)
    if encoding.is_prefix_of(unread(old bits))
        and step_width(sent) > 0
        and encoding.size + count * step_width(sent) <= unread(old bits).size {
      succeeds
        and self == (old self).with_widths(sent)
        and unread(old bits) == encoding + unread(bits)
    }
  }

  for i in 0..field_count {
    invariant every sent: Widths {
      if (old self).widths_encoding(sent, field_count).is_prefix_of(unread(old bits)) {
        unread(old bits) == (old self).widths_encoding(sent, i) + unread(bits)
          and @is_partway(old self, sent, i)
      }
    }

    prove every sent: Widths {
      if (old self).widths_encoding(sent, field_count).is_prefix_of(unread(old bits)) {
        @codes[i].encoding(zigzag(sent[i] - @widths[i])).is_prefix_of(unread(bits))
      }
    } by {
      widths_come_in_order(old self, sent, i + 1)
    }

    @widths[i] = Width.of(@widths[i] + @codes[i].get_signed(edit bits)) else fail BadNumber {}
  }

  width = step_width(@widths)
  if width == 0 or count > bits.remaining() / width { fail BadNumber {} }
}

inline fn get_steps(edit bits: Reader, count: Size, widths: Widths, edit block: List<Fields>)
    fails BadNumber {
  claim succeeds == (count * step_width(widths) <= unread(old bits).size)
  claim if succeeds {
    block.size == count
      and all_fit(block, widths)
      and unread(old bits) == steps_encoding(block, widths) + unread(bits)
  }

  // Filling the fields in place is much faster than pushing each array as soon as it's made.
  block.truncate(count)
  block.grow_to(count, [0; field_count])
  for at, edit fields in block {
    invariant all_fit(block[..at], widths)
    invariant unread(old bits).size == at * step_width(widths) + unread(bits).size
    invariant unread(old bits) == steps_encoding(block[..at], widths) + unread(bits)

    get_step(edit bits, widths, edit fields)
  }
}

inline fn put_step(edit bits: Writer, fields: Fields, widths: Widths) {
  proved require fits(fields, widths)

  claim written(bits) == written(old bits) + fields_encoding(fields, widths, 0)

  if step_width(widths) <= max_word {
    var word = u64(0)
    for i in reverse 0..field_count {
      invariant bits_of(Int(word), width_from(widths, i)) == fields_encoding(fields, widths, i)

      proof streams.bits_join(fields[i], widths[i], Int(word), width_from(widths, i + 1))
      proof shifting_joins(word, width_from(widths, i + 1), fields[i], widths[i])
      word = (word <<% widths[i]) | u64(fields[i])
    }

    streams.put_wide(edit bits, Int(word), step_width(widths))
  } else {
    for i in 0..field_count {
      invariant written(bits) + fields_encoding(fields, widths, i)
        == written(old bits) + fields_encoding(fields, widths, 0)

      streams.put_wide(edit bits, fields[i], widths[i])
    }
  }
}

inline fn get_step(edit bits: Reader, widths: Widths, edit fields: Fields) fails BadNumber {
  claim succeeds == (step_width(widths) <= unread(old bits).size)
  claim if succeeds {
    fits(fields, widths) and unread(old bits) == fields_encoding(fields, widths, 0) + unread(bits)
  }

  if step_width(widths) <= max_word {
    var word = streams.get(edit bits, step_width(widths)) catch _ { fail BadNumber {} }
    for i in 0..field_count {
      invariant 0 <= word and every j in 0..i { fields[j] < 1 << widths[j] }
      invariant unread(old bits)
        == first_fields_encoding(fields, widths, i)
          + bits_of(word, width_from(widths, i))
          + unread(bits)

      proof masking_splits(word, widths[i], width_from(widths, i + 1))
      fields[i] = word & ((1 << widths[i]) - 1)
      word >>= widths[i]
    }
  } else {
    for i in 0..field_count {
      invariant every j in 0..i { fields[j] < 1 << widths[j] }
      invariant unread(old bits) == first_fields_encoding(fields, widths, i) + unread(bits)

      fields[i] = streams.get(edit bits, widths[i]) catch _ { fail BadNumber {} }
    }
  }
}

fn step_width(widths: Widths) -> Int { widths[0] + widths[1] + widths[2] + widths[3] + widths[4] }
