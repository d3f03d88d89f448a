// Writes the fields of a pixel's rounded steps. Each field has one width for the whole pixel, so a
// reader knows where every field is without decoding the ones before it, and can skip them all.
//
//   widths  for each of the five fields, its width less its width in the block before, in the code of numbers.stet
//   steps   for each step, its five fields, lowest bit first

import cursor/low_bits { Reader, Writer }
import ./numbers { BadNumber, Code, Number, max_width }
import ./streams

const field_count = 5

// The most bits that a Reader returns at once. Nearly every step fits in that many.
const max_word = 57

pub type Fields = [Number; field_count]

type Width = Int where 0 <= it <= max_width

pub type BlockCoder {
  widths: [Width; field_count] = [0; field_count],
  codes: [Code; field_count] = [Code.new(); field_count],
}

pub fn BlockCoder.new() -> BlockCoder { BlockCoder {} }

pub inline fn BlockCoder.put(edit self, edit bits: Writer, block: [Fields]) {
  // A step takes at least a bit, so that a small row can't unpack into a huge one.
  var largest: Fields = [0, 0, 0, 0, 1]
  for fields in block {
    for i in 0..field_count { largest[i] = max(largest[i], fields[i]) }
  }

  for i in 0..field_count {
    width = largest[i].bit_width()
    @codes[i].put_signed(edit bits, width - @widths[i])
    @widths[i] = width
  }

  widths = @widths
  step_width = @step_width()
  for fields in block {
    if step_width <= max_word {
      var word = u64(0)
      for i in reverse 0..field_count { word = (word <<% widths[i]) | u64(fields[i]) }
      streams.put_wide(edit bits, Int(word), step_width)
    } else {
      for i in 0..field_count { streams.put_wide(edit bits, fields[i], widths[i]) }
    }
  }
}

// Replaces `block` with the fields of the next `count` steps.
pub inline fn BlockCoder.get(edit self, edit bits: Reader, count: Size, edit block: List<Fields>)
    fails BadNumber {
  @get_widths(edit bits, count)
  widths = @widths
  step_width = @step_width()

  // Filling the fields in place is much faster than pushing each array as soon as it's made.
  block.truncate(count)
  block.grow_to(count, [0; field_count])
  for edit fields in block {
    if step_width <= max_word {
      var word = bits.unsigned(step_width) catch _ { fail BadNumber {} }
      for i in 0..field_count {
        fields[i] = word & ((1 << widths[i]) - 1)
        word >>= widths[i]
      }
    } else {
      for i in 0..field_count {
        fields[i] = bits.unsigned(widths[i]) catch _ { fail BadNumber {} }
      }
    }
  }
}

pub fn BlockCoder.skip(edit self, edit bits: Reader, count: Size) fails BadNumber {
  @get_widths(edit bits, count)
  bits.skip(count * @step_width()) catch _ { fail BadNumber {} }
}

// It fails unless the bits that are left have room for `count` steps.
fn BlockCoder.get_widths(edit self, edit bits: Reader, count: Size) fails BadNumber {
  for i in 0..field_count {
    @widths[i] = Width.of(@widths[i] + @codes[i].get_signed(edit bits)) else fail BadNumber {}
  }

  if @step_width() == 0 or count > bits.remaining() / @step_width() { fail BadNumber {} }
}

fn BlockCoder.step_width(self) -> Int {
  @widths[0] + @widths[1] + @widths[2] + @widths[3] + @widths[4]
}
