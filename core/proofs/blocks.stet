// The parts of a block's encoding, and why they can be told apart.

part of blocks

spec fn largest_field(block: [Fields], i: Int) -> Number {
  require 0 <= i < field_count

  claim every fields in block { fields[i] <= result }
  claim i < 4 or result > 0

  last = block.last() else return if i == 4 { 1 } else { 0 }
  max(largest_field(block[..block.size - 1], i), last[i])
}

spec fn widths_for(block: [Fields]) -> Widths {
  [
    largest_field(block, 0).bit_width(),
    largest_field(block, 1).bit_width(),
    largest_field(block, 2).bit_width(),
    largest_field(block, 3).bit_width(),
    largest_field(block, 4).bit_width(),
  ]
}

spec fn fits(fields: Fields, widths: Widths) -> Bool {
  every i in 0..field_count { fields[i] < 1 << widths[i] }
}

spec fn all_fit(block: [Fields], widths: Widths) -> Bool {
  every fields in block { fits(fields, widths) }
}

// The bits of the first `count` widths.
spec fn BlockCoder.widths_encoding(self, widths: Widths, count: Int) -> [Int] {
  require 0 <= count <= field_count

  if count == 0 { return [] }
  i = count - 1
  @widths_encoding(widths, i) + @codes[i].encoding(zigzag(widths[i] - @widths[i]))
}

proof fn widths_come_in_order(coder: BlockCoder, widths: Widths, count: Int) {
  require 0 <= count <= field_count
  decreases field_count - count

  claim coder.widths_encoding(widths, count)
    .is_prefix_of(coder.widths_encoding(widths, field_count))

  if count < field_count { widths_come_in_order(coder, widths, count + 1) }
}

spec fn BlockCoder.code_after(self, widths: Widths, i: Int) -> Code {
  require 0 <= i < field_count

  @codes[i].after(zigzag(widths[i] - @widths[i]))
}

spec fn BlockCoder.with_widths(self, widths: Widths) -> BlockCoder {
  BlockCoder {
    widths,
    codes: [
      @code_after(widths, 0),
      @code_after(widths, 1),
      @code_after(widths, 2),
      @code_after(widths, 3),
      @code_after(widths, 4),
    ],
  }
}

// Whether this is what `start` is after the first `count` widths.
spec fn BlockCoder.is_partway(self, start: BlockCoder, widths: Widths, count: Int) -> Bool {
  every i in 0..field_count {
    if i < count {
      @widths[i] == widths[i] and @codes[i] == start.code_after(widths, i)
    } else {
      @widths[i] == start.widths[i] and @codes[i] == start.codes[i]
    }
  }
}

spec fn steps_encoding(block: [Fields], widths: Widths) -> [Int] {
  block.flat_map(fields => fields_encoding(fields, widths, 0))
}

// The bits of a step's fields from `start` on.
spec fn fields_encoding(fields: Fields, widths: Widths, start: Int) -> [Int] {
  require 0 <= start <= field_count
  decreases field_count - start

  claim result.size == width_from(widths, start)

  if start == field_count { return [] }
  bits_of(fields[start], widths[start]) + fields_encoding(fields, widths, start + 1)
}

spec fn first_fields_encoding(fields: Fields, widths: Widths, count: Int) -> [Int] {
  require 0 <= count <= field_count

  if count == 0 { return [] }
  first_fields_encoding(fields, widths, count - 1) + bits_of(fields[count - 1], widths[count - 1])
}

spec fn width_from(widths: Widths, start: Int) -> Int {
  (if start <= 0 { widths[0] } else { 0 })
    + (if start <= 1 { widths[1] } else { 0 })
    + (if start <= 2 { widths[2] } else { 0 })
    + (if start <= 3 { widths[3] } else { 0 })
    + (if start <= 4 { widths[4] } else { 0 })
}

proof fn shifting_joins(word: u64, word_width: Int, field: Number, width: Width) {
  require 0 <= word_width,
    word_width + width <= max_word,
    word < 1 << word_width,
    field < 1 << width

  claim (word <<% width) | u64(field) == field + (Int(word) << width)
  claim (word <<% width) | u64(field) < 1 << (word_width + width)
}

proof fn masking_splits(word: Int, width: Width, rest: Int) {
  require 0 <= word <= Int.max_value(), rest >= 0

  spec field = word & ((1 << width) - 1)
  claim 0 <= field < 1 << width
  claim bits_of(word, width + rest) == bits_of(field, width) + bits_of(word >> width, rest)

  streams.bits_join(field, width, word >> width, rest)
}

proof fn steps_encoding_size(block: [Fields], widths: Widths) {
  claim steps_encoding(block, widths).size == block.size * step_width(widths)
}

proof fn fields_are_unambiguous(a: Fields, b: Fields, widths: Widths, start: Int) {
  require fits(a, widths), fits(b, widths), 0 <= start <= field_count
  require fields_encoding(a, widths, start) == fields_encoding(b, widths, start)
  decreases field_count - start

  claim every i in start..field_count { a[i] == b[i] }

  if start < field_count {
    streams.same_bits_are_same_value(a[start], b[start], widths[start])
    fields_are_unambiguous(a, b, widths, start + 1)
  }
}

proof fn steps_are_unambiguous(a: [Fields], b: [Fields], widths: Widths) {
  claim if all_fit(a, widths)
      and all_fit(b, widths)
      and a.size == b.size
      and steps_encoding(a, widths) == steps_encoding(b, widths) {
    a == b
  }

  if a.size == b.size
      and a.size > 0
      and all_fit(a, widths)
      and all_fit(b, widths)
      and steps_encoding(a, widths) == steps_encoding(b, widths) {
    spec end = a.size - 1
    prove steps_encoding(a, widths)
      == steps_encoding(a[..end], widths) + fields_encoding(a[end], widths, 0)
    prove steps_encoding(b, widths)
      == steps_encoding(b[..end], widths) + fields_encoding(b[end], widths, 0)
    fields_are_unambiguous(a[end], b[end], widths, 0)
    steps_are_unambiguous(a[..end], b[..end], widths)
  }
}
