// Writes a row's pixels as bits, and reads them back.
//
// A pixel has three parts. "Coded" numbers are in the code of numbers.stet.
//
//   count    coded: how many steps it has, less the count of the pixel before
//   rounded  if it has any steps but the last, a block of them, as blocks.stet describes
//   last     if it has any steps, the five fields of the last one, each coded
//
// A step's fields are:
//
//   opacity  what it adds, in units of the grid. For the last step, the error of its guess
//   green    the error of its guess, in units of the grid, or for the last step exactly
//   red      the same, less green's error, since the two are usually wrong together
//   blue     the same as red
//   depth    the error of its guessed key

part proofs/pixels

import cursor/low_bits { Reader, Writer }
import ./blocks { BlockCoder, Fields }
import ./colors { Color, Level, Opacity }
import ./curves { Step, can_follow, is_curve, max_steps, total }
import ./depths { Key }
import ./numbers { BadNumber, Code, Difference, from_zigzag, zigzag }
import ./prediction { Predictor }
import ./streams { unread, written }
import ./thinning { Grid, Shift }

type StepCount = Int where 0 <= it <= max_steps

// A writer and a reader that have handled the same pixels make the same guesses.
pub type PixelCoder {
  pub readonly grid: Grid,
  predictor: Predictor = Predictor.new(),
  previous_count: StepCount = 0,
  count: Code = Code.new(),
  blocks: BlockCoder = BlockCoder.new(),
  last_color: [Code; 4] = [Code.new(); 4],
  last_depth: Code = Code.new(),
  solid_depth: Code = Code.new(),
  // This is only here so that each pixel can reuse its memory.
  block: List<Fields> = [],
}

pub fn PixelCoder.new(grid: Grid) -> PixelCoder { PixelCoder { grid } }

// The bits of a pixel.
pub spec fn PixelCoder.encoding(self, steps: [Step]) -> [Int] {
  opaque

  require steps.size <= max_steps

  claim result.size > 0

  last = steps.last() else return @count_encoding(0)
  @count_encoding(steps.size) + @rounded_encoding(steps) + @last_encoding(last)
}

// The coder for the pixel after this one.
pub spec fn PixelCoder.after(self, steps: [Step]) -> PixelCoder {
  opaque

  require steps.size <= max_steps

  claim result.grid == @grid

  counted = @after_count(steps.size)
  last = steps.last() else return counted
  PixelCoder {
    ..counted.after_last(last),
    blocks: @blocks_after(steps),
    predictor: @predictor.after(steps),
  }
}

// Whether this coder has handled the same pixels as `model`, or at least their last steps.
pub spec fn PixelCoder.keeps_up_with(self, model: PixelCoder, only_last: Bool) -> Bool {
  self == PixelCoder { ..model, predictor: @predictor, block: @block }
    and if only_last {
      @predictor.agrees_on_last(model.predictor)
    } else {
      @predictor == model.predictor
    }
}

// Whether the next bits are those that `model` would write for these steps.
pub spec fn PixelCoder.is_about_to_read(
  self,
  steps: [Step],
  model: PixelCoder,
  next: [Int],
  only_last: Bool,
) -> Bool {
  @keeps_up_with(model, only_last)
    and model.grid.can_pack(steps)
    and model.encoding(steps).is_prefix_of(next)
}

pub spec fn wanted(steps: [Step], only_last: Bool) -> [Step] {
  if only_last and steps.size > 1 { steps[steps.size - 1..] } else { steps }
}

pub fn PixelCoder.put(edit self, edit bits: Writer, steps: [Step]) {
  proved require @grid.can_pack(steps)

  claim every model: PixelCoder {
    if (old self).keeps_up_with(model, only_last: false) {
      written(bits) == written(old bits) + model.encoding(steps)
        and @keeps_up_with(model.after(steps), only_last: false)
    }
  } by {
    unfold model.encoding(steps)
    unfold model.after(steps)
  }

  claim @grid == old @grid

  proof curves.has_room(steps)
  @count.put_signed(edit bits, steps.size - @previous_count)
  @previous_count = steps.size
  last = steps.last() else return
  if steps.size > 1 { @put_rounded(edit bits, steps[..steps.size - 1]) }
  @put_last(edit bits, last)
  @predictor.learn(steps)
}

// Replaces `steps` with the next pixel's. It fails unless they make a curve.
//
// A reader that only wants each pixel's last step can skip the others, since they play no part in
// guessing it. It then has to skip them in every pixel.
pub fn PixelCoder.get(edit self, edit bits: Reader, edit steps: List<Step>, only_last: Bool = false)
    fails BadNumber {
  claim if succeeds { is_curve(steps) }
  claim every model: PixelCoder {
    every sent: List<Step> {
      if (old self).is_about_to_read(sent, model, unread(old bits), only_last) {
        succeeds
          and steps == wanted(sent, only_last)
          and @keeps_up_with(model.after(sent), only_last)
          and unread(old bits) == model.encoding(sent) + unread(bits)
      }
    }
  } by {
    pixel_has_parts(old self, model, sent, unread(old bits), only_last)
  }

  steps.clear()
  count = @get_count(edit bits)
  if count == 0 { return }

  if count > 1 {
    if only_last {
      @blocks.skip(edit bits, count - 1)
    } else {
      @get_rounded(edit bits, count - 1, edit steps)
    }
  }

  prove every model: PixelCoder {
    every sent: List<Step> {
      if (old self).is_about_to_read(sent, model, unread(old bits), only_last) {
        count == sent.size
          and (if only_last { steps.is_empty() } else { steps == sent[..count - 1] })
          and @blocks == model.blocks_after(sent)
          and unread(old bits)
            == model.count_encoding(count) + model.rounded_encoding(sent) + unread(bits)
          and @last_encoding(sent[count - 1]) == model.last_encoding(sent[count - 1])
          and @last_encoding(sent[count - 1]).is_prefix_of(unread(bits))
      }
    }
  } by {
    pixel_has_parts(old self, model, sent, unread(old bits), only_last)
  }

  push_behind(edit steps, @get_last(edit bits))
  @predictor.learn(steps)
}

inline fn PixelCoder.get_count(edit self, edit bits: Reader) -> StepCount fails BadNumber {
  claim every sent: StepCount {
    if (old self).count_encoding(sent).is_prefix_of(unread(old bits)) {
      succeeds
        and result == sent
        and self == (old self).after_count(sent)
        and unread(old bits) == (old self).count_encoding(sent) + unread(bits)
    }
  }

  count = StepCount.of(@previous_count + @count.get_signed(edit bits)) else fail BadNumber {}
  @previous_count = count
  count
}

simd fn PixelCoder.put_rounded(edit self, edit bits: Writer, steps: [Step]) {
  proved require is_curve(steps)

  spec block = (old self).block_for(steps)
  claim written(bits) == written(old bits) + (old @blocks).encoding(block)
  claim self == PixelCoder { ..old self, blocks: (old @blocks).after(block), block: @block }

  @block.clear()
  var front = Color {}, position: Size = 0
  for at, step in steps {
    invariant @block == block[..at]
    invariant front == color_before(steps, at)
      and position == position_before(@predictor, steps, at)

    opacity = step.color.opacity
    blocked = (opacity - front.opacity) >> @grid.opacity_shift
    (green, red, blue) = errors(step.color, @predictor.color(front, opacity), @grid.color_shift)
    depth = step.depth - @predictor.depth(edit position, opacity)
    @block.push([blocked, zigzag(green), zigzag(red), zigzag(blue), zigzag(depth)])
    front = step.color
  }

  @blocks.put(edit bits, @block)
}

simd fn PixelCoder.get_rounded(edit self, edit bits: Reader, count: Size, edit steps: List<Step>)
    fails BadNumber {
  proved require steps.is_empty()

  claim is_curve(steps)
  claim self == PixelCoder { ..old self, blocks: @blocks, block: @block }
  claim every sent: List<Step> {
    spec block = (old self).block_for(sent)
    if sent.size == count
        and is_rounded(sent, @grid)
        and (old @blocks).encoding(block).is_prefix_of(unread(old bits)) {
      succeeds
        and steps == sent
        and @blocks == (old @blocks).after(block)
        and unread(old bits) == (old @blocks).encoding(block) + unread(bits)
    }
  }

  @blocks.get(edit bits, count, edit @block)
  var front = Color {}, position: Size = 0
  for at, fields in @block {
    invariant every sent: List<Step> {
      if is_rounded(sent, @grid) and @block == (old self).block_for(sent) {
        steps == sent[..at]
          and front == color_before(sent, at)
          and position == position_before(@predictor, sent, at)
      }
    }

    prove every sent: List<Step> {
      if is_rounded(sent, @grid) and @block == (old self).block_for(sent) {
        fields == step_fields(@predictor, @grid, front, position, sent[at])
          and can_round(front, sent[at].color, @grid)
      }
    }

    step = rounded_step(@predictor, @grid, front, edit position, fields)
    push_behind(edit steps, step)
    front = step.color
  }
}

// Returns the step after the color `front` that has these fields.
inline fn rounded_step(
  predictor: Predictor,
  grid: Grid,
  front: Color,
  edit position: Size,
  fields: Fields,
) -> Step fails BadNumber {
  claim every sent: Step {
    if can_round(front, sent.color, grid)
        and fields == step_fields(predictor, grid, front, old position, sent) {
      succeeds
        and result == sent
        and position == predictor.depth_from(old position, sent.color.opacity).1
    }
  } by {
    fields_read_back(predictor, grid, front, old position, sent)
  }

  [blocked, green, red, blue, depth_error] = fields
  opacity = Opacity.of(front.opacity + (blocked << grid.opacity_shift)) else fail BadNumber {}
  guess = predictor.color(front, opacity)
  color =
    corrected(guess, (from_zigzag(green), from_zigzag(red), from_zigzag(blue)), grid.color_shift)
  depth = predictor.depth(edit position, opacity) + from_zigzag(depth_error)
  Step { depth: Key.of(depth) else fail BadNumber {}, color }
}

fn PixelCoder.put_last(edit self, edit bits: Writer, last: Step) {
  claim written(bits) == written(old bits) + (old self).last_encoding(last)
  claim self == (old self).after_last(last)

  guess = @predictor.total()
  (green, red, blue) = errors(last.color, guess, 0)
  for i, error in [last.color.opacity - guess.opacity, green, red, blue] {
    @last_color[i].put_signed(edit bits, error)
  }

  is_solid = last.color.is_solid()
  edit code = if is_solid { @solid_depth } else { @last_depth }
  code.put_signed(edit bits, last.depth - @predictor.last_depth(is_solid))
}

fn PixelCoder.get_last(edit self, edit bits: Reader) -> Step fails BadNumber {
  claim every sent: Step {
    if (old self).last_encoding(sent).is_prefix_of(unread(old bits)) {
      succeeds
        and result == sent
        and self == (old self).after_last(sent)
        and unread(old bits) == (old self).last_encoding(sent) + unread(bits)
    }
  }

  guess = @predictor.total()
  opacity = Opacity.of(guess.opacity + @last_color[0].get_signed(edit bits)) else fail BadNumber {}
  green = @last_color[1].get_signed(edit bits)
  red = @last_color[2].get_signed(edit bits)
  blue = @last_color[3].get_signed(edit bits)
  color = corrected(Color { ..guess, opacity }, (green, red, blue), 0)

  edit code = if color.is_solid() { @solid_depth } else { @last_depth }
  depth = @predictor.last_depth(color.is_solid()) + code.get_signed(edit bits)
  Step { depth: Key.of(depth) else fail BadNumber {}, color }
}

inline fn push_behind(edit steps: List<Step>, step: Step) fails BadNumber {
  claim if is_curve(old steps) { is_curve(steps) }

  if steps.last() is some(front) and not can_follow(front, step) { fail BadNumber {} }
  steps.push(step)
}

// The fields for green, red and blue.
type Errors = (Difference, Difference, Difference)

inline fn errors(color: Color, guess: Color, shift: Shift) -> Errors {
  green = (color.green >> shift) - in_units(guess.green, shift)
  red = (color.red >> shift) - in_units(guess.red, shift)
  blue = (color.blue >> shift) - in_units(guess.blue, shift)
  (green, red - green, blue - green)
}

inline fn corrected(guess: Color, by: Errors, shift: Shift) -> Color fails BadNumber {
  claim every color: Color {
    if is_on_grid(color, shift)
        and color.opacity == guess.opacity
        and by == errors(color, guess, shift) {
      succeeds and result == color
    }
  }

  (green, red, blue) = by
  Color {
    red: from_units(in_units(guess.red, shift) + red + green, shift),
    green: from_units(in_units(guess.green, shift) + green, shift),
    blue: from_units(in_units(guess.blue, shift) + blue + green, shift),
    opacity: guess.opacity,
  }
}

// Rounds a level to the nearest unit of the grid.
inline fn in_units(level: Level, shift: Shift) -> Int { (level + ((1 << shift) >> 1)) >> shift }

inline fn from_units(units: Int, shift: Shift) -> Level fails BadNumber {
  largest = colors.max_level >> shift
  if not (-largest <= units <= largest) { fail BadNumber {} }
  units << shift
}
