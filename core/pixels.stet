// Writes a row's pixels as bits, and reads them back.
//
// A pixel has three parts. "Coded" numbers are in the code of numbers.stet.
//
//   count    coded: how many steps it has, less the count of the pixel before
//   rounded  if it has any steps but the last, a block of them, as blocks.stet describes
//   last     if it has any steps, the five fields of the last one, each coded
//
// A step's fields are:
//
//   opacity  what it adds, in units of the grid. For the last step, the error of its guess
//   green    the error of its guess, in units of the grid, or for the last step exactly
//   red      the same, less green's error, since the two are usually wrong together
//   blue     the same as red
//   depth    the error of its guessed key

import cursor/low_bits { Reader, Writer }
import ./blocks { BlockCoder, Fields }
import ./colors { Color, Level, Opacity }
import ./curves { Step, can_follow }
import ./depths { Key }
import ./numbers { BadNumber, Code, Difference, from_zigzag, zigzag }
import ./prediction { Predictor }
import ./thinning { Grid, Shift }

// A writer and a reader that have handled the same pixels make the same guesses.
pub type PixelCoder {
  pub readonly grid: Grid,
  predictor: Predictor = Predictor.new(),
  previous_count: Size = 0,
  count: Code = Code.new(),
  blocks: BlockCoder = BlockCoder.new(),
  last_color: [Code; 4] = [Code.new(); 4],
  last_depth: Code = Code.new(),
  solid_depth: Code = Code.new(),
  // This is only here so that each pixel can reuse its memory.
  block: List<Fields> = [],
}

pub fn PixelCoder.new(grid: Grid) -> PixelCoder { PixelCoder { grid } }

pub fn PixelCoder.put(edit self, edit bits: Writer, steps: [Step]) {
  proved require @grid.can_pack(steps)

  claim @grid == old @grid

  @count.put_signed(edit bits, steps.size - @previous_count)
  @previous_count = steps.size
  last = steps.last() else return
  if steps.size > 1 { @put_rounded(edit bits, steps[..steps.size - 1]) }
  @put_last(edit bits, last)
  @predictor.learn(steps)
}

// Replaces `steps` with the next pixel's. It fails unless they make a curve.
//
// A reader that only wants each pixel's last step can skip the others, since they play no part in
// guessing it. It then has to skip them in every pixel.
pub fn PixelCoder.get(edit self, edit bits: Reader, edit steps: List<Step>, only_last: Bool = false)
    fails BadNumber {
  claim if succeeds { curves.is_curve(steps) }

  steps.clear()
  count = Size.of(@previous_count + @count.get_signed(edit bits)) else fail BadNumber {}
  @previous_count = count
  if count == 0 { return }

  if count > 1 {
    if only_last {
      @blocks.skip(edit bits, count - 1)
    } else {
      @get_rounded(edit bits, count - 1, edit steps)
    }
  }

  push_behind(edit steps, @get_last(edit bits))
  @predictor.learn(steps)
}

simd fn PixelCoder.put_rounded(edit self, edit bits: Writer, steps: [Step]) {
  @block.clear()
  var front = Color {}, position: Size = 0
  for step in steps {
    opacity = step.color.opacity
    blocked = (opacity - front.opacity) >> @grid.opacity_shift
    (green, red, blue) = errors(step.color, @predictor.color(front, opacity), @grid.color_shift)
    depth = step.depth - @predictor.depth(edit position, opacity)
    @block.push([blocked, zigzag(green), zigzag(red), zigzag(blue), zigzag(depth)])
    front = step.color
  }

  @blocks.put(edit bits, @block)
}

simd fn PixelCoder.get_rounded(edit self, edit bits: Reader, count: Size, edit steps: List<Step>)
    fails BadNumber {
  claim if curves.is_curve(old steps) { curves.is_curve(steps) }

  @blocks.get(edit bits, count, edit @block)
  var front = Color {}, position: Size = 0
  for fields in @block {
    [blocked, green, red, blue, depth_error] = fields
    opacity = Opacity.of(front.opacity + (blocked << @grid.opacity_shift)) else fail BadNumber {}
    guess = @predictor.color(front, opacity)
    color =
      corrected(guess, (from_zigzag(green), from_zigzag(red), from_zigzag(blue)), @grid.color_shift)
    depth = @predictor.depth(edit position, opacity) + from_zigzag(depth_error)
    push_behind(edit steps, Step { depth: Key.of(depth) else fail BadNumber {}, color })
    front = color
  }
}

fn PixelCoder.put_last(edit self, edit bits: Writer, last: Step) {
  guess = @predictor.total()
  (green, red, blue) = errors(last.color, guess, 0)
  for i, error in [last.color.opacity - guess.opacity, green, red, blue] {
    @last_color[i].put_signed(edit bits, error)
  }

  is_solid = last.color.is_solid()
  edit code = if is_solid { @solid_depth } else { @last_depth }
  code.put_signed(edit bits, last.depth - @predictor.last_depth(is_solid))
}

fn PixelCoder.get_last(edit self, edit bits: Reader) -> Step fails BadNumber {
  guess = @predictor.total()
  opacity = Opacity.of(guess.opacity + @last_color[0].get_signed(edit bits)) else fail BadNumber {}
  green = @last_color[1].get_signed(edit bits)
  red = @last_color[2].get_signed(edit bits)
  blue = @last_color[3].get_signed(edit bits)
  color = corrected(Color { ..guess, opacity }, (green, red, blue), 0)

  edit code = if color.is_solid() { @solid_depth } else { @last_depth }
  depth = @predictor.last_depth(color.is_solid()) + code.get_signed(edit bits)
  Step { depth: Key.of(depth) else fail BadNumber {}, color }
}

inline fn push_behind(edit steps: List<Step>, step: Step) fails BadNumber {
  claim if curves.is_curve(old steps) { curves.is_curve(steps) }

  if steps.last() is some(front) and not can_follow(front, step) { fail BadNumber {} }
  steps.push(step)
}

// The fields for green, red and blue.
type Errors = (Difference, Difference, Difference)

inline fn errors(color: Color, guess: Color, shift: Shift) -> Errors {
  green = (color.green >> shift) - in_units(guess.green, shift)
  red = (color.red >> shift) - in_units(guess.red, shift)
  blue = (color.blue >> shift) - in_units(guess.blue, shift)
  (green, red - green, blue - green)
}

inline fn corrected(guess: Color, by: Errors, shift: Shift) -> Color fails BadNumber {
  (green, red, blue) = by
  Color {
    red: from_units(in_units(guess.red, shift) + red + green, shift),
    green: from_units(in_units(guess.green, shift) + green, shift),
    blue: from_units(in_units(guess.blue, shift) + blue + green, shift),
    opacity: guess.opacity,
  }
}

// Rounds a level to the nearest unit of the grid.
inline fn in_units(level: Level, shift: Shift) -> Int { (level + ((1 << shift) >> 1)) >> shift }

inline fn from_units(units: Int, shift: Shift) -> Level fails BadNumber {
  largest = colors.max_level >> shift
  if not (-largest <= units <= largest) { fail BadNumber {} }
  units << shift
}
