// Writes a row's pixels as bits, and reads them back.
//
// A pixel is its number of steps, less that of the pixel before, and then the steps from front to
// back. Each number is in the code of numbers.stet. A step has:
//
//   opacity  what it adds, in units of the grid. For the last step, the error of its guess
//   green    the error of its guess, in units of the grid, or for the last step exactly
//   red      the same, less green's error, since the two are usually wrong together
//   blue     the same as red
//   depth    a 1 bit if the guess is right, or else a 0 bit and the error of the guessed key

import cursor/low_bits { Reader, Writer }
import ./colors { Color, Level, Opacity }
import ./curves { Step, can_follow }
import ./depths { Key }
import ./numbers { BadNumber, Code }
import ./prediction { Predictor }
import ./thinning { Grid, Shift }

// A writer and a reader that have handled the same pixels have equal coders.
pub type PixelCoder {
  grid: Grid,
  predictor: Predictor = Predictor.new(),
  previous_count: Size = 0,
  count: Code = Code.new(),
  rounded: StepCodes = StepCodes {},
  last: StepCodes = StepCodes {},
  solid_depth: Code = Code.new(),
}

type StepCodes {
  opacity: Code = Code.new(),
  green: Code = Code.new(),
  red: Code = Code.new(),
  blue: Code = Code.new(),
  depth: Code = Code.new(),
}

pub fn PixelCoder.new(grid: Grid) -> PixelCoder { PixelCoder { grid } }

// The steps have to be a curve, with all but the last on the grid.
pub fn PixelCoder.put(edit self, edit bits: Writer, steps: [Step]) {
  @count.put_signed(edit bits, steps.size - @previous_count)
  @previous_count = steps.size
  last = steps.last() else return

  var front = Color {}, position: Size = 0
  for step in steps[..steps.size - 1] {
    opacity = step.color.opacity
    @rounded.opacity.put(edit bits, (opacity - front.opacity) >> @grid.opacity_shift)
    @rounded.put_color(edit bits, step.color, @predictor.color(front, opacity), @grid.color_shift)
    put_depth(edit @rounded.depth, edit bits, step.depth, @predictor.depth(edit position, opacity))
    front = step.color
  }

  guess = @predictor.total()
  @last.opacity.put_signed(edit bits, last.color.opacity - guess.opacity)
  @last.put_color(edit bits, last.color, guess, 0)
  is_solid = last.color.is_solid()
  edit code = if is_solid { @solid_depth } else { @last.depth }
  put_depth(edit code, edit bits, last.depth, @predictor.last_depth(is_solid))
  @predictor.learn(steps)
}

// Replaces `steps` with the next pixel's. It fails unless they make a curve.
pub fn PixelCoder.get(edit self, edit bits: Reader, edit steps: List<Step>) fails BadNumber {
  tested claim if succeeds { curves.is_curve(steps) }

  steps.clear()
  count = Size.of(@previous_count + @count.get_signed(edit bits)) else fail BadNumber {}
  @previous_count = count
  if count == 0 { return }

  var front = Color {}, position: Size = 0
  for _ in 1..count {
    blocked = @rounded.opacity.get(edit bits) << @grid.opacity_shift
    opacity = Opacity.of(front.opacity + blocked) else fail BadNumber {}
    guess = @predictor.color(front, opacity)
    color = @rounded.get_color(edit bits, opacity, guess, @grid.color_shift)
    depth = get_depth(edit @rounded.depth, edit bits, @predictor.depth(edit position, opacity))
    push_behind(edit steps, Step { depth, color })
    front = color
  }

  guess = @predictor.total()
  opacity = Opacity.of(guess.opacity + @last.opacity.get_signed(edit bits)) else fail BadNumber {}
  color = @last.get_color(edit bits, opacity, guess, 0)
  edit code = if color.is_solid() { @solid_depth } else { @last.depth }
  depth = get_depth(edit code, edit bits, @predictor.last_depth(color.is_solid()))
  push_behind(edit steps, Step { depth, color })
  @predictor.learn(steps)
}

inline fn push_behind(edit steps: List<Step>, step: Step) fails BadNumber {
  if steps.last() is some(front) and not can_follow(front, step) { fail BadNumber {} }
  steps.push(step)
}

inline fn StepCodes.put_color(
  edit self,
  edit bits: Writer,
  color: Color,
  guess: Color,
  shift: Shift,
) {
  green_error = (color.green >> shift) - in_units(guess.green, shift)
  @green.put_signed(edit bits, green_error)
  @red.put_signed(edit bits, (color.red >> shift) - in_units(guess.red, shift) - green_error)
  @blue.put_signed(edit bits, (color.blue >> shift) - in_units(guess.blue, shift) - green_error)
}

inline fn StepCodes.get_color(
  edit self,
  edit bits: Reader,
  opacity: Opacity,
  guess: Color,
  shift: Shift,
) -> Color fails BadNumber {
  green_error = @green.get_signed(edit bits)
  red_error = @red.get_signed(edit bits) + green_error
  blue_error = @blue.get_signed(edit bits) + green_error
  Color {
    red: from_units(in_units(guess.red, shift) + red_error, shift),
    green: from_units(in_units(guess.green, shift) + green_error, shift),
    blue: from_units(in_units(guess.blue, shift) + blue_error, shift),
    opacity,
  }
}

// Rounds a level to the nearest unit of the grid.
inline fn in_units(level: Level, shift: Shift) -> Int { (level + ((1 << shift) >> 1)) >> shift }

inline fn from_units(units: Int, shift: Shift) -> Level fails BadNumber {
  largest = colors.max_level >> shift
  if not (-largest <= units <= largest) { fail BadNumber {} }
  units << shift
}

// Neighbors often share a depth exactly, as they do in a volume that was rendered in slices.
inline fn put_depth(edit code: Code, edit bits: Writer, depth: Key, guess: Key) {
  bits.put(Int(depth == guess), 1)
  if depth != guess { code.put_signed(edit bits, depth - guess) }
}

inline fn get_depth(edit code: Code, edit bits: Reader, guess: Key) -> Key fails BadNumber {
  is_right = bits.unsigned(1) catch _ { fail BadNumber {} }
  if is_right == 1 { return guess }
  Key.of(guess + code.get_signed(edit bits)) else fail BadNumber {}
}
