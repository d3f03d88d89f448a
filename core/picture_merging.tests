import random
import ./colors { max_level }
import ./fixtures { glow, sealed }
import ./merge_fixtures {
  any_row, blue_smoke, empty, fire, haze, red_smoke, smoke, wall, with_any_tail,
}
import ./pictures { join_rows }
import ./rows { Row }
import /tests/helpers { limits_of, one_percent, packed, zero_limits }

fn smoke_picture() -> List<u8> { join_rows([smoke(), red_smoke()]) }

fn wall_picture() -> List<u8> { join_rows([wall(2.0), blue_smoke()]) }

fn refusal_of_pictures(pictures: [List<u8>], limits: Limits = zero_limits) -> BadMerge {
  _ = merge_pictures(pictures, limits) catch e { return e }
  panic("the pictures were merged")
}

test "a merged picture is made of the merged rows" {
  limits = limits_of(each(0, 30_000))
  expect merge_pictures([smoke_picture(), wall_picture()], limits) == join_rows([
    merge_rows([smoke(), wall(2.0)], limits),
    merge_rows([red_smoke(), blue_smoke()], limits),
  ])
  expect merge_pictures([join_rows([]), join_rows([])], limits) == join_rows([])
}

test "pictures leave out their empty rows, row by row" {
  picture =
    merge_pictures([join_rows([fire(), empty(655)]), join_rows([empty(655), haze()])], zero_limits)
  index = Index.read(picture)
  expect Row.unpack(index.row(picture, 0)).total_error == zero_limits
  expect Row.unpack(index.row(picture, 1)).total_error == one_percent
}

test "a refusal of pictures names its problem, and its input, row or pixel" {
  expect refusal_of_pictures([]) == BadMerge { problem: :no_inputs }
  expect refusal_of_pictures([join_rows([smoke()]), wall_picture()])
    == BadMerge { problem: :wrong_height, input: 1 }

  wide = packed([[], []], zero_limits)
  expect refusal_of_pictures([wall_picture(), wall_picture(), join_rows([wide, wide])])
    == BadMerge { problem: :wrong_width, input: 2 }
  expect refusal_of_pictures([wall_picture()[..wall_picture().size - 1]])
    == BadMerge { problem: :damaged(:truncated), input: 0, row: 1 }

  bright = join_rows([wide, wide, packed([[], [glow(1.0, 600_000.0)]], zero_limits)])
  expect refusal_of_pictures([bright, bright])
    == BadMerge { problem: :too_bright, row: 2, pixel: 1 }

  rough = join_rows([smoke(), packed([[glow(1.0, 1.0)]], Limits { color: max_level, opacity: 0 })])
  expect refusal_of_pictures([rough], limits_of(1))
    == BadMerge { problem: :error_too_large, row: 1 }
}

test "a flipped bit in a picture is refused, with its input and its row" {
  index = Index.read(wall_picture())
  for bit in 0..8 * wall_picture().size {
    var damaged = wall_picture()
    damaged[bit / 8] ^= u8(1 << (bit % 8))
    refusal = refusal_of_pictures([smoke_picture(), damaged])
    expect refusal.problem is :damaged(_) and refusal.input == 1 and refusal.pixel is none
    expect refusal.row == [0, 1].find_last_where(y => index.row_range(y).0 <= bit / 8)
  }
}

test "a row whose steps are forged is refused" {
  forged = sealed([1, 1, 0, 0, 3])
  expect refusal_of_pictures([smoke_picture(), join_rows([smoke(), forged])])
    == BadMerge { problem: :damaged(:malformed), input: 1, row: 1 }
}

test "two pictures in one file are refused, and so is a picture of no rows with a byte added" {
  file = each(join_rows([empty(655)]) + join_rows([fire(655)]), join_rows([]) + [0])
  expect refusal_of_pictures([file], one_percent)
    == BadMerge { problem: :damaged(:malformed), input: 0 }
}

test "a picture with a byte added can't be merged, but its index and its row can be read" {
  picture = join_rows([fire(655)])
  longer = picture + [0]
  expect Index.read(longer).row(longer, 0) == fire(655)
  expect refusal_of_pictures([picture, longer], one_percent)
    == BadMerge { problem: :damaged(:malformed), input: 1 }
}

test "a merge refuses any picture that goes on past its end" (seed: u64) {
  var rng = random.new(seed)
  count = rng.between(1, 4)
  input = rng.below(count)
  height = rng.below(3)
  var files = List.filled_by(count, _ => join_rows(List.filled_by(height, _ => any_row(edit rng))))
  expect Index.read(merge_pictures(files, zero_limits)).height() == height
  files[input] = with_any_tail(edit rng, files[input])
  expect refusal_of_pictures(files) == BadMerge { problem: :damaged(:malformed), input }
}
