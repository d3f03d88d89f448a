import codec
import random
import ./colors { Color, full, max_level }
import ./damage { add_checksum }
import ./fixtures { any_pixel, gray }
import ./picture_merging { merge_pictures }
import ./pictures { Index, join_rows }
import ./row_reader { flatten_row }
import ./samples { Sample }
import /tests/helpers { limits_of, one_percent, packed, zero_limits }

fn sample(depth: F32, red: F32, green: F32, blue: F32, alpha: F32) -> Sample {
  Sample { depth, red, green, blue, alpha }
}

fn color(red: Int, green: Int, blue: Int, opacity: Int) -> Color {
  Color { red, green, blue, opacity }
}

// A row of one pixel, with limits of 0.
fn row_of(samples: [Sample]) -> List<u8> { packed([samples], zero_limits) }

fn unpacked_merge(packed_rows: [List<u8>], limits: Limits = zero_limits) -> Row {
  Row.unpack(merge_rows(packed_rows, limits))
}

fn smoke() -> List<u8> { row_of([gray(1.0, 0.2, 0.2), gray(3.0, 0.2, 0.2)]) }

fn wall(depth: F32) -> List<u8> { row_of([sample(depth, 0.0, 1.0, 0.0, 1.0)]) }

fn red_smoke() -> List<u8> {
  row_of([sample(1.0, 0.2, 0.0, 0.0, 0.2), sample(3.0, 0.2, 0.0, 0.0, 0.2)])
}

fn blue_smoke() -> List<u8> {
  row_of([sample(2.0, 0.0, 0.0, 0.4, 0.4), sample(4.0, 0.0, 0.0, 0.4, 0.4)])
}

fn glow(depth: F32, red: F32) -> Sample { sample(depth, red, 0.0, 0.0, 0.0) }

test "a wall in the middle of smoke ends the pixel, in either order" {
  row = unpacked_merge(if each(true, false) { [smoke(), wall(2.0)] } else { [wall(2.0), smoke()] })
  expect row.flatten(0, 1.5) == color(13_107, 13_107, 13_107, 13_107)
  expect row.flatten(0, 2.0) == color(13_107, full, 13_107, full)
  expect row.flatten(0) == color(13_107, full, 13_107, full)
  expect row.samples(0).map(kept => kept.depth) == [1.0, 2.0] and row.samples(0)[1].alpha == 1.0
}

test "two smokes dim each other" {
  row = unpacked_merge([red_smoke(), blue_smoke()])
  expect row.flatten(0, 2.0) == color(13_107, 0, 20_971, 34_078)
  expect row.flatten(0, 3.0) == color(19_399, 0, 20_971, 40_370)
  expect row.flatten(0) == color(19_399, 0, 31_037, 50_436)
  expect 1 <= row.total_error.color <= 5 and row.total_error.opacity <= 4
  expect unpacked_merge([red_smoke(), blue_smoke()], limits_of(30_000)).flatten(0) == row.flatten(0)
}

test "at the same depth, the row that's listed first is in front" {
  decal = row_of([sample(5.0, 0.2, 0.0, 0.0, 0.2)])
  row = unpacked_merge([decal, wall(5.0)])
  expect row.flatten(0) == color(13_107, 52_428, 0, full) and row.samples(0).size == 1
  expect unpacked_merge([wall(5.0), decal]).flatten(0) == color(0, full, 0, full)
}

test "merged smoke isn't solid, and a wall that's merged later keeps its depth" {
  thick =
    merge_rows([row_of([gray(1.0, 0.0, 0.999)]), row_of([gray(2.0, 0.0, 0.999)])], zero_limits)
  expect flatten_row(thick) == [Color { opacity: 65_534 }]

  row = unpacked_merge([thick, row_of([gray(9.1, 0.0, 1.0)])])
  expect row.flatten(0, F32(9.1).nextafter(0.0)).opacity == 65_534
  expect row.flatten(0, 9.1).opacity == full
}

test "the total error covers a fire that thinned smoke dims too much" {
  thinned = packed([[gray(1.0, 0.0, 0.009), gray(3.0, 0.0, 0.009)]], one_percent)
  expect Row.unpack(thinned).samples(0).size == 1
  expect flatten_row(thinned, 1.0) == [Color { opacity: 1174 }]

  bytes = merge_rows([thinned, row_of([glow(2.0, 30.0)])], zero_limits)
  row = Row.unpack(bytes)
  expect row.flatten(0) == color(1_930_830, 0, 0, 1174) and row.limits == zero_limits
  expect 17_526 <= row.total_error.color <= 20_339 and 584 <= row.total_error.opacity <= 659

  picture = join_rows([thinned, bytes])
  read_back = Row.unpack(Index.read(picture).row(picture, 1))
  expect read_back.limits == zero_limits and read_back.total_error == row.total_error
}

test "one row alone is thinned again" {
  layers = List.filled_by(40, i => sample(F32(i), 0.004, 0.004, 0.005, 0.005))
  limits = Limits { color: 655, opacity: 257 }
  bytes = packed([layers + [sample(50.0, 0.5, 0.1, 0.1, 1.0)]], limits)
  row = Row.unpack(bytes)
  expect row.total_error == limits

  preview = unpacked_merge([bytes], limits_of(3276))
  expect preview.samples(0).size < row.samples(0).size and preview.flatten(0) == row.flatten(0)
  expect preview.samples(0).last() is some(last) and last.depth == 50.0 and last.alpha == 1.0
  expect preview.total_error == Limits { color: 3931, opacity: 3533 }
}

test "rows with no pixels can be merged" {
  expect unpacked_merge([packed([], zero_limits), packed([], limits_of(9))]).width() == 0
}

fn empty(limit: Int, width: Size = 1) -> List<u8> {
  packed(List.filled(width, []), limits_of(limit))
}

test "empty rows merge to an empty row with the new limits" {
  width = each(0, 1, 100)
  expect merge_rows([empty(0, width), empty(655, width), empty(3276, width)], limits_of(257))
    == empty(257, width)

  loosest = Limits { color: max_level, opacity: full }
  expect merge_rows(List.filled(each(1, 2), packed([[]], loosest)), loosest)
    == packed([[]], loosest)
}

fn fire(limit: Int = 0) -> List<u8> { packed([[glow(2.0, 30.0)]], limits_of(limit)) }

fn haze() -> List<u8> {
  packed([[gray(1.0, 0.0, 0.009), gray(3.0, 0.0, 0.009)]], one_percent)
}

test "one row among empty ones is thinned again, wherever it's listed" {
  var packed_rows = List.filled(5, empty(655))
  packed_rows.insert(each(0..=5), fire(655))
  expect merge_rows(packed_rows, one_percent) == merge_rows([fire(655)], one_percent)

  row = unpacked_merge(packed_rows, one_percent)
  expect row.flatten(0) == color(1_966_050, 0, 0, 0) and row.total_error == limits_of(1310)
}

test "rows of clear samples add nothing to the total errors" {
  packed_rows = [fire(655)] + List.filled(5, packed([[gray(1.0, 0.0, 0.0)]], one_percent))
  expect unpacked_merge(packed_rows, one_percent).total_error == limits_of(1310)
  expect merge_rows(packed_rows, one_percent) == merge_rows([fire(655)], one_percent)
}

// This was packed from one clear sample, before such a row was empty.
const old_clear_row = "01018f058f050139311cf1"

test "a row counts if any sample isn't clear, or if it was saved as counting" {
  other = each(
    packed([[gray(1.0, 0.0, 0.0), gray(1.0, 0.0, 1e-9)]], one_percent),
    packed([[glow(1.0, 1.0), glow(1.0, -1.0)]], one_percent),
    codec.from_hex(old_clear_row) else panic("it's written in hex"),
  )

  expect unpacked_merge([fire(655), other], one_percent).total_error
    == Limits { color: 21_648, opacity: 1968 }
}

test "an empty row between two others changes nothing" {
  bytes = merge_rows([haze(), empty(3276), fire()], zero_limits)
  expect bytes == merge_rows([haze(), fire()], zero_limits)

  row = Row.unpack(bytes)
  expect row.flatten(0) == color(1_930_830, 0, 0, 1174)
  expect row.total_error == Limits { color: 20_338, opacity: 658 }
}

test "a merge of empty rows is left out of the next merge" {
  nothing = merge_rows([empty(0), empty(655), empty(3276)], limits_of(257))
  expect unpacked_merge([nothing, fire()]).total_error == zero_limits
}

test "an empty row's limits can't make the total error too large" {
  loosest = packed([[]], Limits { color: max_level, opacity: 0 })
  expect unpacked_merge([loosest, fire()]).total_error == zero_limits
}

test "a row with only some empty pixels counts, and gives the bytes that it always has" {
  right = packed([[], [sample(5.0, 0.0, 1.0, 0.0, 1.0)]], one_percent)
  left = packed([[glow(2.0, 30.0)], []], zero_limits)
  bytes = merge_rows([right, left], zero_limits)
  expect Row.unpack(bytes).total_error == Limits { color: 20_339, opacity: 658 }
  expect codec.hex(bytes)
    == "02020000f39e0192051e00002cfedf01000000030000000100feff0300fcff0700"
      + "c0e2ff0e00d0ff1f0000003000002800b5b21698"
}

// At depth 2, the samples are 590 units redder than the row, which has no steps.
fn flicker() -> List<u8> { packed([[glow(1.0, 0.009), glow(3.0, -0.009)]], one_percent) }

test "a row whose samples left no steps still counts" {
  expect unpacked_merge([flicker(), fire()]).total_error == Limits { color: 20_338, opacity: 658 }

  // This rounds to no opacity, but takes 14 units from the fire.
  faint = row_of([gray(1.0, 0.0, 0.000007)])
  expect unpacked_merge([faint, fire()]).total_error == Limits { color: 33, opacity: 3 }
}

test "a merge that leaves no steps isn't empty, if any of its rows had samples" {
  stepless = merge_rows([empty(0), flicker()], zero_limits)
  expect Row.unpack(stepless).samples(0).is_empty()
  expect unpacked_merge([stepless, fire()]).total_error == Limits { color: 20_338, opacity: 658 }
}

fn refusal_of_rows(packed_rows: [List<u8>], limits: Limits = zero_limits) -> BadMerge {
  _ = merge_rows(packed_rows, limits) catch e { return e }
  panic("the rows were merged")
}

fn refusal_of_pictures(pictures: [List<u8>], limits: Limits = zero_limits) -> BadMerge {
  _ = merge_pictures(pictures, limits) catch e { return e }
  panic("the pictures were merged")
}

test "a refusal of rows names its problem, and its input or pixel" {
  expect refusal_of_rows([]) == BadMerge { problem: :no_inputs }
  expect refusal_of_rows([smoke(), packed([[], []], zero_limits)])
    == BadMerge { problem: :wrong_width, input: 1 }
  expect refusal_of_rows([smoke(), smoke(), [1, 2]])
    == BadMerge { problem: :damaged(:truncated), input: 2 }
  expect refusal_of_rows([row_of([glow(1.0, 600_000.0)]), row_of([glow(2.0, 600_000.0)])])
    == BadMerge { problem: :too_bright, pixel: 0 }
  expect refusal_of_rows([smoke(), smoke()], Limits { color: max_level, opacity: 0 })
    == BadMerge { problem: :error_too_large }
}

test "an empty row is still checked, and a refusal counts it" {
  expect refusal_of_rows([empty(0, width: 2), fire()])
    == BadMerge { problem: :wrong_width, input: 1 }
  expect refusal_of_rows([empty(0), each(fire(), empty(0)), empty(0, width: each(0, 2))])
    == BadMerge { problem: :wrong_width, input: 2 }

  for bit in 0..8 * empty(0).size {
    var damaged = empty(0)
    damaged[bit / 8] ^= u8(1 << (bit % 8))
    expect refusal_of_rows([empty(0), fire(), damaged])
      == BadMerge { problem: :damaged(:bad_checksum), input: 2 }
  }

  // This has a good checksum, but one of its two pixels is missing.
  var forged: List<u8> = [3, 2, 0, 0, 1]
  add_checksum(edit forged)
  expect refusal_of_rows([empty(0, width: 2), forged])
    == BadMerge { problem: :damaged(:malformed), input: 1 }
}

fn smoke_picture() -> List<u8> { join_rows([smoke(), red_smoke()]) }

fn wall_picture() -> List<u8> { join_rows([wall(2.0), blue_smoke()]) }

test "a merged picture is made of the merged rows" {
  limits = limits_of(each(0, 30_000))
  expect merge_pictures([smoke_picture(), wall_picture()], limits) == join_rows([
    merge_rows([smoke(), wall(2.0)], limits),
    merge_rows([red_smoke(), blue_smoke()], limits),
  ])
  expect merge_pictures([join_rows([]), join_rows([])], limits) == join_rows([])
}

test "pictures leave out their empty rows, row by row" {
  picture =
    merge_pictures([join_rows([fire(), empty(655)]), join_rows([empty(655), haze()])], zero_limits)
  index = Index.read(picture)
  expect Row.unpack(index.row(picture, 0)).total_error == zero_limits
  expect Row.unpack(index.row(picture, 1)).total_error == one_percent
}

// This was written before version 3, from the samples of `empty(655)` above those of `flicker()`.
const old_picture = "44504c3101000000000000000200000000000000e41569620b00000000000000"
  + "1600000000000000a9a47eef01018f058f050139311cf101018f058f050139311cf1"

test "a picture from before empty rows were marked merges as it did" {
  saved = codec.from_hex(old_picture) else panic("it's written in hex")
  index = Index.read(saved)
  expect index.row(saved, 0) == index.row(saved, 1)

  picture = merge_pictures([saved, join_rows([fire(), fire()])], zero_limits)
  expect codec.hex(Index.read(picture).row(picture, each(0, 1)))
    == "02010000f29e0192051e00002cfedf010000000300000034ac4ec7"
}

test "a flipped bit in a picture is refused, with its input and its row" {
  index = Index.read(wall_picture())
  for bit in 0..8 * wall_picture().size {
    var damaged = wall_picture()
    damaged[bit / 8] ^= u8(1 << (bit % 8))
    refusal = refusal_of_pictures([smoke_picture(), damaged])
    expect refusal.problem is :damaged(_) and refusal.input == 1 and refusal.pixel is none
    expect refusal.row == [0, 1].find_last_where(y => index.row_range(y).0 <= bit / 8)
  }
}

test "a refusal of pictures names its problem, and its input, row or pixel" {
  expect refusal_of_pictures([]) == BadMerge { problem: :no_inputs }
  expect refusal_of_pictures([join_rows([smoke()]), wall_picture()])
    == BadMerge { problem: :wrong_height, input: 1 }

  wide = packed([[], []], zero_limits)
  expect refusal_of_pictures([wall_picture(), wall_picture(), join_rows([wide, wide])])
    == BadMerge { problem: :wrong_width, input: 2 }
  expect refusal_of_pictures([wall_picture()[..wall_picture().size - 1]])
    == BadMerge { problem: :damaged(:truncated), input: 0, row: 1 }

  bright = join_rows([wide, wide, packed([[], [glow(1.0, 600_000.0)]], zero_limits)])
  expect refusal_of_pictures([bright, bright])
    == BadMerge { problem: :too_bright, row: 2, pixel: 1 }

  rough = join_rows([smoke(), packed([[glow(1.0, 1.0)]], Limits { color: max_level, opacity: 0 })])
  expect refusal_of_pictures([rough], limits_of(1))
    == BadMerge { problem: :error_too_large, row: 1 }
}

test "two pictures in one file are refused, and so is a picture of no rows with a byte added" {
  file = each(join_rows([empty(655)]) + join_rows([fire(655)]), join_rows([]) + [0])
  expect refusal_of_pictures([file], one_percent)
    == BadMerge { problem: :damaged(:malformed), input: 0 }
}

test "a picture with a byte added can't be merged, but its index and its row can be read" {
  picture = join_rows([fire(655)])
  longer = picture + [0]
  expect Index.read(longer).row(longer, 0) == fire(655)
  expect refusal_of_pictures([picture, longer], one_percent)
    == BadMerge { problem: :damaged(:malformed), input: 1 }
}

fn any_row(edit rng: random.Rng) -> List<u8> {
  packed([any_pixel(edit rng, max_samples: 3)], one_percent)
}

// Adds zeros, noise, a second copy, or a checksum that makes the whole look sound.
fn with_any_tail(edit rng: random.Rng, bytes: [u8]) -> List<u8> {
  var longer = copy bytes
  match rng.below(4) {
    0 => longer.grow_by(rng.between(1, 9), 0)
    1 => longer.append(List.filled_by(rng.between(1, 40), _ => u8(rng.below(256))))
    2 => longer.extend(bytes)
    else => add_checksum(edit longer)
  }

  longer
}

test "a merge refuses any row or picture that goes on past its end" (seed: u64) {
  var rng = random.new(seed)
  count = rng.between(1, 4)
  input = rng.below(count)

  var packed_rows = List.filled_by(count, _ => any_row(edit rng))
  packed_rows[input] = with_any_tail(edit rng, packed_rows[input])
  expect refusal_of_rows(packed_rows) is BadMerge { problem: :damaged(_), .. }
  expect refusal_of_rows(packed_rows).input == input

  height = rng.below(3)
  var files = List.filled_by(count, _ => join_rows(List.filled_by(height, _ => any_row(edit rng))))
  expect Index.read(merge_pictures(files, zero_limits)).height() == height
  files[input] = with_any_tail(edit rng, files[input])
  expect refusal_of_pictures(files) == BadMerge { problem: :damaged(:malformed), input }
}

test "a row whose steps are forged is refused" {
  var forged: List<u8> = [1, 1, 0, 0, 3]
  add_checksum(edit forged)
  expect refusal_of_pictures([smoke_picture(), join_rows([smoke(), forged])])
    == BadMerge { problem: :damaged(:malformed), input: 1, row: 1 }
}

fn in_words(refusal: BadMerge) -> Text { "{refusal}" }

test "a refusal is put in words" {
  expect in_words(BadMerge { problem: :no_inputs }) == "there's nothing to merge"
  expect in_words(BadMerge { problem: :wrong_width, input: 1 })
    == "input 1: it isn't as wide as the first input"
  expect in_words(BadMerge { problem: :wrong_height, input: 1 })
    == "input 1: it isn't as high as the first input"
  expect in_words(BadMerge { problem: :damaged(:truncated), input: 0, row: 7 })
    == "input 0: row 7: the data ends too soon"
  expect in_words(BadMerge { problem: :too_bright, row: 7, pixel: 2 })
    == "row 7: pixel 2: the merged color adds up to more than a million times white"
  expect in_words(BadMerge { problem: :error_too_large })
    == "the total color error would be more than a million times white"
}
