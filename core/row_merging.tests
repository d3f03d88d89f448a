import random
import ./fixtures { glow, gray, sample, sealed }
import ./merge_fixtures {
  any_row, blue_smoke, empty, fire, flicker, haze, red_smoke, row_of, smoke, wall, with_any_tail,
}
import ./pictures { Index, join_rows }
import ./row_reader { flatten_row }
import /tests/helpers { limits_of, one_percent, packed, zero_limits }

fn color(red: Int, green: Int, blue: Int, opacity: Int) -> Color {
  Color { red, green, blue, opacity }
}

fn unpacked_merge(packed_rows: [List<u8>], limits: Limits = zero_limits) -> Row {
  Row.unpack(merge_rows(packed_rows, limits))
}

fn refusal_of_rows(packed_rows: [List<u8>], limits: Limits = zero_limits) -> BadMerge {
  _ = merge_rows(packed_rows, limits) catch e { return e }
  panic("the rows were merged")
}

fn in_words(refusal: BadMerge) -> Text { "{refusal}" }

test "a wall in the middle of smoke ends the pixel, in either order" {
  row = unpacked_merge(if each(true, false) { [smoke(), wall(2.0)] } else { [wall(2.0), smoke()] })
  expect row.flatten(0, 1.5) == color(13_107, 13_107, 13_107, 13_107)
  expect row.flatten(0, 2.0) == color(13_107, full, 13_107, full)
  expect row.flatten(0) == color(13_107, full, 13_107, full)
  expect row.samples(0).map(kept => kept.depth) == [1.0, 2.0] and row.samples(0)[1].alpha == 1.0
}

test "two smokes dim each other" {
  row = unpacked_merge([red_smoke(), blue_smoke()])
  expect row.flatten(0, 2.0) == color(13_107, 0, 20_971, 34_078)
  expect row.flatten(0, 3.0) == color(19_399, 0, 20_971, 40_370)
  expect row.flatten(0) == color(19_399, 0, 31_037, 50_436)
  expect 1 <= row.total_error.color <= 5 and row.total_error.opacity <= 4
  expect unpacked_merge([red_smoke(), blue_smoke()], limits_of(30_000)).flatten(0) == row.flatten(0)
}

test "at the same depth, the row that's listed first is in front" {
  decal = row_of([sample(5.0, 0.2, 0.0, 0.0, 0.2)])
  row = unpacked_merge([decal, wall(5.0)])
  expect row.flatten(0) == color(13_107, 52_428, 0, full) and row.samples(0).size == 1
  expect unpacked_merge([wall(5.0), decal]).flatten(0) == color(0, full, 0, full)
}

test "merged smoke isn't solid, and a wall that's merged later keeps its depth" {
  thick =
    merge_rows([row_of([gray(1.0, 0.0, 0.999)]), row_of([gray(2.0, 0.0, 0.999)])], zero_limits)
  expect flatten_row(thick) == [Color { opacity: 65_534 }]

  row = unpacked_merge([thick, row_of([gray(9.1, 0.0, 1.0)])])
  expect row.flatten(0, F32(9.1).nextafter(0.0)).opacity == 65_534
  expect row.flatten(0, 9.1).opacity == full
}

test "the total error covers a fire that thinned smoke dims too much" {
  thinned = haze()
  expect Row.unpack(thinned).samples(0).size == 1
  expect flatten_row(thinned, 1.0) == [Color { opacity: 1174 }]

  bytes = merge_rows([thinned, row_of([glow(2.0, 30.0)])], zero_limits)
  row = Row.unpack(bytes)
  expect row.flatten(0) == color(1_930_830, 0, 0, 1174) and row.limits == zero_limits
  expect 17_526 <= row.total_error.color <= 20_339 and 584 <= row.total_error.opacity <= 659

  picture = join_rows([thinned, bytes])
  read_back = Row.unpack(Index.read(picture).row(picture, 1))
  expect read_back.limits == zero_limits and read_back.total_error == row.total_error
}

test "one row alone is thinned again" {
  layers = List.filled_by(40, i => sample(F32(i), 0.004, 0.004, 0.005, 0.005))
  limits = Limits { color: 655, opacity: 257 }
  bytes = packed([layers + [sample(50.0, 0.5, 0.1, 0.1, 1.0)]], limits)
  row = Row.unpack(bytes)
  expect row.total_error == limits

  preview = unpacked_merge([bytes], limits_of(3276))
  expect preview.samples(0).size < row.samples(0).size and preview.flatten(0) == row.flatten(0)
  expect preview.samples(0).last() is some(last) and last.depth == 50.0 and last.alpha == 1.0
  expect preview.total_error == Limits { color: 3931, opacity: 3533 }
}

test "rows with no pixels can be merged" {
  expect unpacked_merge([packed([], zero_limits), packed([], limits_of(9))]).width() == 0
}

test "empty rows merge to an empty row with the new limits" {
  width = each(0, 1, 100)
  expect merge_rows([empty(0, width), empty(655, width), empty(3276, width)], limits_of(257))
    == empty(257, width)

  loosest = Limits { color: max_level, opacity: full }
  expect merge_rows(List.filled(each(1, 2), packed([[]], loosest)), loosest)
    == packed([[]], loosest)
}

test "one row among empty ones is thinned again, wherever it's listed" {
  var packed_rows = List.filled(5, empty(655))
  packed_rows.insert(each(0..=5), fire(655))
  expect merge_rows(packed_rows, one_percent) == merge_rows([fire(655)], one_percent)

  row = unpacked_merge(packed_rows, one_percent)
  expect row.flatten(0) == color(1_966_050, 0, 0, 0) and row.total_error == limits_of(1310)
}

test "rows of clear samples add nothing to the total errors" {
  packed_rows = [fire(655)] + List.filled(5, packed([[gray(1.0, 0.0, 0.0)]], one_percent))
  expect unpacked_merge(packed_rows, one_percent).total_error == limits_of(1310)
  expect merge_rows(packed_rows, one_percent) == merge_rows([fire(655)], one_percent)
}

test "a row counts if any sample isn't clear" {
  other = each(
    packed([[gray(1.0, 0.0, 0.0), gray(1.0, 0.0, 1e-9)]], one_percent),
    packed([[glow(1.0, 1.0), glow(1.0, -1.0)]], one_percent),
  )

  expect unpacked_merge([fire(655), other], one_percent).total_error
    == Limits { color: 21_648, opacity: 1968 }
}

test "an empty row between two others changes nothing" {
  bytes = merge_rows([haze(), empty(3276), fire()], zero_limits)
  expect bytes == merge_rows([haze(), fire()], zero_limits)

  row = Row.unpack(bytes)
  expect row.flatten(0) == color(1_930_830, 0, 0, 1174)
  expect row.total_error == Limits { color: 20_338, opacity: 658 }
}

test "a merge of empty rows is left out of the next merge" {
  nothing = merge_rows([empty(0), empty(655), empty(3276)], limits_of(257))
  expect unpacked_merge([nothing, fire()]).total_error == zero_limits
}

test "an empty row's limits can't make the total error too large" {
  loosest = packed([[]], Limits { color: max_level, opacity: 0 })
  expect unpacked_merge([loosest, fire()]).total_error == zero_limits
}

test "a row whose samples left no steps still counts" {
  expect unpacked_merge([flicker(), fire()]).total_error == Limits { color: 20_338, opacity: 658 }

  // This rounds to no opacity, but takes 14 units from the fire.
  faint = row_of([gray(1.0, 0.0, 0.000007)])
  expect unpacked_merge([faint, fire()]).total_error == Limits { color: 33, opacity: 3 }
}

test "a merge that leaves no steps isn't empty, if any of its rows had samples" {
  stepless = merge_rows([empty(0), flicker()], zero_limits)
  expect Row.unpack(stepless).samples(0).is_empty()
  expect unpacked_merge([stepless, fire()]).total_error == Limits { color: 20_338, opacity: 658 }
}

test "a refusal of rows names its problem, and its input or pixel" {
  expect refusal_of_rows([]) == BadMerge { problem: :no_inputs }
  expect refusal_of_rows([smoke(), packed([[], []], zero_limits)])
    == BadMerge { problem: :wrong_width, input: 1 }
  expect refusal_of_rows([smoke(), smoke(), [1, 2]])
    == BadMerge { problem: :damaged(:truncated), input: 2 }
  expect refusal_of_rows([row_of([glow(1.0, 600_000.0)]), row_of([glow(2.0, 600_000.0)])])
    == BadMerge { problem: :too_bright, pixel: 0 }
  expect refusal_of_rows([smoke(), smoke()], Limits { color: max_level, opacity: 0 })
    == BadMerge { problem: :error_too_large }
}

test "an empty row is still checked, and a refusal counts it" {
  expect refusal_of_rows([empty(0, width: 2), fire()])
    == BadMerge { problem: :wrong_width, input: 1 }
  expect refusal_of_rows([empty(0), each(fire(), empty(0)), empty(0, width: each(0, 2))])
    == BadMerge { problem: :wrong_width, input: 2 }

  for bit in 0..8 * empty(0).size {
    var damaged = empty(0)
    damaged[bit / 8] ^= u8(1 << (bit % 8))
    expect refusal_of_rows([empty(0), fire(), damaged])
      == BadMerge { problem: :damaged(:bad_checksum), input: 2 }
  }

  // This has a good checksum, but one of its two pixels is missing.
  forged = sealed([3, 2, 0, 0, 1])
  expect refusal_of_rows([empty(0, width: 2), forged])
    == BadMerge { problem: :damaged(:malformed), input: 1 }
}

test "a merge refuses any row that goes on past its end" (seed: u64) {
  var rng = random.new(seed)
  count = rng.between(1, 4)
  input = rng.below(count)
  var packed_rows = List.filled_by(count, _ => any_row(edit rng))
  packed_rows[input] = with_any_tail(edit rng, packed_rows[input])
  expect refusal_of_rows(packed_rows) is BadMerge { problem: :damaged(_), .. }
  expect refusal_of_rows(packed_rows).input == input
}

test "a refusal is put in words" {
  expect in_words(BadMerge { problem: :no_inputs }) == "there's nothing to merge"
  expect in_words(BadMerge { problem: :wrong_width, input: 1 })
    == "input 1: it isn't as wide as the first input"
  expect in_words(BadMerge { problem: :wrong_height, input: 1 })
    == "input 1: it isn't as high as the first input"
  expect in_words(BadMerge { problem: :damaged(:truncated), input: 0, row: 7 })
    == "input 0: row 7: the data ends too soon"
  expect in_words(BadMerge { problem: :too_bright, row: 7, pixel: 2 })
    == "row 7: pixel 2: the merged color adds up to more than a million times white"
  expect in_words(BadMerge { problem: :error_too_large })
    == "the total color error would be more than a million times white"
}
