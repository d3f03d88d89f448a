// Pins the answers that README.md and NOTES.md warn of, since each could surprise a user.

import deepthin { Color, Index, Limits, Row, Sample, flatten_row, full, join_rows, merge_rows }
import ../core/fixtures { glow, gray }
import ../core/merge_fixtures { fire, haze }
import ./helpers { one_percent, packed, zero_limits }
import ./model { true_color }

fn samples_of_wall_behind(alpha: F32, level: F32) -> List<Sample> {
  pixel = [gray(1.0, 0.0, alpha), gray(2.0, level, 1.0)]
  Row.unpack(packed([pixel], one_percent)).samples(0)
}

test "packing a row's samples again starts its total errors afresh" {
  merged = Row.unpack(merge_rows([haze(), fire()], zero_limits))
  expect merged.total_error == Limits { color: 20_338, opacity: 658 }

  again = Row.unpack(packed([merged.samples(0)], zero_limits))
  expect merged.flatten(0).red == 1_930_830 and again.flatten(0).red == 1_930_830
  expect again.total_error == zero_limits
}

test "a light that's hidden behind a wall still raises the total color error" {
  wall = packed([[gray(1.0, 0.5, 1.0)]], one_percent)
  light = packed([[Sample { ..glow(9.0, 1000.0), alpha: 1.0 }]], one_percent)
  row = Row.unpack(merge_rows([wall, light], one_percent))
  expect row.samples(0).map(kept => kept.depth) == [1.0]
  expect row.flatten(0) == Color { red: 32_768, green: 32_768, blue: 32_768, opacity: full }
  expect row.total_error == Limits { color: 658_297, opacity: 1968 }
}

test "a bright object shows through the thickest smoke" {
  row = Row.unpack(packed([[gray(1.0, 0.0, 0.999), gray(2.0, 0.0, 0.999)]], zero_limits))
  expect row.flatten(0).opacity == 65_534
  expect row.flatten_with(0, Color { red: 65_535_000, opacity: full }, 3.0)
    == Color { red: 1000, opacity: 65_535 }
}

test "a surface that's nearly solid may lose its depth" {
  smoke = gray(1.0, 0.0, 0.995)
  nearly = Row.unpack(packed([[smoke, gray(2.0, 0.0, 0.99999994)]], one_percent))
  expect nearly.samples(0).map(kept => kept.depth) == [1.0] and nearly.flatten(0).opacity == 65_534

  solid = Row.unpack(packed([[smoke, gray(2.0, 0.0, 1.0)]], one_percent)).samples(0)
  expect solid.size == 2 and solid[1].alpha == 1.0 and solid[1].depth == 2.0
}

test "huge samples that cancel wipe out the light in front of them" {
  row = Row.unpack(packed([[glow(0.0, 0.5), glow(1.0, 1e30), glow(1.0, -1e30)]], zero_limits))
  expect row.flatten(0, 0.0).red == 32_768 and row.flatten(0).red == 0
}

test "two rows of the same size can change places unnoticed" {
  wall = gray(1.0, 0.0, 1.0)
  red = packed([[Sample { ..wall, red: 1.0 }]], zero_limits)
  blue = packed([[Sample { ..wall, blue: 1.0 }]], zero_limits)
  expect red.size == 25 and blue.size == 25

  picture = join_rows([red, blue])
  swapped = picture[..picture.size - 50] + blue + red
  index = Index.read(swapped)
  expect flatten_row(index.row(swapped, 0)) == [Color { blue: full, opacity: full }]
  expect flatten_row(index.row(swapped, 1)) == [Color { red: full, opacity: full }]
}

test "a wall comes back brighter or dimmer, to make up for the rounded smoke in front of it" {
  kept = samples_of_wall_behind(0.995, 1.0)
  expect [kept[1].red, kept[1].green, kept[1].blue].all(level => (level - 1.286).abs() < 0.001)
  expect true_color(kept, 2.0) == Color { red: 328, green: 328, blue: 328, opacity: full }

  expect (samples_of_wall_behind(0.999, 1.0)[1].red - 0.26).abs() < 0.005
  expect samples_of_wall_behind(0.995, 65_504.0)[1].red.round() == 84_173.0
}
