// Pictures outlive the code that wrote them, so a change that alters these bytes needs a new
// version of the format. core/pixels.tests pins the pixels' bits on every grid too.

import codec
import deepthin { Index, Limits, Row, Sample, flatten_row, join_rows, merge_pictures, merge_rows }
import ../core/fixtures { glow, gray, sample }
import ../core/merge_fixtures { fire }
import ./helpers { one_percent, packed, zero_limits }
import ./model { true_color }

fn from_hex(hex: Str) -> List<u8> { codec.from_hex(hex) else panic("it's written in hex") }

const saved_picture = "44504c3105000000000000000100000000000000663e297f8100000000000000c95915f1"
  + "0105e807d00f588ec1706050c4010000fc59b10000407f460e0000e05fd50a0000fc57d4"
  + "010000000200961800c0d40a00a6560048ad0000008001002000243621a1140000003401"
  + "0000e8240000b016000060110000200040ee3c00a0b90fc0ed01ba070000000c000011a0"
  + "0220df0030ba0190dd00803c334b881800fa52f8be"

test "a saved picture has the same bytes, and the same meaning" {
  smoke = List.filled_by(12, i => {
    Sample { depth: 1.0 + F32(i) / 8.0, red: 0.02, green: 0.01, blue: 0.005, alpha: 0.025 }
  })

  pixels: List<List<Sample>> = [
    smoke,
    [],
    smoke[2..] + [gray(9.0, 0.5, 1.0)],
    [gray(9.1, 0.5, 1.0)],
    [gray(9.2, 0.5, 1.0)],
  ]
  saved = from_hex(saved_picture)
  expect codec.hex(join_rows([packed(pixels, Limits { color: 1000, opacity: 2000 })]))
    == saved_picture
  expect flatten_row(Index.read(saved).row(saved, 0)) == pixels.map(p => true_color(p, 10.0))
}

const saved_merged_row =
  "02010a14f80293030c1edcc18f66d00c0000f00700f8ff0f00306866000000c00000000024952027"

test "a saved merged row has the same bytes, and the same meaning" {
  limits = Limits { color: 100, opacity: 200 }
  smoke = packed([[gray(1.0, 0.2, 0.2), gray(3.0, 0.2, 0.2)]], limits)
  wall = packed([[gray(2.0, 0.5, 1.0)]], limits)
  expect codec.hex(merge_rows([smoke, wall], Limits { color: 10, opacity: 20 })) == saved_merged_row

  row = Row.unpack(from_hex(saved_merged_row))
  expect row.limits == Limits { color: 10, opacity: 20 }
  expect row.total_error == Limits { color: 386, opacity: 423 }
}

const saved_empty_row = "03030a140786d7d8bd"

test "a saved empty row has the same bytes, and the same meaning" {
  limits = Limits { color: 10, opacity: 20 }
  expect codec.hex(packed([[], [], []], limits)) == saved_empty_row

  saved = from_hex(saved_empty_row)
  expect merge_rows([saved, saved], limits) == saved
}

test "a row with only some empty pixels counts, and gives the bytes that it always has" {
  right = packed([[], [sample(5.0, 0.0, 1.0, 0.0, 1.0)]], one_percent)
  left = packed([[glow(2.0, 30.0)], []], zero_limits)
  bytes = merge_rows([right, left], zero_limits)
  expect Row.unpack(bytes).total_error == Limits { color: 20_339, opacity: 658 }
  expect codec.hex(bytes)
    == "02020000f39e0192051e00002cfedf01000000030000000100feff0300fcff0700"
      + "c0e2ff0e00d0ff1f0000003000002800b5b21698"
}

// This was packed from one clear sample, before such a row was empty.
const old_clear_row = "01018f058f050139311cf1"

test "a row of clear samples that was saved as counting still counts" {
  expect Row.unpack(merge_rows([fire(655), from_hex(old_clear_row)], one_percent)).total_error
    == Limits { color: 21_648, opacity: 1968 }
}

// This was written before version 3, from the samples of `empty(655)` above those of `flicker()`.
const old_picture = "44504c3101000000000000000200000000000000e41569620b00000000000000"
  + "1600000000000000a9a47eef01018f058f050139311cf101018f058f050139311cf1"

test "a picture from before empty rows were marked merges as it did" {
  saved = from_hex(old_picture)
  index = Index.read(saved)
  expect index.row(saved, 0) == index.row(saved, 1)

  picture = merge_pictures([saved, join_rows([fire(), fire()])], zero_limits)
  expect codec.hex(Index.read(picture).row(picture, each(0, 1)))
    == "02010000f29e0192051e00002cfedf010000000300000034ac4ec7"
}
