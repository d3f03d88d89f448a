import random
import ./colors { Color }
import ./fixtures { any_clear_pixel, any_limits, gray }
import ./row_reader { flatten_row }
import ./rows { Row }
import /tests/helpers { one_percent, packed }

test "a refused pixel leaves the row as it was" {
  var packer = RowPacker.new(one_percent)
  packer.add_pixel([gray(1.0, 0.2, 0.5)])
  expect packer.add_pixel([gray(1.0, 0.2, 0.5), gray(2.0, 1e30, 0.5)]) fails :too_bright
  packer.add_pixel([])
  expect packer.finish() == packed([[gray(1.0, 0.2, 0.5)], []], one_percent)
}

test "a row in which nothing was rendered says so" {
  width = each(0, 1, 100)
  bytes = packed(List.filled(width, []), one_percent)
  row = Row.unpack(bytes)
  expect row.header.is_empty and row.width() == width
  expect row.limits == one_percent and row.total_error == one_percent
  expect flatten_row(bytes, each(1.0, F32.infinity())) == List.filled(width, Color {})
  expect bytes[0] == 3
}

test "a row of only clear samples packs as a row of none does" {
  far = Sample { depth: F32.infinity(), red: -0.0, green: 0.0, blue: 0.0, alpha: -0.0 }
  expect packed([[gray(1.0, 0.0, 0.0), far], []], one_percent) == packed([[], []], one_percent)
}

test "any clear samples leave a row empty, and the faintest other one doesn't" (seed: u64) {
  var rng = random.new(seed)
  limits = any_limits(edit rng)
  var pixels = List.filled_by(rng.between(1, 5), _ => any_clear_pixel(edit rng))
  expect packed(pixels, limits) == packed(List.filled(pixels.size, []), limits)

  clear = gray(1.0, 0.0, 0.0)
  least = F32.from_bits(1)
  level = if rng.chance(0.5) { least } else { -least }
  faintest = [
    Sample { ..clear, red: level },
    Sample { ..clear, green: level },
    Sample { ..clear, blue: level },
    Sample { ..clear, alpha: least },
  ]

  edit samples = pixels[rng.below(pixels.size)]
  samples.insert(rng.below(samples.size + 1), faintest[rng.below(4)])
  expect not Row.unpack(packed(pixels, limits)).header.is_empty
}

test "in a row that counts, a step can still be at a clear sample's depth" {
  row = Row.unpack(packed([[gray(1.0, 0.0, 0.0), gray(2.0, 0.005, 0.005)]], one_percent))
  expect row.samples(0).map(sample => sample.depth) == [1.0]
}

test "a clear sample still has to be valid" {
  expect packed([[gray(F32.nan(), 0.0, 0.0)]], one_percent) fails :bad_depth(0)
}

test "a row whose samples leave no steps isn't empty" {
  faint = gray(1.0, 0.0, 0.000007)
  samples: List<Sample> = each([faint], [gray(1.0, 0.009, 0.0), gray(3.0, -0.009, 0.0)])
  bytes = packed([[], samples, []], one_percent)
  row = Row.unpack(bytes)
  expect row.samples(1).is_empty() and not row.header.is_empty
  expect bytes[0] == 1
}

test "a refused pixel leaves an empty row empty" {
  var packer = RowPacker.new(one_percent)
  expect packer.add_pixel([each(gray(1.0, 0.2, 2.0), gray(1.0, 1e30, 0.5))]) fails _
  packer.add_pixel([])
  expect packer.finish() == packed([[]], one_percent)
}
