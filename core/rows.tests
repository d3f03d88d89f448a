import random
import ./colors { full, max_level }
import ./damage { add_checksum, checked }
import ./fixtures { any_clear_pixel, any_limits, any_pixel, gray }
import /tests/helpers { one_percent, packed }

fn sealed(body: [u8]) -> List<u8> {
  var row = copy body
  add_checksum(edit row)
  row
}

fn sample_row() -> List<u8> {
  smoke = List.filled_by(30, i => gray(1.0 + F32(i) / 8.0, 0.004, 0.005))
  packed([smoke, [], smoke + [gray(9.0, 0.5, 1.0)], [gray(9.1, 0.5, 1.0)]], one_percent)
}

test "a row knows its width and its limits" {
  row = Row.unpack(sample_row())
  expect row.width() == 4 and row.limits == one_percent
  expect Row.unpack(packed([], one_percent)).width() == 0
}

test "a row that's packed from samples has its limits as its total errors" {
  limits = Limits { color: 655, opacity: 257 }
  expect Row.unpack(packed([[gray(1.0, 0.2, 0.5)]], limits)).total_error == limits
}

test "a row's bytes carry its total errors" {
  total_error = Limits { color: each(655, 656, max_level), opacity: each(655, 656, full) }
  header = RowHeader { width: 0, limits: one_percent, total_error, is_empty: false }
  var packer = RowPacker.with_header(header)
  packer.add_pixel([gray(1.0, 0.2, 1.0)])
  bytes = packer.finish()
  row = Row.unpack(bytes)
  expect row.limits == one_percent and row.total_error == total_error
  expect flatten_row(bytes) == [Color { red: 13_107, green: 13_107, blue: 13_107, opacity: full }]
}

test "total errors that are missing or too large are refused" {
  expect Row.unpack(sealed([2, 1, 5, 6, 10, 20, 1])).total_error
    == Limits { color: 15, opacity: 26 }
  expect flatten_row(sealed([2, 1, 0, 0, 1])) fails :malformed

  // In each of these, the total is one more than the largest.
  expect flatten_row(sealed([2, 1, 1, 0, 0x80, 0x80, 0x80, 0x80, 0x80, 2, 0, 1])) fails :malformed
  expect flatten_row(sealed([2, 1, 0, 1, 0, 0xff, 0xff, 3, 1])) fails :malformed
}

test "a refused pixel leaves the row as it was" {
  var packer = RowPacker.new(one_percent)
  packer.add_pixel([gray(1.0, 0.2, 0.5)])
  expect packer.add_pixel([gray(1.0, 0.2, 0.5), gray(2.0, 1e30, 0.5)]) fails :too_bright
  packer.add_pixel([])
  expect packer.finish() == packed([[gray(1.0, 0.2, 0.5)], []], one_percent)
}

test "a row in which nothing was rendered says so" {
  width = each(0, 1, 100)
  bytes = packed(List.filled(width, []), one_percent)
  row = Row.unpack(bytes)
  expect row.header.is_empty and row.width() == width
  expect row.limits == one_percent and row.total_error == one_percent
  expect flatten_row(bytes, each(1.0, F32.infinity())) == List.filled(width, Color {})
  expect bytes[0] == 3
}

test "a row of only clear samples packs as a row of none does" {
  far = Sample { depth: F32.infinity(), red: -0.0, green: 0.0, blue: 0.0, alpha: -0.0 }
  expect packed([[gray(1.0, 0.0, 0.0), far], []], one_percent) == packed([[], []], one_percent)
}

test "any clear samples leave a row empty, and the faintest other one doesn't" (seed: u64) {
  var rng = random.new(seed)
  limits = any_limits(edit rng)
  var pixels = List.filled_by(rng.between(1, 5), _ => any_clear_pixel(edit rng))
  expect packed(pixels, limits) == packed(List.filled(pixels.size, []), limits)

  clear = gray(1.0, 0.0, 0.0)
  least = F32.from_bits(1)
  level = if rng.chance(0.5) { least } else { -least }
  faintest = [
    Sample { ..clear, red: level },
    Sample { ..clear, green: level },
    Sample { ..clear, blue: level },
    Sample { ..clear, alpha: least },
  ]

  edit samples = pixels[rng.below(pixels.size)]
  samples.insert(rng.below(samples.size + 1), faintest[rng.below(4)])
  expect not Row.unpack(packed(pixels, limits)).header.is_empty
}

test "in a row that counts, a step can still be at a clear sample's depth" {
  row = Row.unpack(packed([[gray(1.0, 0.0, 0.0), gray(2.0, 0.005, 0.005)]], one_percent))
  expect row.samples(0).map(sample => sample.depth) == [1.0]
}

test "a clear sample still has to be valid" {
  expect packed([[gray(F32.nan(), 0.0, 0.0)]], one_percent) fails :bad_depth(0)
}

test "a row whose samples leave no steps isn't empty" {
  faint = gray(1.0, 0.0, 0.000007)
  samples: List<Sample> = each([faint], [gray(1.0, 0.009, 0.0), gray(3.0, -0.009, 0.0)])
  bytes = packed([[], samples, []], one_percent)
  row = Row.unpack(bytes)
  expect row.samples(1).is_empty() and not row.header.is_empty
  expect bytes[0] == 1
}

test "a refused pixel leaves an empty row empty" {
  var packer = RowPacker.new(one_percent)
  expect packer.add_pixel([each(gray(1.0, 0.2, 2.0), gray(1.0, 1e30, 0.5))]) fails _
  packer.add_pixel([])
  expect packer.finish() == packed([[]], one_percent)
}

test "a row that says it's empty is refused if it has a step" {
  var body = copy checked(each(sample_row(), packed([[], [gray(1.0, 0.2, 0.5)]], one_percent)))
  body[0] = 3
  expect Row.unpack(sealed(body)) fails :malformed
  expect flatten_row(sealed(body), each(0.0, F32.infinity())) fails :malformed
}

test "a row with a flipped bit, or that's cut short, is refused" {
  row = each(sample_row(), packed([[], []], one_percent))
  for bit in 0..8 * row.size {
    var damaged = copy row
    damaged[bit / 8] ^= u8(1 << (bit % 8))
    expect flatten_row(damaged) fails :bad_checksum
  }

  for size in 0..row.size { expect Row.unpack(row[..size]) fails _ }
}

test "a row that has a good checksum is still checked" {
  expect flatten_row(sealed([1, 1, 0, 0, 1])) == [Color {}]
  expect flatten_row(sealed([])) fails :truncated
  expect flatten_row(sealed([0, 1, 0, 0, 1])) fails :unknown_version(0)
  expect flatten_row(sealed([4, 1, 0, 0, 1])) fails :unknown_version(4)
  expect flatten_row(sealed([1, 1, 0])) fails :malformed  // The header is cut short.
  expect flatten_row(sealed([1, 2, 0, 0, 1])) fails :malformed  // A pixel is missing.
  expect flatten_row(sealed([1, 1, 0, 0, 3])) fails :malformed  // The padding isn't zero.
  expect flatten_row(sealed([1, 1, 0, 0, 1, 0])) fails :malformed  // There's a byte too many.
  expect flatten_row(sealed([1, 1, 0, 0x80, 0x80, 4, 1])) fails :malformed  // The limit is 65536.
  expect flatten_row(sealed([1, 0xff, 0xff, 0xff, 0xff, 0xff, 0x7f, 0, 0])) fails :malformed
}

test "a forged row is refused, or else holds curves" (seed: u64) {
  var rng = random.new(seed)
  good = packed(List.filled_by(3, _ => any_pixel(edit rng, max_samples: 8)), any_limits(edit rng))
  for _ in 0..20 {
    var body = copy checked(good)
    body[rng.below(body.size)] ^= u8(rng.between(1, 255))
    row = Row.unpack(sealed(body)) catch _ { continue }
    for x in 0..row.width() {
      curve = row.curve(x)
      for i in 1..curve.size { expect curves.can_follow(curve[i - 1], curve[i]) }
    }
  }
}
