// Compares what a compositor gets with a plain model of the spec, which calls none of the package.

import big { Integer }
import codec
import random
import ./core/damage { add_checksum }
import ./core/fixtures { any_clear_pixel, any_limits, any_pixel, gray }
import /tests/helpers { one_percent, packed, zero_limits }

// A sample or an object, in floats that are precise enough for either.
data Layer { depth: F32, red: F64, green: F64, blue: F64, alpha: F64 }

fn layer_of(sample: Sample) -> Layer {
  Sample { depth, red, green, blue, alpha } = sample
  Layer { depth, red, green, blue, alpha }
}

fn true_color(samples: [Sample], up_to: F32) -> Color {
  composited(samples.filter(sample => sample.depth <= up_to).map(layer_of))
}

fn true_color_with(samples: [Sample], object: Color, depth: F32) -> Color {
  layer = Layer {
    depth,
    red: F64(object.red) / 65_535.0,
    green: F64(object.green) / 65_535.0,
    blue: F64(object.blue) / 65_535.0,
    alpha: F64(object.opacity) / 65_535.0,
  }

  composited(samples.map(layer_of) + [layer])
}

// Picks the nearest layer that's left each time.
fn composited(take layers: List<Layer>) -> Color {
  var left = layers
  var red = 0.0, green = 0.0, blue = 0.0, light = 65_535.0, is_solid = false
  while not left.is_empty() {
    var nearest = 0
    for i, layer in left {
      if layer.depth < left[nearest].depth { nearest = i }
    }

    layer = left.remove(nearest)
    red += light * layer.red
    green += light * layer.green
    blue += light * layer.blue
    light *= 1.0 - layer.alpha
    if layer.alpha == 1.0 { is_solid = true }
  }

  opacity = if is_solid { 65_535 } else { 65_535 - max(whole(light), 1) }
  Color { red: whole(red), green: whole(green), blue: whole(blue), opacity }
}

fn whole(x: F64) -> Int {
  x.round_half_even().to_int() else panic("test colors are finite")
}

// Each sample's depth, the floats on both sides of it, and the two ends of space.
fn depths_to_try(samples: [Sample]) -> List<F32> {
  far = F32.infinity()
  var depths: List<F32> = [-far, far]
  for sample in samples {
    depths.extend([sample.depth.nextafter(-far), sample.depth, sample.depth.nextafter(far)])
  }

  depths
}

fn expect_within_limits(pixels: [List<Sample>], limits: Limits) {
  row = Row.unpack(packed(pixels, limits))
  expect row.limits == limits
  expect_near_samples(row, pixels, limits)
}

fn expect_near_samples(row: Row, pixels: [List<Sample>], limits: Limits) {
  expect row.width() == pixels.size
  for x, samples in pixels {
    for depth in depths_to_try(samples) {
      found = row.flatten(x, depth)
      truth = true_color(samples, depth)
      expect (found.red - truth.red).abs() <= limits.color
      expect (found.green - truth.green).abs() <= limits.color
      expect (found.blue - truth.blue).abs() <= limits.color
      expect (found.opacity - truth.opacity).abs() <= limits.opacity
      expect (found.opacity == full) == samples.any(s => s.alpha == 1.0 and s.depth <= depth)
    }
  }
}

test "at every depth, the color is within the limits, and solid just where it was" (seed: u64) {
  var rng = random.new(seed)
  limits = any_limits(edit rng)
  expect_within_limits(List.filled_by(3, _ => any_pixel(edit rng, max_samples: 24)), limits)
}

test "a row reads back on every grid, up to the largest limits" {
  // The color swings from a million times white to its negative, so any limit leaves rounded steps.
  swings = [gray(1.0, 1e6, 0.0), gray(2.0, -2e6, 0.25), gray(3.0, 2.6e6, 0.5), gray(4.0, -3.0, 1.0)]
  smoke = List.filled_by(6, i => gray(F32(i), 0.1, 0.3))
  limit = (1 << each(0..=36)) - each(0, 1)
  expect_within_limits([swings, smoke, swings], Limits { color: limit, opacity: min(limit, full) })
}

test "the flattened color is unchanged" (seed: u64) {
  var rng = random.new(seed)
  pixels = List.filled_by(8, _ => any_pixel(edit rng))
  expect flatten_row(packed(pixels, any_limits(edit rng)))
    == pixels.map(samples => true_color(samples, F32.infinity()))
}

test "a packed row flattens as an unpacked one does" (seed: u64) {
  var rng = random.new(seed)
  bytes = packed(List.filled_by(8, _ => any_pixel(edit rng)), any_limits(edit rng))
  row = Row.unpack(bytes)
  depth = F32(rng.between(-2, 20))
  expect flatten_row(bytes, depth) == List.filled_by(8, x => row.flatten(x, depth))
}

test "an inserted object looks as it would among the original samples" (seed: u64) {
  var rng = random.new(seed)
  limits = any_limits(edit rng)
  samples = any_pixel(edit rng, max_samples: 24)
  row = Row.unpack(packed([samples], limits))
  for depth in depths_to_try(samples) {
    // The object is solid or only glows, since no other alpha is exact both as a float and in
    // 65535ths.
    alpha = rng.below(2)
    object = Color { red: 2 * full, green: full, blue: 0, opacity: alpha * full }
    as_sample = Sample { depth, red: 2.0, green: 1.0, blue: 0.0, alpha: F32(alpha) }
    truth = true_color(samples + [as_sample], F32.infinity())
    found = row.flatten_with(0, object, depth)

    // The model rounds once, at the end. The package has already rounded the color and the opacity.
    color_error = alpha * limits.color + 1
    opacity_error = limits.opacity + 1
    expect (found.red - truth.red).abs() <= color_error + 2 * opacity_error
    expect (found.green - truth.green).abs() <= color_error + opacity_error
    expect (found.blue - truth.blue).abs() <= color_error
    expect found.opacity == truth.opacity
  }
}

fn any_object(edit rng: random.Rng) -> Color {
  brightest = [0, 100, full, 1000 * full][rng.below(4)]
  Color {
    red: rng.between(-brightest, brightest),
    green: rng.between(-brightest, brightest),
    blue: rng.between(-brightest, brightest),
    opacity: if rng.chance(0.25) { [0, 1, full - 1, full][rng.below(4)] } else { rng.below(full) },
  }
}

test "an object of any color and opacity looks as it would among the original samples" (seed: u64) {
  var rng = random.new(seed)
  limits = if rng.chance(0.5) { zero_limits } else { any_limits(edit rng) }
  pixels = List.filled_by(2, _ => any_pixel(edit rng, max_samples: 24))
  row = Row.unpack(packed(pixels, limits))
  for x, samples in pixels {
    for depth in depths_to_try(samples) {
      object = any_object(edit rng)
      truth = true_color_with(samples, object, depth)
      found = row.flatten_with(x, object, depth)
      expect is_near_with(found.red - truth.red, object.red, object.opacity, limits)
      expect is_near_with(found.green - truth.green, object.green, object.opacity, limits)
      expect is_near_with(found.blue - truth.blue, object.blue, object.opacity, limits)
      expect (found.opacity - truth.opacity).abs() <= 1
      expect (found.opacity == full) == (truth.opacity == full)
    }
  }
}

// The limits count as the README says. Besides them, the package's curve has rounded the opacity
// by up to 1, and there are three roundings of the color: the curve's and the two answers'.
fn is_near_with(error: Int, level: Int, opacity: Int, limits: Limits) -> Bool {
  full * error.abs() <= opacity * limits.color + level.abs() * (limits.opacity + 1) + 3 * full / 2
}

test "a soft edge doesn't turn thick smoke solid" {
  smoke = List.filled_by(40, i => gray(F32(i), 0.1, 0.5))
  row = Row.unpack(packed([smoke], zero_limits))
  expect row.flatten_with(0, Color { opacity: each(40_000, full - 1) }, 5.0).opacity == full - 1
  expect row.flatten_with(0, Color { opacity: full }, 5.0).opacity == full
}

test "the samples are in depth order, and end at the first solid surface" (seed: u64) {
  var rng = random.new(seed)
  pixels = List.filled_by(8, _ => any_pixel(edit rng))
  row = Row.unpack(packed(pixels, any_limits(edit rng)))
  for x, samples in pixels {
    kept = row.samples(x)
    for i in 1..kept.size {
      expect kept[i - 1].depth < kept[i].depth and kept[i - 1].alpha < 1.0
    }

    expect kept.all(k => 0.0 <= k.alpha <= 1.0 and samples.any(s => s.depth == k.depth))

    surface = samples.filter(s => s.alpha == 1.0).min_by(s => s.depth)?.depth
    expect kept.first_where(k => k.alpha == 1.0)?.depth == surface
  }
}

test "compositing the samples gives the row's colors" (seed: u64) {
  var rng = random.new(seed)
  pixels = List.filled_by(4, _ => any_pixel(edit rng))
  row = Row.unpack(packed(pixels, any_limits(edit rng)))
  for x in 0..row.width() { expect_samples_give_colors(row, x) }
}

fn expect_samples_give_colors(row: Row, x: Int) {
  require 0 <= x < row.width()

  kept = row.samples(x)
  var before = Color {}
  for sample in kept {
    found = true_color(kept, sample.depth)
    color = row.flatten(x, sample.depth)
    expect is_near_as_float(found.red, color.red, before.red)
    expect is_near_as_float(found.green, color.green, before.green)
    expect is_near_as_float(found.blue, color.blue, before.blue)
    expect found.opacity == color.opacity
    before = found
  }
}

// It has to be exact unless the step is 128 times white or more.
fn is_near_as_float(found: Int, level: Int, before: Int) -> Bool {
  (found - level).abs() <= (level - before).abs() >> 23
}

// Round numbers often add up to halfway between two units, which random floats hardly ever do.
fn any_round_pixel(edit rng: random.Rng) -> List<Sample> {
  most = 1 << rng.below(17)
  least = if rng.chance(0.2) { -most } else { 0 }
  List.filled_by(rng.below(6), _ => Sample {
    depth: F32(rng.below(8)),
    red: F32(rng.between(least, most)) / 2.0,
    green: F32(rng.between(least, most)) / 4.0,
    blue: if rng.chance(0.5) { 0.0 } else { F32(rng.between(least, most)) / 2.0 },
    alpha: F32([0.0, 0.0, 0.5, 1.0][rng.below(4)]),
  })
}

fn random_and_round_pixels(edit rng: random.Rng) -> List<List<Sample>> {
  List.filled_by(8, _ => any_pixel(edit rng)) + List.filled_by(8, _ => any_round_pixel(edit rng))
}

test "a sample only misses the row's color if no float would give it" (seed: u64) {
  var rng = random.new(seed)
  pixels = random_and_round_pixels(edit rng)
  row = Row.unpack(packed(pixels, any_limits(edit rng)))
  for x in 0..row.width() {
    kept = row.samples(x)
    for at, sample in kept {
      color = row.flatten(x, sample.depth)
      found = true_color(kept, sample.depth)
      darker = true_color(kept[..at] + [nudged(sample, -F32.infinity())], sample.depth)
      brighter = true_color(kept[..at] + [nudged(sample, F32.infinity())], sample.depth)
      expect found.red == color.red or darker.red < color.red < brighter.red
      expect found.green == color.green or darker.green < color.green < brighter.green
      expect found.blue == color.blue or darker.blue < color.blue < brighter.blue
    }
  }
}

// Moves each of a sample's colors to the next float.
fn nudged(sample: Sample, toward: F32) -> Sample {
  Sample {
    ..sample,
    red: sample.red.nextafter(toward),
    green: sample.green.nextafter(toward),
    blue: sample.blue.nextafter(toward),
  }
}

test "a bright wall that's halfway between two units keeps its flattened color" {
  wall = [gray(1.0, each(256.5, 257.5, 1001.5, 20_001.5, -256.5), 1.0)]
  kept = Row.unpack(packed([wall], zero_limits)).samples(0)
  expect true_color(kept, 1.0) == true_color(wall, 1.0)
}

// Smoke, and then a wall or a glow that brings the color to within a float's spacing of the most
// that's allowed, up or down.
fn any_brightest_pixel(edit rng: random.Rng) -> List<Sample> {
  smoke = gray(1.0, 0.0, F32(rng.float() * 0.999))
  light = 65_535.0 * (1.0 - F64(smoke.alpha))
  level = F64(((1 << 36) - rng.below(1 << rng.below(14))) * [1, -1][rng.below(2)]) / light
  most = F32(level).nextafter(0.0)
  [smoke, gray(2.0, F32(level - F64(most)), 0.0), gray(2.0, most, F32(rng.below(2)))]
}

// The red, green and blue of samples that are in depth order, even if those don't fit a Color.
fn levels_of(samples: [Sample]) -> [Int; 3] {
  var red = 0.0, green = 0.0, blue = 0.0, light = 65_535.0
  for sample in samples {
    red += light * F64(sample.red)
    green += light * F64(sample.green)
    blue += light * F64(sample.blue)
    light *= 1.0 - F64(sample.alpha)
  }

  [whole(red), whole(green), whole(blue)]
}

// The last sample is as near as a float can be without passing 2^36 units. Any other is as near as
// it can be without being too bright.
fn expect_nearest_floats(row: Row, x: Int) {
  require 0 <= x < row.width()

  kept = row.samples(x)
  for at, sample in kept {
    color = row.flatten(x, sample.depth)
    found = levels_of(kept[..at + 1])
    darker = levels_of(kept[..at] + [nudged(sample, -F32.infinity())])
    brighter = levels_of(kept[..at] + [nudged(sample, F32.infinity())])
    for i, level in [color.red, color.green, color.blue] {
      if found[i] == level { continue }

      expect darker[i] < level < brighter[i]
      if at < kept.size - 1 {
        expect found[i] < level
      } else {
        allowed = [darker[i], found[i], brighter[i]].filter(other => other.abs() <= 1 << 36)
        expect allowed.has(found[i])
        expect allowed.all(other => (found[i] - level).abs() <= (other - level).abs())
      }
    }
  }
}

test "no float would bring a pixel's samples nearer to its flattened color" (seed: u64) {
  var rng = random.new(seed)
  pixels = random_and_round_pixels(edit rng) + List.filled_by(8, _ => any_brightest_pixel(edit rng))
  row = Row.unpack(packed(pixels, any_limits(edit rng)))
  for x in 0..row.width() { expect_nearest_floats(row, x) }
}

test "a bright wall comes back as the float that's nearest to the flattened color" {
  wall = Sample { depth: 2.0, red: 65_504.0, green: 0.0, blue: 0.0, alpha: 1.0 }
  row = Row.unpack(packed([[gray(1.0, 0.0, 0.009), wall]], Limits { color: 257, opacity: 257 }))
  kept = row.samples(0)
  expect row.flatten(0).red == 4_254_169_400
  expect kept[1].red == 65_554.65625 and true_color(kept, 2.0).red == 4_254_169_417
}

fn samples_of_wall_behind(alpha: F32, level: F32) -> List<Sample> {
  pixel = [gray(1.0, 0.0, alpha), gray(2.0, level, 1.0)]
  Row.unpack(packed([pixel], one_percent)).samples(0)
}

// The README warns of these.
test "a wall comes back brighter or dimmer, to make up for the rounded smoke in front of it" {
  kept = samples_of_wall_behind(0.995, 1.0)
  expect [kept[1].red, kept[1].green, kept[1].blue].all(level => (level - 1.286).abs() < 0.001)
  expect true_color(kept, 2.0) == Color { red: 328, green: 328, blue: 328, opacity: full }

  expect (samples_of_wall_behind(0.999, 1.0)[1].red - 0.26).abs() < 0.005
  expect samples_of_wall_behind(0.995, 65_504.0)[1].red.round() == 84_173.0
}

test "samples without a negative color don't come back with one" (seed: u64) {
  var rng = random.new(seed)
  pixels = random_and_round_pixels(edit rng).map(samples => samples.filter(adds_light))
  row = Row.unpack(packed(pixels, any_limits(edit rng)))
  for x in 0..row.width() { expect row.samples(x).all(adds_light) }
}

fn adds_light(sample: Sample) -> Bool {
  sample.red >= 0.0 and sample.green >= 0.0 and sample.blue >= 0.0
}

test "black smoke behind a very bright light doesn't come back negative" {
  // The two glows add up to a color that no single float can hold.
  pixel = [gray(1.0, 9000.0, 0.0), gray(1.0, F32(each(1..10)) / 10.0, 0.0), gray(2.0, 0.0, 0.5)]
  expect Row.unpack(packed([pixel], zero_limits)).samples(0).all(adds_light)
}

test "black smoke behind a light that's halfway between two units stays black" {
  pixel = [gray(1.0, each(256.5, 257.5, 1001.5), 0.0), gray(2.0, 0.0, 0.5)]
  expect Row.unpack(packed([pixel], zero_limits)).samples(0)[1].red == 0.0
}

test "a bright surface behind the thickest smoke keeps its color" {
  smoke = List.filled_by(120, i => gray(F32(i), 0.01, 0.1))
  samples = smoke + [gray(300.0, 50_000.0, 1.0)]
  kept = Row.unpack(packed([samples], zero_limits)).samples(0)
  expect true_color(kept, 300.0) == true_color(samples, 300.0)
}

// Any F32 is a whole number of 2^-149ths.
fn in_smallest_parts(number: F32) -> Integer {
  Integer.from_float(F64(number) * F64(2).powi(149)) else panic("test samples are finite")
}

fn is_within_one(units: Int, amount: Integer, scale: Integer) -> Bool {
  scale.mul_int(units).sub(amount.mul_int(65_535)).abs().compare(scale) <= 0
}

// The proof of the total errors takes this as a condition.
test "a packed color is within 1 of the samples composited in exact fractions" (seed: u64) {
  var rng = random.new(seed)
  samples = any_pixel(edit rng).sorted_by(sample => sample.depth)
  row = Row.unpack(packed([samples], zero_limits))

  one = in_smallest_parts(1.0)
  var red = Integer.from_int(0), light = Integer.from_int(1), scale = Integer.from_int(1)
  for at, sample in samples {
    red = red.mul(one).add(light.mul(in_smallest_parts(sample.red)))
    light = light.mul(one.sub(in_smallest_parts(sample.alpha)))
    scale = scale.mul(one)
    if samples.get(at + 1)?.depth == sample.depth { continue }

    color = row.flatten(0, sample.depth)
    expect is_within_one(color.red, red, scale)
      and is_within_one(full - color.opacity, light, scale)
  }
}

// A packed row, and all the samples that went into each of its pixels.
data Element { bytes: List<u8>, pixels: List<List<Sample>> }

// With limits of 0, a total error is just a few units, so a slip has little room to hide.
fn often_exact_limits(edit rng: random.Rng) -> Limits {
  if rng.chance(0.5) { return zero_limits }
  limits = any_limits(edit rng)
  Limits { ..limits, color: limits.color % (1 << 30) }
}

fn any_element(edit rng: random.Rng) -> Element {
  pixels = List.filled_by(2, _ => any_pixel(edit rng, max_samples: 6))
  Element { bytes: packed(pixels, often_exact_limits(edit rng)), pixels }
}

fn merged_element(elements: [Element], limits: Limits) -> Element {
  Element {
    bytes: merge_rows(elements.map(element => element.bytes), limits),
    pixels: List.filled_by(2, x => elements.flat_map(element => element.pixels[x])),
  }
}

test "however often rows are merged, they keep their total errors and their surfaces" (seed: u64) {
  var rng = random.new(seed)
  elements = List.filled_by(rng.between(1, 7), _ => any_element(edit rng))
  expect_merges_keep_total_errors(edit rng, elements)
}

fn expect_merges_keep_total_errors(edit rng: random.Rng, take originals: List<Element>) {
  var elements = originals
  for _ in 0..5 {
    rng.shuffle(edit elements)
    chosen = elements.split_off(max(elements.size - rng.between(1, 4), 0))
    merged = merged_element(chosen, often_exact_limits(edit rng))
    row = Row.unpack(merged.bytes)
    expect_near_samples(row, merged.pixels, row.total_error)
    elements.push(merged)
  }
}

// It has no samples, or only clear ones.
fn empty_element(edit rng: random.Rng) -> Element {
  is_bare = rng.chance(0.5)
  pixels =
    List<List<Sample>>.filled_by(2, _ => if is_bare { [] } else { any_clear_pixel(edit rng) })
  Element { bytes: packed(pixels, any_limits(edit rng)), pixels }
}

test "empty rows make no difference to a merge" (seed: u64) {
  var rng = random.new(seed)
  others = List.filled_by(rng.between(1, 4), _ => any_element(edit rng))
  var elements = copy others
  for _ in 0..rng.between(1, 5) {
    elements.insert(rng.below(elements.size + 1), empty_element(edit rng))
  }

  limits = often_exact_limits(edit rng)
  expect merged_element(elements, limits).bytes == merged_element(others, limits).bytes
}

// It has samples, but they're too faint to leave a step, or cancel within its limits.
fn stepless_element(edit rng: random.Rng) -> Element {
  depth = F32(rng.between(-2, 5))
  samples: List<Sample> = if rng.chance(0.5) {
    [gray(depth, 0.000007, 0.000007)]
  } else {
    [gray(depth, 0.009, 0.0), gray(depth + 50.0, -0.009, 0.0)]
  }

  pixels: List<List<Sample>> = [samples, []]
  Element { bytes: packed(pixels, Limits { color: 655, opacity: 0 }), pixels }
}

test "total errors hold over repeated merges with empty rows, and ones that look it" (seed: u64) {
  var rng = random.new(seed)
  elements = List.filled_by(rng.between(1, 7), _ => {
    match rng.below(3) {
      0 => empty_element(edit rng)
      1 => stepless_element(edit rng)
      else => any_element(edit rng)
    }
  })

  expect_merges_keep_total_errors(edit rng, elements)
}

test "the total error covers a bright light behind the thickest smoke, and one that flickers" {
  thickest = List.filled_by(30, i => gray(F32(i), 0.0, 0.9))
  haze = List.filled_by(30, i => gray(F32(i) + 0.5, 0.0, 0.004))
  flicker =
    List.filled_by(60, i => gray(F32(i) / 2.0, if i % 2 == 0 { 900.0 } else { -900.0 }, 0.0))
  smoke = each(thickest, haze)
  light = each([gray(40.0, 500_000.0, 0.0)], flicker)
  limits = Limits { color: 0, opacity: each(0, 655) }
  row = Row.unpack(merge_rows([packed([smoke], limits), packed([light], limits)], limits))
  expect_near_samples(row, [smoke + light], row.total_error)
}

test "a merged row is within its limits of the merged color, at depths that were kept" (seed: u64) {
  var rng = random.new(seed)
  elements = List.filled_by(rng.between(1, 4), _ => any_element(edit rng))
  limits = often_exact_limits(edit rng)
  merged = merged_element(elements, limits)
  row = Row.unpack(merged.bytes)
  exact = Row.unpack(merged_element(elements, zero_limits).bytes)
  expect row.limits == limits and flatten_row(merged.bytes) == [exact.flatten(0), exact.flatten(1)]
  for x, samples in merged.pixels {
    for depth in depths_to_try(samples) {
      expect row.flatten(x, depth).is_within(limits, exact.flatten(x, depth))
      expect flatten_row(merged.bytes, depth)[x] == row.flatten(x, depth)
    }

    kept = elements.flat_map(element => Row.unpack(element.bytes).samples(x))
    expect row.samples(x).all(sample => kept.any(given => given.depth == sample.depth))
  }
}

test "thinning an exact row again keeps as few steps as packing would" (seed: u64) {
  var rng = random.new(seed)
  samples = any_pixel(edit rng)
  limits = any_limits(edit rng)
  exact = packed([samples], zero_limits)
  thinned = merge_rows([exact], limits)
  direct = packed([samples], limits)
  expect Row.unpack(thinned).samples(0).size == Row.unpack(direct).samples(0).size

  // Packing may put its only step at a first sample that's too faint for the exact row to keep.
  nearest = samples.min_by(sample => sample.depth)?.depth
  if Row.unpack(exact).samples(0).first()?.depth == nearest { expect thinned == direct }
}

test "a merged row's samples give its colors, and aren't negative if none was rendered" (
  seed: u64,
) {
  var rng = random.new(seed)
  packed_rows = List.filled_by(rng.between(1, 4), _ => {
    packed([any_pixel(edit rng, max_samples: 12).filter(adds_light)], often_exact_limits(edit rng))
  })

  row = Row.unpack(merge_rows(packed_rows, often_exact_limits(edit rng)))
  expect row.samples(0).all(adds_light)
  expect_samples_give_colors(row, 0)
  expect_nearest_floats(row, 0)
}

test "an object in a merged row looks as it would among the original samples" (seed: u64) {
  var rng = random.new(seed)
  elements = List.filled_by(rng.between(1, 3), _ => any_element(edit rng))
  merged = merged_element(elements, often_exact_limits(edit rng))
  row = Row.unpack(merged.bytes)

  // The flattened color is off too, so its error counts as far as the object lets it through.
  error = row.total_error
  for depth in depths_to_try(merged.pixels[0]) {
    object = any_object(edit rng)
    truth = true_color_with(merged.pixels[0], object, depth)
    found = row.flatten_with(0, object, depth)
    expect is_near_with(found.red - truth.red, object.red, full, error)
    expect is_near_with(found.green - truth.green, object.green, full, error)
    expect is_near_with(found.blue - truth.blue, object.blue, full, error)
    expect (found.opacity - truth.opacity).abs() <= error.opacity + 1
    expect (found.opacity == full) == (truth.opacity == full)
  }
}

// Pictures outlive the code that wrote them, so a change that alters these bytes needs a new
// version of the format.
const saved_picture = "44504c3105000000000000000100000000000000663e297f8100000000000000c95915f1"
  + "0105e807d00f588ec1706050c4010000fc59b10000407f460e0000e05fd50a0000fc57d4"
  + "010000000200961800c0d40a00a6560048ad0000008001002000243621a1140000003401"
  + "0000e8240000b016000060110000200040ee3c00a0b90fc0ed01ba070000000c000011a0"
  + "0220df0030ba0190dd00803c334b881800fa52f8be"

test "a saved picture has the same bytes, and the same meaning" {
  smoke = List.filled_by(12, i => {
    Sample { depth: 1.0 + F32(i) / 8.0, red: 0.02, green: 0.01, blue: 0.005, alpha: 0.025 }
  })

  pixels: List<List<Sample>> = [
    smoke,
    [],
    smoke[2..] + [gray(9.0, 0.5, 1.0)],
    [gray(9.1, 0.5, 1.0)],
    [gray(9.2, 0.5, 1.0)],
  ]
  saved = codec.from_hex(saved_picture) else panic("it's written in hex")
  expect codec.hex(join_rows([packed(pixels, Limits { color: 1000, opacity: 2000 })]))
    == saved_picture
  expect flatten_row(Index.read(saved).row(saved, 0)) == pixels.map(p => true_color(p, 10.0))
}

const saved_merged_row =
  "02010a14f80293030c1edcc18f66d00c0000f00700f8ff0f00306866000000c00000000024952027"

test "a saved merged row has the same bytes, and the same meaning" {
  limits = Limits { color: 100, opacity: 200 }
  smoke = packed([[gray(1.0, 0.2, 0.2), gray(3.0, 0.2, 0.2)]], limits)
  wall = packed([[gray(2.0, 0.5, 1.0)]], limits)
  expect codec.hex(merge_rows([smoke, wall], Limits { color: 10, opacity: 20 })) == saved_merged_row

  row = Row.unpack(codec.from_hex(saved_merged_row) else panic("it's written in hex"))
  expect row.limits == Limits { color: 10, opacity: 20 }
  expect row.total_error == Limits { color: 386, opacity: 423 }
}

const saved_empty_row = "03030a140786d7d8bd"

test "a saved empty row has the same bytes, and the same meaning" {
  limits = Limits { color: 10, opacity: 20 }
  expect codec.hex(packed([[], [], []], limits)) == saved_empty_row

  saved = codec.from_hex(saved_empty_row) else panic("it's written in hex")
  expect merge_rows([saved, saved], limits) == saved
}

test "a row can be read from a file a piece at a time" {
  file = join_rows([packed([[]], zero_limits), packed([[gray(1.0, 0.2, 1.0)]], zero_limits)])
  (start, end) = Index.read(file[..index_size(file[..header_size])]).row_range(1)
  expect flatten_row(file[start..end])
    == [Color { red: 13_107, green: 13_107, blue: 13_107, opacity: full }]
}

fn words_of<T, E: Shown>(call: fn() -> T fails E) -> Text {
  _ = call() catch refusal { return "{refusal}" }
  panic("it wasn't refused")
}

test "each kind of refusal is put in words" {
  var newer: List<u8> = [4, 1, 0, 0, 1]
  add_checksum(edit newer)
  expect words_of(() => Row.unpack(newer)) == "the data is in version 4 of the format, not 1 to 3"

  row = packed([[gray(1.0, 0.2, 0.5)]], zero_limits)
  var flipped = copy row
  flipped[5] ^= 1
  expect words_of(() => Row.unpack(flipped)) == "the data doesn't match its checksum"
  expect words_of(() => join_rows([row, packed([[], []], zero_limits)]))
    == "a row isn't as wide as its picture"
  expect words_of(() => merge_pictures([join_rows([row]) + [0]], zero_limits))
    == "input 0: the data wasn't written by this package"
  expect words_of(() => packed([[Sample { ..gray(1.0, 0.0, 0.0), red: 2e6 }]], zero_limits))
    == "the color adds up to more than a million times white"
}
