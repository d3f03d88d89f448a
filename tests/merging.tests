// Compares merges of generated rows with the plain model. The cases that are worked out by hand are
// in core/, beside the code.

import deepthin { Limits, Row, Sample, flatten_row, full, merge_rows }
import random
import ../core/fixtures { any_clear_pixel, any_limits, any_pixel, gray }
import ./helpers { packed, zero_limits }
import ./inserting { any_object, is_near_with }
import ./model { depths_to_try, true_color_with }
import ./packing { expect_near_samples }
import ./samples { adds_light, expect_nearest_floats, expect_samples_give_colors }

// A packed row, and all the samples that went into each of its pixels.
data Element { bytes: List<u8>, pixels: List<List<Sample>> }

// With limits of 0, a total error is just a few units, so a slip has little room to hide.
fn often_exact_limits(edit rng: random.Rng) -> Limits {
  if rng.chance(0.5) { return zero_limits }
  limits = any_limits(edit rng)
  Limits { ..limits, color: limits.color % (1 << 30) }
}

fn any_element(edit rng: random.Rng) -> Element {
  pixels = List.filled_by(2, _ => any_pixel(edit rng, max_samples: 6))
  Element { bytes: packed(pixels, often_exact_limits(edit rng)), pixels }
}

// It has no samples, or only clear ones.
fn empty_element(edit rng: random.Rng) -> Element {
  is_bare = rng.chance(0.5)
  pixels =
    List<List<Sample>>.filled_by(2, _ => if is_bare { [] } else { any_clear_pixel(edit rng) })
  Element { bytes: packed(pixels, any_limits(edit rng)), pixels }
}

// It has samples, but they're too faint to leave a step, or cancel within its limits.
fn stepless_element(edit rng: random.Rng) -> Element {
  depth = F32(rng.between(-2, 5))
  samples: List<Sample> = if rng.chance(0.5) {
    [gray(depth, 0.000007, 0.000007)]
  } else {
    [gray(depth, 0.009, 0.0), gray(depth + 50.0, -0.009, 0.0)]
  }

  pixels: List<List<Sample>> = [samples, []]
  Element { bytes: packed(pixels, Limits { color: 655, opacity: 0 }), pixels }
}

fn merged_element(elements: [Element], limits: Limits) -> Element {
  Element {
    bytes: merge_rows(elements.map(element => element.bytes), limits),
    pixels: List.filled_by(2, x => elements.flat_map(element => element.pixels[x])),
  }
}

fn expect_merges_keep_total_errors(edit rng: random.Rng, take originals: List<Element>) {
  var elements = originals
  for _ in 0..5 {
    rng.shuffle(edit elements)
    chosen = elements.split_off(max(elements.size - rng.between(1, 4), 0))
    merged = merged_element(chosen, often_exact_limits(edit rng))
    row = Row.unpack(merged.bytes)
    expect_near_samples(row, merged.pixels, row.total_error)
    elements.push(merged)
  }
}

test "a merged row is within its limits of the merged color, at depths that were kept" (seed: u64) {
  var rng = random.new(seed)
  elements = List.filled_by(rng.between(1, 4), _ => any_element(edit rng))
  limits = often_exact_limits(edit rng)
  merged = merged_element(elements, limits)
  row = Row.unpack(merged.bytes)
  exact = Row.unpack(merged_element(elements, zero_limits).bytes)
  expect row.limits == limits and flatten_row(merged.bytes) == [exact.flatten(0), exact.flatten(1)]
  for x, samples in merged.pixels {
    for depth in depths_to_try(samples) {
      expect row.flatten(x, depth).is_within(limits, exact.flatten(x, depth))
      expect flatten_row(merged.bytes, depth)[x] == row.flatten(x, depth)
    }

    kept = elements.flat_map(element => Row.unpack(element.bytes).samples(x))
    expect row.samples(x).all(sample => kept.any(given => given.depth == sample.depth))
  }
}

test "however often rows are merged, they keep their total errors and their surfaces" (seed: u64) {
  var rng = random.new(seed)
  elements = List.filled_by(rng.between(1, 7), _ => any_element(edit rng))
  expect_merges_keep_total_errors(edit rng, elements)
}

test "total errors hold over repeated merges with empty rows, and ones that look it" (seed: u64) {
  var rng = random.new(seed)
  elements = List.filled_by(rng.between(1, 7), _ => {
    match rng.below(3) {
      0 => empty_element(edit rng)
      1 => stepless_element(edit rng)
      else => any_element(edit rng)
    }
  })

  expect_merges_keep_total_errors(edit rng, elements)
}

test "the total error covers a bright light behind the thickest smoke, and one that flickers" {
  thickest = List.filled_by(30, i => gray(F32(i), 0.0, 0.9))
  haze = List.filled_by(30, i => gray(F32(i) + 0.5, 0.0, 0.004))
  flicker =
    List.filled_by(60, i => gray(F32(i) / 2.0, if i % 2 == 0 { 900.0 } else { -900.0 }, 0.0))
  smoke = each(thickest, haze)
  light = each([gray(40.0, 500_000.0, 0.0)], flicker)
  limits = Limits { color: 0, opacity: each(0, 655) }
  row = Row.unpack(merge_rows([packed([smoke], limits), packed([light], limits)], limits))
  expect_near_samples(row, [smoke + light], row.total_error)
}

test "empty rows make no difference to a merge" (seed: u64) {
  var rng = random.new(seed)
  others = List.filled_by(rng.between(1, 4), _ => any_element(edit rng))
  var elements = copy others
  for _ in 0..rng.between(1, 5) {
    elements.insert(rng.below(elements.size + 1), empty_element(edit rng))
  }

  limits = often_exact_limits(edit rng)
  expect merged_element(elements, limits).bytes == merged_element(others, limits).bytes
}

test "thinning an exact row again keeps as few steps as packing would" (seed: u64) {
  var rng = random.new(seed)
  samples = any_pixel(edit rng)
  limits = any_limits(edit rng)
  exact = packed([samples], zero_limits)
  thinned = merge_rows([exact], limits)
  direct = packed([samples], limits)
  expect Row.unpack(thinned).samples(0).size == Row.unpack(direct).samples(0).size

  // Packing may put its only step at a first sample that's too faint for the exact row to keep.
  nearest = samples.min_by(sample => sample.depth)?.depth
  if Row.unpack(exact).samples(0).first()?.depth == nearest { expect thinned == direct }
}

test "a merged row's samples give its colors, and aren't negative if none was rendered" (
  seed: u64,
) {
  var rng = random.new(seed)
  packed_rows = List.filled_by(rng.between(1, 4), _ => {
    packed([any_pixel(edit rng, max_samples: 12).filter(adds_light)], often_exact_limits(edit rng))
  })

  row = Row.unpack(merge_rows(packed_rows, often_exact_limits(edit rng)))
  expect row.samples(0).all(adds_light)
  expect_samples_give_colors(row, 0)
  expect_nearest_floats(row, 0)
}

test "an object in a merged row looks as it would among the original samples" (seed: u64) {
  var rng = random.new(seed)
  elements = List.filled_by(rng.between(1, 3), _ => any_element(edit rng))
  merged = merged_element(elements, often_exact_limits(edit rng))
  row = Row.unpack(merged.bytes)

  // The flattened color is off too, so its error counts as far as the object lets it through.
  error = row.total_error
  for depth in depths_to_try(merged.pixels[0]) {
    object = any_object(edit rng)
    truth = true_color_with(merged.pixels[0], object, depth)
    found = row.flatten_with(0, object, depth)
    expect is_near_with(found.red - truth.red, object.red, full, error)
    expect is_near_with(found.green - truth.green, object.green, full, error)
    expect is_near_with(found.blue - truth.blue, object.blue, full, error)
    expect (found.opacity - truth.opacity).abs() <= error.opacity + 1
    expect (found.opacity == full) == (truth.opacity == full)
  }
}
