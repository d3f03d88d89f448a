// Runs inputs that are far larger than the generated tests make.

import codec
import deepthin { Index, Row, Sample }
import random
import sha256
import unix
import ../demo/scene { Frame }
import ../tests/helpers { distance, one_percent, packed, zero_limits }

fn check(is_true: Bool, rule: Str) {
  if not is_true { panic("it isn't true that {rule}") }
}

// Compares a thinned row with an exact one, at each sample's depth.
fn check_row(pixels: [List<Sample>], bytes: [u8], limit: Int) {
  row = Row.unpack(bytes)
  exact = Row.unpack(packed(pixels, zero_limits))
  flat = deepthin.flatten_row(bytes)
  for x, samples in pixels {
    check(flat[x] == exact.flatten(x), "the flattened color is unchanged")
    for sample in samples {
      error = distance(row.flatten(x, sample.depth), exact.flatten(x, sample.depth))
      check(error <= limit, "each depth is within the limit")
    }
  }
}

fn a_million_samples_from_back_to_front() {
  faint = Sample { depth: 0.0, red: 1e-6, green: 1e-6, blue: 1e-6, alpha: 1e-6 }
  pixel = List.filled_by(1_000_000, i => Sample { ..faint, depth: F32(1_000_000 - i) })
  bytes = packed([pixel], one_percent)
  check_row([pixel], bytes, one_percent.color)
  check(deepthin.flatten_row(bytes)[0].opacity == 41_426, "the opacity is 1 - 1/e")
  check(bytes.size < 200, "a smooth curve takes few bytes")
}

// The README warns of this. In exact fractions, the faint samples would add 3.3 units.
fn a_million_faint_samples_behind_a_bright_one() {
  bright = Sample { depth: 0.0, red: 1e6, green: 0.0, blue: 0.0, alpha: 0.0 }
  faint = List.filled(1_000_000, Sample { ..bright, depth: 1.0, red: 5e-11 })
  row = Row.unpack(packed([[bright] + faint], zero_limits))
  check(row.flatten(0).red == 65_535_000_000, "64-bit floats lose the faint samples")
  check(row.total_error == zero_limits, "the total errors don't cover them")
}

fn rows_of_an_8k_frame() {
  frame = Frame { width: 7680, height: 4320 }
  rows = [0, 2000, 4319].map(y => frame.render_row(y))
  picture = deepthin.join_rows(rows.map(pixels => packed(pixels, one_percent)))
  index = Index.read(picture)
  for y, pixels in rows { check_row(pixels, index.row(picture, y), one_percent.color) }

  raw_size = 20 * rows.sum(pixels => pixels.sum(samples => samples.size))
  check(picture.size < raw_size / 10, "the scene shrinks to a tenth")
}

// Compares a merged row with one that's packed exactly from all of its samples.
fn check_merged_row(pixels: [List<Sample>], bytes: [u8]) {
  row = Row.unpack(bytes)
  exact = Row.unpack(packed(pixels, zero_limits))
  for x, samples in pixels {
    for sample in samples {
      found = row.flatten(x, sample.depth)
      truth = exact.flatten(x, sample.depth)
      check(found.is_within(row.total_error, truth), "each depth is within the total error")
      check(found.is_solid() == truth.is_solid(), "the surface keeps its depth")
    }
  }
}

fn merge_pixels(elements: [List<Sample>]) {
  rows = elements.map(samples => packed([samples], zero_limits))
  merged = deepthin.merge_rows(rows, zero_limits)
  check_merged_row([elements.flat_map(samples => samples)], merged)
}

fn two_merged_pixels_of_a_million_steps() {
  merge_pixels([0, 1].map(offset => List.filled_by(1_000_000, i => {
    Sample { depth: F32(2 * i + offset), red: 1e-4, green: 1e-6, blue: -1e-4, alpha: 1e-6 }
  })))
}

fn a_thousand_merged_rows() {
  merge_pixels(List.filled_by(1000, row => List.filled_by(10, i => {
    Sample {
      depth: F32((row * 7 + i * 331) % 5000),
      red: 2e-4,
      green: 1e-4,
      blue: 0.0,
      alpha: 2e-4,
    }
  })))
}

fn merged_rows_of_an_8k_frame() {
  frame = Frame { width: 7680, height: 4320 }
  elements = [[1000, 2000], [3000, 2500]].map(ys => ys.map(y => frame.render_row(y)))
  pictures =
    elements.map(rows => deepthin.join_rows(rows.map(pixels => packed(pixels, one_percent))))
  merged = deepthin.merge_pictures(pictures, one_percent)
  for y in 0..2 {
    pixels = List.filled_by(frame.width, x => elements[0][y][x] + elements[1][y][x])
    check_merged_row(pixels, Index.read(merged).row(merged, y))
  }
}

fn an_8k_row_among_a_thousand_empty_ones() {
  frame = Frame { width: 7680, height: 4320 }
  row = packed(frame.render_row(2000), one_percent)
  empty = packed(List.filled(frame.width, []), one_percent)
  var rows = List.filled(1000, empty)
  check(deepthin.merge_rows(rows, one_percent) == empty, "empty rows merge to an empty row")

  rows.insert(500, row)
  alone = deepthin.merge_rows([row], one_percent)
  check(deepthin.merge_rows(rows, one_percent) == alone, "empty rows make no difference")
}

// This is CPU time, so waiting for a core doesn't count.
fn time_of<T, E>(work: fn() -> T fails E) -> Duration fails E {
  start = unix.Process.read_clock(:thread)
  _ = work()
  1us * ((unix.Process.read_clock(:thread) - start) / 1000)
}

// The best time of each. They take turns, so that a busy machine doesn't slow down just one.
fn best_times<E>(time_both: fn() -> (Duration, Duration) fails E) -> (Duration, Duration) fails E {
  var best = time_both()
  for _ in 0..6 {
    (first, second) = time_both()
    best = (min(best.0, first), min(best.1, second))
  }

  best
}

fn smoke_pixel() -> List<Sample> {
  List.filled_by(40, i => {
    Sample { depth: F32(i), red: 0.004, green: 0.004, blue: 0.005, alpha: 0.005 }
  })
}

const digest_of_smoke_with_strips =
  "b2fb848c2b64352758673361e7036e7d74f83a9492fdb1c429abe741143a9e33"

fn smoke_with_320_strips() {
  wall = Sample { depth: 50.0, red: 0.0, green: 1.0, blue: 0.0, alpha: 1.0 }
  smoke = deepthin.join_rows(List.filled(20, packed(List.filled(1920, smoke_pixel()), one_percent)))
  strips = List.filled_by(320, strip => {
    pixels = List<List<Sample>>.filled_by(1920, x => if x / 6 == strip { [wall] } else { [] })
    deepthin.join_rows(List.filled(20, packed(pixels, zero_limits)))
  })

  all = [smoke] + strips
  digest = codec.hex(sha256.sha256(deepthin.merge_pictures(all, one_percent)))
  check(digest == digest_of_smoke_with_strips, "the bytes haven't changed")

  (at_once, strips_first) = best_times(
    () => (
      time_of(() => deepthin.merge_pictures(all, one_percent)),
      time_of(() => {
        deepthin.merge_pictures([smoke, deepthin.merge_pictures(strips, zero_limits)], one_percent)
      }),
    )
  )

  Console.print("320 strips: {at_once} at once, and {strips_first} with the strips first")
  check(at_once <= strips_first * 2, "a crowd needn't be grouped by hand")
}

// Deals out a row of fur among `count` rows, in runs of `run` pixels, and merges those with smoke.
// Apart from reading them, that should take about as long as merging the fur in one piece.
fn smoke_with_a_crowd(count: Size, run: Size, edit rng: random.Rng) {
  hair = Sample { depth: 0.0, red: 0.1, green: 0.05, blue: 0.0, alpha: 0.2 }
  fur = List.filled_by(1920, _ => {
    List.filled_by(rng.below(8), _ => Sample { ..hair, depth: F32(rng.below(50)) })
  })

  owners = List.filled_by(fur.size, _ => rng.below(count))
  var crowd = List.filled_by(count, row => {
    packed(
      List.filled_by(fur.size, x => if owners[x / run] == row { fur[x] } else { [] }),
      zero_limits,
    )
  })

  smoke = packed(List.filled(fur.size, smoke_pixel()), one_percent)
  crowd.insert(rng.below(count + 1), smoke)
  pair: List<List<u8>> = [smoke, packed(fur, zero_limits)]

  (merging, needed) = best_times(
    () => (
      time_of(() => deepthin.merge_rows(crowd, one_percent)),
      time_of(() => (crowd.map(Row.unpack), deepthin.merge_rows(pair, one_percent))),
    )
  )

  Console.print("{count} rows in runs of {run}: {merging}, where {needed} is needed")
  check(merging <= needed * 2, "a row adds little to the time of a pixel where it has nothing")
}

fn crowds_of_many_shapes() {
  var rng = random.new(1)
  for count in [30, 300, 1000] {
    for run in [1, 6, 40] { smoke_with_a_crowd(count, run, edit rng) }
  }
}

fn main() {
  a_million_samples_from_back_to_front()
  a_million_faint_samples_behind_a_bright_one()
  rows_of_an_8k_frame()
  two_merged_pixels_of_a_million_steps()
  a_thousand_merged_rows()
  merged_rows_of_an_8k_frame()
  an_8k_row_among_a_thousand_empty_ones()
  crowds_of_many_shapes()
  smoke_with_320_strips()
}
