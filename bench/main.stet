// Times a full HD frame of the demo's scene on one core, and measures its errors. Then times
// merging two such frames. With an argument N, it only does every Nth row.

import deepthin { Index, Row, Sample, full }
import ../demo/scene { Frame }
import ../tests/helpers { distance, limits_of, one_percent, packed, zero_limits }

const frame = Frame { width: 1920, height: 1080 }
const cut_depth = F32(6)  // This is in the middle of the smoke.

type Usage {}

Usage is Shown {
  fn text(self) -> Text { "the argument has to be a positive number" }
}

type Tally {
  limit: Int,
  steps: Int = 0,
  bytes: Int = 0,
  worst_error: Int = 0,
  packing: Duration = 0s,
  flattening: Duration = 0s,
  cutting: Duration = 0s,
}

// `exact` holds the same pixels, packed with limits of 0.
fn Tally.add_row(edit self, pixels: [List<Sample>], exact: Row) {
  start = Clock.monotonic()
  bytes = packed(pixels, limits_of(@limit))
  packed_at = Clock.monotonic()
  flat = deepthin.flatten_row(bytes)
  flattened_at = Clock.monotonic()
  front = deepthin.flatten_row(bytes, up_to: cut_depth)
  @cutting += Clock.monotonic() - flattened_at
  @flattening += flattened_at - packed_at
  @packing += packed_at - start
  @bytes += bytes.size

  row = Row.unpack(bytes)
  for x, samples in pixels {
    if flat[x] != exact.flatten(x) { panic("a flattened color changed") }
    if front[x] != row.flatten(x, cut_depth) { panic("the two ways to flatten disagree") }
    @steps += row.samples(x).size
    for sample in samples {
      error = distance(row.flatten(x, sample.depth), exact.flatten(x, sample.depth))
      @worst_error = max(@worst_error, error)
    }
  }
}

// Merges the scene with its mirror image, all with limits of 1%.
fn time_merging(stride: Int) {
  require stride >= 1

  var scene_rows = List<List<u8>>(), mirrored_rows = List<List<u8>>()
  for y in 0..frame.height by stride {
    pixels = frame.render_row(y)
    scene_rows.push(packed(pixels, one_percent))
    mirrored_rows.push(packed(pixels.reversed(), one_percent))
  }

  pictures: List<List<u8>> = [deepthin.join_rows(scene_rows), deepthin.join_rows(mirrored_rows)]
  start = Clock.monotonic()
  merged = deepthin.merge_pictures(pictures, one_percent)
  merging = Clock.monotonic() - start

  index = Index.read(merged)
  errors = List.filled_by(index.height(), y => Row.unpack(index.row(merged, y)).total_error)
  color = errors.map(error => error.color).max() else panic("the frame has rows")
  opacity = errors.map(error => error.opacity).max() else panic("the frame has rows")
  Console.print(
    "two frames with limit {one_percent.color}: total errors up to {color} and {opacity}, {merged.size.with_commas()} bytes"
  )
  Console.print("  merged in {merging.ms()} ms")
}

fn main() {
  stride = if Env.args().first() is some(arg) { arg.to_int() else fail Usage {} } else { 1 }
  if stride < 1 { fail Usage {} }

  var tallies = [0, full / 255, full / 100, full / 20].map(limit => Tally { limit })
  var sample_count = 0
  for y in 0..frame.height by stride {
    pixels = frame.render_row(y)
    sample_count += pixels.sum(samples => samples.size)
    exact = Row.unpack(packed(pixels, zero_limits))
    for edit tally in tallies { tally.add_row(pixels, exact) }
  }

  Console.print(
    "{sample_count.with_commas()} samples, in {(20 * sample_count).with_commas()} bytes"
  )
  for tally in tallies {
    Console.print(
      "limit {tally.limit}: worst error {tally.worst_error}, {tally.steps.with_commas()} steps, {tally.bytes.with_commas()} bytes"
    )
    Console.print(
      "  packed in {tally.packing.ms()} ms, flattened in {tally.flattening.ms()} ms, or to a depth in {tally.cutting.ms()} ms"
    )
  }

  time_merging(stride)
}
