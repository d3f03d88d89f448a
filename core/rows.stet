// Packs a row of pixels into bytes that can be read without any other row.
//
//   1 byte    the format's version, which is 3 if the row is empty. For any other row, it's 1 if
//             the total errors equal the limits, and else 2
//   LEB128    the number of pixels
//   LEB128    the limit on color
//   LEB128    the limit on opacity
//   LEB128    only in version 2: the total color error, less the limit on color
//   LEB128    only in version 2: the total opacity error, less the limit on opacity
//   bits      the pixels, as pixels.stet describes, padded with zeros to a whole byte
//   4 bytes   the CRC-32C of all the bytes before, little-endian

part proofs/rows

import leb128
import cursor/low_bits { Reader, Writer }
import ./colors { Color, Limits, full, max_level }
import ./compositing { true_color }
import ./curves { BadPixel, Sample, Step, color_up_to, is_curve }
import ./damage { Damaged, add_checksum, checked, has_checksum }
import ./depths { Depth }
import ./inserting
import ./pixels { PixelCoder, wanted }
import ./proofs/clear_samples
import ./streams { unread, written }
import ./thinning { Grid, grid_for }

// A row's steps were thinned within `limits`. If it was merged from other rows, it has their errors
// too, so `total_error` says how far it may be from the samples that were rendered.
//
// A row is empty if nothing but clear samples was rendered in it, so it's exact whatever its limits
// are. The steps can't tell us that, since faint samples may leave none.
pub data Accuracy { limits: Limits, total_error: Limits, is_empty: Bool = false }
  where limits.color <= total_error.color
    and limits.opacity <= total_error.opacity
    and (not is_empty or total_error == limits)

// Whether `row` is this accuracy and these pixels' steps, in the format above.
pub spec fn is_packing_of(row: [u8], accuracy: Accuracy, pixels: [List<Step>]) -> Bool {
  opaque

  header = header_for(pixels.size, accuracy)
  grid = grid_for(accuracy.limits)
  end = row.size - 4
  header.size <= end
    and row.size <= Size.max_items()
    and row[..header.size] == header
    and can_pack_all(grid, pixels)
    and (not accuracy.is_empty or have_no_steps(pixels))
    and streams.is_padded(row[header.size..end], encoding_before(grid, pixels, pixels.size))
    and has_checksum(row)
}

// Whether a pixel's steps keep the rules, judged by the samples that it was made from.
pub spec fn stand_for(steps: [Step], samples: [Sample], limits: Limits) -> Bool {
  is_curve(steps)
    and steps.size <= samples.size
    and curves.has_depths_of(steps, samples)
    and curves.ends_at_surface(steps, samples)
    and true_color(samples, F32.infinity()) == color_up_to(steps, depths.max_key)
    and every depth: Depth {
      true_color(samples, depth) is some(truth)
        and thinning.is_close(color_up_to(steps, depths.key_of(depth)), truth, limits)
    }
}

// Thins and packs a row's pixels as they're added, from left to right.
pub type RowPacker {
  internal readonly accuracy: Accuracy,
  width: Size = 0,
  coder: PixelCoder,
  bits: Writer = Writer.new(),
  // These two are only here so that each pixel can reuse their memory.
  curve: List<Step> = [],
  kept: List<Step> = [],
  // The steps that were kept of each pixel so far.
  internal readonly pixels: ProofOnly<List<List<Step>>> = proof_only([]),
}
  claim @width == @pixels.size and can_pack_all(grid_for(@accuracy.limits), @pixels)
  claim @coder.keeps_up_with(
    coder_before(grid_for(@accuracy.limits), @pixels, @width),
    only_last: false,
  )
  claim written(@bits) == encoding_before(grid_for(@accuracy.limits), @pixels, @width)
  claim if @accuracy.is_empty { have_no_steps(@pixels) }

pub fn RowPacker.new(limits: Limits) -> RowPacker {
  claim result.accuracy == Accuracy { limits, total_error: limits, is_empty: true }
  claim result.pixels.size == 0

  RowPacker.with_accuracy(Accuracy { limits, total_error: limits, is_empty: true })
}

internal fn RowPacker.with_accuracy(accuracy: Accuracy) -> RowPacker {
  claim result.accuracy == accuracy and result.pixels.size == 0

  RowPacker { accuracy, coder: PixelCoder.new(grid_for(accuracy.limits)) }
}

// Returns a packer that has been given `width` pixels with no samples.
internal fn RowPacker.empty(width: Size, limits: Limits) -> RowPacker {
  claim result.accuracy == Accuracy { limits, total_error: limits, is_empty: true }
  claim result.pixels.size == width and every steps in result.pixels { steps.size == 0 }

  var packer = RowPacker.new(limits)
  for _ in 0..width { packer.add_curve([]) }
  packer
}

// The samples may be in any order. If this fails, no pixel is added.
pub fn RowPacker.add_pixel(edit self, samples: [Sample]) fails BadPixel {
  claim @accuracy.limits == old @accuracy.limits
  claim @accuracy.total_error == old @accuracy.total_error
  claim @accuracy.is_empty
    == (old @accuracy.is_empty and (fails or every sample in samples { sample.is_clear() }))
  claim if succeeds {
    @pixels == old @pixels + [@kept] and stand_for(@kept, samples, @accuracy.limits)
  } else {
    @pixels == old @pixels
  }

  claim every other: List<Step> {
    if succeeds and thinning.is_thinning_of(other, @curve, @accuracy.limits) {
      @kept.size <= other.size
    }
  }

  claim succeeds == every sample in samples {
    curves.is_valid(sample) and true_color(samples, sample.depth) is not none
  }

  curves.accumulate(samples, edit @curve)
  if not samples.all(sample => sample.is_clear()) { @accuracy.is_empty = false }
  proof if @accuracy.is_empty {
    clear_samples.need_no_steps(samples, @curve, @accuracy.limits)
  }

  thinning.thin(@curve, @accuracy.limits, edit @kept)
  @add_kept()
}

// Adds a pixel whose curve has already been worked out.
internal fn RowPacker.add_curve(edit self, curve: [Step]) {
  proved require is_curve(curve), not @accuracy.is_empty or curve.is_empty()

  claim @accuracy == old @accuracy and @pixels == old @pixels + [@kept]
  claim thinning.is_thinning_of(@kept, curve, @accuracy.limits)
  claim every step in @kept {
    any original in curve { step.depth == original.depth }
  }

  claim every other: List<Step> {
    if thinning.is_thinning_of(other, curve, @accuracy.limits) { @kept.size <= other.size }
  }

  thinning.thin(curve, @accuracy.limits, edit @kept)
  @add_kept()
}

inline fn RowPacker.add_kept(edit self) {
  proved require grid_for(@accuracy.limits).can_pack(@kept)
  proved require not @accuracy.is_empty or @kept.is_empty()

  @coder.put(edit @bits, @kept)
  proof later_pixels_are_ignored(grid_for(@accuracy.limits), @pixels, @kept, @width)
  @pixels = proof_only(@pixels + [@kept])
  @width += 1
}

pub fn RowPacker.finish(take self) -> List<u8> {
  claim is_packing_of(result, (old self).accuracy, (old self).pixels)

  Accuracy { limits, total_error, is_empty } = @accuracy
  version: u8 = if is_empty { 3 } else if total_error == limits { 1 } else { 2 }
  var row: List<u8> = [version]
  leb128.put(edit row, u64(@width))
  leb128.put(edit row, u64(limits.color))
  leb128.put(edit row, u64(limits.opacity))
  if version == 2 {
    leb128.put(edit row, u64(total_error.color - limits.color))
    leb128.put(edit row, u64(total_error.opacity - limits.opacity))
  }

  row.append(streams.finish(@bits))
  add_checksum(edit row)
  row
}

// A row whose checksum and header have been read.
type PackedRow { width: Size, accuracy: Accuracy, pixels: [u8] }

fn PackedRow.read(row: [u8]) -> PackedRow fails Damaged {
  claim if succeeds { has_checksum(row) }
  claim every accuracy: Accuracy {
    every pixels: List<List<Step>> {
      if is_packing_of(row, accuracy, pixels) {
        succeeds and result.accuracy == accuracy and result.holds(pixels)
      }
    }
  }

  body = checked(row)
  version = body.first() else fail :truncated
  if not (1 <= version <= 3) { fail :unknown_version(version) }

  // Each pixel takes at least a bit, so a small row can't make its reader reserve much memory.
  var at = 1
  width = read_number(body, edit at, 8 * body.size)
  color = read_number(body, edit at, max_level)
  opacity = read_number(body, edit at, full)
  limits = Limits { color, opacity }
  var total_error = limits
  if version == 2 {
    total_error.color += read_number(body, edit at, max_level - color)
    total_error.opacity += read_number(body, edit at, full - opacity)
  }

  accuracy = Accuracy { limits, total_error, is_empty: version == 3 }
  PackedRow { width, accuracy, pixels: body[at..] }
}

fn PackedRow.grid(self) -> Grid { grid_for(@accuracy.limits) }

// An empty row has no steps, or a merge would lose them.
fn PackedRow.check_steps(self, steps: [Step]) fails Damaged {
  if @accuracy.is_empty and not steps.is_empty() { fail :malformed }
}

pub fn width_of(row: [u8]) -> Size fails Damaged {
  claim if succeeds { has_checksum(row) }
  claim every accuracy: Accuracy {
    every pixels: List<List<Step>> {
      if is_packing_of(row, accuracy, pixels) { succeeds and result == pixels.size }
    }
  }

  PackedRow.read(row).width
}

fn read_number(bytes: [u8], edit at: Int, largest: Size) -> Size fails Damaged {
  claim every sent in 0..largest + 1 {
    spec encoding = leb128.encoding(sent)
    if appears_at(bytes, encoding, old at) {
      succeeds and result == sent and at == old at + encoding.size
    }
  }

  number = leb128.read(bytes, edit at) else fail :malformed
  if number > u64(largest) { fail :malformed }
  Int(number)
}

// Unpacks a row one pixel at a time.
type PixelReader { only_last: Bool, coder: PixelCoder, bits: Reader }

fn PackedRow.reader(self, only_last: Bool) -> PixelReader {
  claim result.only_last == only_last
  claim every pixels: List<List<Step>> {
    if @holds(pixels) { result.is_at(@grid(), pixels, 0) }
  }

  PixelReader { only_last, coder: PixelCoder.new(@grid()), bits: streams.reader(@pixels) }
}

// Replaces `steps` with the next pixel's, or only the last of them.
inline fn PixelReader.next(edit self, edit steps: List<Step>) fails Damaged {
  claim @only_last == old @only_last
  claim if succeeds { is_curve(steps) }
  claim every pixels: List<List<Step>> {
    every x in 0..pixels.size {
      if (old self).is_at((old @coder).grid, pixels, x) {
        succeeds
          and steps == wanted(pixels[x], @only_last)
          and @is_at((old @coder).grid, pixels, x + 1)
      }
    }
  } by {
    pixel_is_next(old self, pixels, x)
  }

  @coder.get(edit @bits, edit steps, @only_last) catch _ { fail :malformed }
}

inline fn PixelReader.finish(edit self) fails Damaged {
  claim every pixels: List<List<Step>> {
    if (old self).is_at((old @coder).grid, pixels, pixels.size) { succeeds }
  }

  if not streams.is_at_end(edit @bits) { fail :malformed }
}

// Returns each pixel's color up to a depth, including the samples at that depth. It only keeps two
// pixels' steps at a time.
pub fn flatten_row(row: [u8], up_to: Depth = F32.infinity()) -> List<Color> fails Damaged {
  claim never panics
  claim if succeeds { has_checksum(row) }
  claim every accuracy: Accuracy {
    every pixels: List<List<Step>> {
      if is_packing_of(row, accuracy, pixels) {
        succeeds
          and result.size == pixels.size
          and every x, steps in pixels { result[x] == color_up_to(steps, depths.key_of(up_to)) }
      }
    }
  }

  packed = PackedRow.read(row)
  depth = depths.key_of(up_to)
  var flat = List<Color>()
  flat.reserve(packed.width)
  var reader = packed.reader(only_last: depth == depths.max_key), steps = List<Step>()
  for x in 0..packed.width {
    invariant flat.size == x and reader.only_last == (depth == depths.max_key)
    invariant every pixels: List<List<Step>> {
      if packed.holds(pixels) {
        reader.is_at(packed.grid(), pixels, x)
          and every i in 0..x { flat[i] == color_up_to(pixels[i], depth) }
      }
    }

    reader.next(edit steps)
    packed.check_steps(steps)
    flat.push(curves.color_at(steps, depth))
  }

  reader.finish()
  flat
}

// An unpacked row, for a caller that looks at its pixels more than once or at different depths.
pub type Row {
  // The limits that the row was packed with.
  pub readonly limits: Limits,
  // How far the row may be from the samples that were rendered, after any number of merges.
  pub readonly total_error: Limits,
  // Whether its bytes say that nothing but clear samples was rendered in it.
  internal readonly is_empty: Bool,
  steps: List<Step>,
  // Where each pixel's steps end.
  ends: List<Size>,
}
  claim holds_curves(@steps, @ends)
  claim if @is_empty { @steps.is_empty() }

internal spec fn Row.steps_of(self, x: Int) -> [Step] {
  claim is_curve(result)
  claim if @is_empty { result.size == 0 }

  steps_at(@steps, @ends, x)
}

// Whether the row's pixels have exactly these steps.
internal spec fn Row.holds(self, pixels: [List<Step>]) -> Bool {
  @ends.size == pixels.size and every x, steps in pixels { @steps_of(x) == steps }
}

pub fn Row.unpack(row: [u8]) -> Row fails Damaged {
  claim never panics
  claim if succeeds { has_checksum(row) }
  claim every accuracy: Accuracy {
    every pixels: List<List<Step>> {
      if is_packing_of(row, accuracy, pixels) {
        succeeds
          and result.limits == accuracy.limits
          and result.total_error == accuracy.total_error
          and result.is_empty == accuracy.is_empty
          and result.holds(pixels)
      }
    }
  }

  packed = PackedRow.read(row)
  var all_steps = List<Step>(), ends = List<Size>()
  var reader = packed.reader(only_last: false), steps = List<Step>()
  for x in 0..packed.width {
    invariant ends.size == x and holds_curves(all_steps, ends) and not reader.only_last
    invariant every pixels: List<List<Step>> {
      if packed.holds(pixels) {
        reader.is_at(packed.grid(), pixels, x)
          and every i in 0..x { steps_at(all_steps, ends, i) == pixels[i] }
      }
    }

    reader.next(edit steps)
    packed.check_steps(steps)
    all_steps.extend(steps)
    ends.push(all_steps.size)
  }

  reader.finish()
  Accuracy { limits, total_error, is_empty } = packed.accuracy
  Row { limits, total_error, is_empty, steps: all_steps, ends }
}

pub fn Row.width(self) -> Size { @ends.size }

// Returns a pixel's color up to a depth, including the samples at that depth.
pub fn Row.flatten(self, x: Int, up_to: Depth = F32.infinity()) -> Color {
  require 0 <= x < @width()

  claim result == color_up_to(@curve(x), depths.key_of(up_to))

  curves.color_at(@curve(x), depths.key_of(up_to))
}

// Returns a pixel's flattened color with an object in it, just behind any samples at that depth.
pub fn Row.flatten_with(self, x: Int, object: Color, depth: Depth) -> Color fails BadPixel {
  require 0 <= x < @width()

  inserting.insert(@flatten(x, depth), curves.total(@curve(x)), object)
}

// Returns the samples that a pixel has been thinned to, from front to back.
pub fn Row.samples(self, x: Int) -> List<Sample> {
  require 0 <= x < @width()

  curves.samples_of(@curve(x))
}

internal fn Row.curve(self, x: Int) -> [Step] {
  require 0 <= x < @width()

  claim result == @steps_of(x) and is_curve(result)

  @steps[if x == 0 { 0 } else { @ends[x - 1] }..@ends[x]]
}
