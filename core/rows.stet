// Packs a row of pixels, and reads it back.

part proofs/rows

import cursor/low_bits { Reader, Writer }
import ./colors { Color, Limits }
import ./compositing { true_color }
import ./curves { BadPixel, Sample, Step, color_up_to, is_curve }
import ./damage { Damaged, has_checksum }
import ./depths { Depth }
import ./inserting
import ./pixels { PixelCoder, wanted }
import ./proofs/clear_samples
import ./row_format {
  PackedRow, RowHeader, can_pack_all, coder_before, encoding_before, is_packing_of,
}
import ./streams { unread, written }
import ./thinning { Grid }

// Whether a pixel's steps keep the rules, judged by the samples that it was made from.
pub spec fn stand_for(steps: [Step], samples: [Sample], limits: Limits) -> Bool {
  is_curve(steps)
    and steps.size <= samples.size
    and curves.has_depths_of(steps, samples)
    and curves.ends_at_surface(steps, samples)
    and true_color(samples, F32.infinity()) == color_up_to(steps, depths.max_key)
    and every depth: Depth {
      true_color(samples, depth) is some(truth)
        and thinning.is_close(color_up_to(steps, depths.key_of(depth)), truth, limits)
    }
}

// Thins and packs a row's pixels as they're added, from left to right.
pub type RowPacker {
  // The header of the row so far.
  internal readonly header: RowHeader,
  coder: PixelCoder,
  bits: Writer = Writer.new(),
  // These two are only here so that each pixel can reuse their memory.
  curve: List<Step> = [],
  kept: List<Step> = [],
  // The steps that were kept of each pixel so far.
  internal readonly pixels: ProofOnly<List<List<Step>>> = proof_only([]),
}
  claim @header.allows(@pixels)
  claim @coder.keeps_up_with(coder_before(@header.grid(), @pixels, @header.width), only_last: false)
  claim written(@bits) == encoding_before(@header.grid(), @pixels, @header.width)

pub fn RowPacker.new(limits: Limits) -> RowPacker {
  claim result.header == RowHeader { width: 0, limits, total_error: limits, is_empty: true }

  RowPacker.with_header(RowHeader { width: 0, limits, total_error: limits, is_empty: true })
}

internal fn RowPacker.with_header(header: RowHeader) -> RowPacker {
  proved require header.width == 0

  claim result.header == header

  RowPacker { header, coder: PixelCoder.new(header.grid()) }
}

// Returns a packer that has been given `width` pixels with no samples.
internal fn RowPacker.empty(width: Size, limits: Limits) -> RowPacker {
  claim result.header == RowHeader { width, limits, total_error: limits, is_empty: true }
  claim every steps in result.pixels { steps.size == 0 }

  var packer = RowPacker.new(limits)
  for _ in 0..width { packer.add_curve([]) }
  packer
}

// The samples may be in any order. If this fails, no pixel is added.
pub fn RowPacker.add_pixel(edit self, samples: [Sample]) fails BadPixel {
  claim @header.limits == old @header.limits
  claim @header.total_error == old @header.total_error
  claim @header.is_empty
    == (old @header.is_empty and (fails or every sample in samples { sample.is_clear() }))
  claim if succeeds {
    @pixels == old @pixels + [@kept] and stand_for(@kept, samples, @header.limits)
  } else {
    @pixels == old @pixels
  }

  claim every other: List<Step> {
    if succeeds and thinning.is_thinning_of(other, @curve, @header.limits) {
      @kept.size <= other.size
    }
  }

  claim succeeds == every sample in samples {
    curves.is_valid(sample) and true_color(samples, sample.depth) is not none
  }

  curves.accumulate(samples, edit @curve)
  if not samples.all(sample => sample.is_clear()) { @header.is_empty = false }
  proof if @header.is_empty { clear_samples.need_no_steps(samples, @curve, @header.limits) }

  thinning.thin(@curve, @header.limits, edit @kept)
  @add_kept()
}

// Adds a pixel whose curve has already been worked out.
internal fn RowPacker.add_curve(edit self, curve: [Step]) {
  proved require is_curve(curve), not @header.is_empty or curve.is_empty()

  claim @header == RowHeader { ..old @header, width: @header.width }
  claim @pixels == old @pixels + [@kept]
  claim thinning.is_thinning_of(@kept, curve, @header.limits)
  claim every step in @kept {
    any original in curve { step.depth == original.depth }
  }

  claim every other: List<Step> {
    if thinning.is_thinning_of(other, curve, @header.limits) { @kept.size <= other.size }
  }

  thinning.thin(curve, @header.limits, edit @kept)
  @add_kept()
}

inline fn RowPacker.add_kept(edit self) {
  proved require @header.grid().can_pack(@kept)
  proved require not @header.is_empty or @kept.is_empty()

  @coder.put(edit @bits, @kept)
  proof row_format.later_pixels_are_ignored(@header.grid(), @pixels, @kept, @header.width)
  @pixels = proof_only(@pixels + [@kept])
  @header.width += 1
}

pub fn RowPacker.finish(take self) -> List<u8> {
  claim is_packing_of(result, (old self).header, (old self).pixels)

  pixels = streams.finish(@bits)
  PackedRow { header: @header, pixels }.to_bytes()
}

// An empty row has no steps, or a merge would lose them.
fn check_steps(header: RowHeader, steps: [Step]) fails Damaged {
  if header.is_empty and not steps.is_empty() { fail :malformed }
}

// Unpacks a row one pixel at a time.
type PixelReader { only_last: Bool, coder: PixelCoder, bits: Reader }

fn PixelReader.new(row: PackedRow, only_last: Bool) -> PixelReader {
  claim result.only_last == only_last
  claim every pixels: List<List<Step>> {
    if row.holds(pixels) { result.is_at(row.header.grid(), pixels, 0) }
  }

  PixelReader {
    only_last,
    coder: PixelCoder.new(row.header.grid()),
    bits: streams.reader(row.pixels),
  }
}

// Replaces `steps` with the next pixel's, or only the last of them.
inline fn PixelReader.next(edit self, edit steps: List<Step>) fails Damaged {
  claim @only_last == old @only_last
  claim if succeeds { is_curve(steps) }
  claim every pixels: List<List<Step>> {
    every x in 0..pixels.size {
      if (old self).is_at((old @coder).grid, pixels, x) {
        succeeds
          and steps == wanted(pixels[x], @only_last)
          and @is_at((old @coder).grid, pixels, x + 1)
      }
    }
  } by {
    pixel_is_next(old self, pixels, x)
  }

  @coder.get(edit @bits, edit steps, @only_last) catch _ { fail :malformed }
}

inline fn PixelReader.finish(edit self) fails Damaged {
  claim every pixels: List<List<Step>> {
    if (old self).is_at((old @coder).grid, pixels, pixels.size) { succeeds }
  }

  if not streams.is_at_end(edit @bits) { fail :malformed }
}

// Returns each pixel's color up to a depth, including the samples at that depth. It only keeps two
// pixels' steps at a time.
pub fn flatten_row(row: [u8], up_to: Depth = F32.infinity()) -> List<Color> fails Damaged {
  claim never panics
  claim if succeeds { has_checksum(row) }
  claim every header: RowHeader {
    every pixels: List<List<Step>> {
      if is_packing_of(row, header, pixels) {
        succeeds
          and result.size == pixels.size
          and every x, steps in pixels { result[x] == color_up_to(steps, depths.key_of(up_to)) }
      }
    }
  }

  packed = PackedRow.read(row)
  depth = depths.key_of(up_to)
  var flat = List<Color>()
  flat.reserve(packed.header.width)
  var reader = PixelReader.new(packed, only_last: depth == depths.max_key), steps = List<Step>()
  for x in 0..packed.header.width {
    invariant flat.size == x and reader.only_last == (depth == depths.max_key)
    invariant every pixels: List<List<Step>> {
      if packed.holds(pixels) {
        reader.is_at(packed.header.grid(), pixels, x)
          and every i in 0..x { flat[i] == color_up_to(pixels[i], depth) }
      }
    }

    reader.next(edit steps)
    check_steps(packed.header, steps)
    flat.push(curves.color_at(steps, depth))
  }

  reader.finish()
  flat
}

// An unpacked row, for a caller that looks at its pixels more than once or at different depths.
pub type Row {
  // The limits that the row was packed with.
  pub readonly limits: Limits,
  // How far the row may be from the samples that were rendered, after any number of merges.
  pub readonly total_error: Limits,
  // The two fields above show callers their part of this.
  internal readonly header: RowHeader,
  steps: List<Step>,
  // Where each pixel's steps end.
  ends: List<Size>,
}
  claim @limits == @header.limits and @total_error == @header.total_error
  claim @ends.size == @header.width and holds_curves(@steps, @ends)
  claim if @header.is_empty { @steps.is_empty() }

internal spec fn Row.steps_of(self, x: Int) -> [Step] {
  claim is_curve(result)
  claim if @header.is_empty { result.size == 0 }

  steps_at(@steps, @ends, x)
}

// Whether the row's pixels have exactly these steps.
internal spec fn Row.holds(self, pixels: [List<Step>]) -> Bool {
  @ends.size == pixels.size and every x, steps in pixels { @steps_of(x) == steps }
}

pub fn Row.unpack(row: [u8]) -> Row fails Damaged {
  claim never panics
  claim if succeeds { has_checksum(row) }
  claim every header: RowHeader {
    every pixels: List<List<Step>> {
      if is_packing_of(row, header, pixels) {
        succeeds and result.header == header and result.holds(pixels)
      }
    }
  }

  packed = PackedRow.read(row)
  var all_steps = List<Step>(), ends = List<Size>()
  var reader = PixelReader.new(packed, only_last: false), steps = List<Step>()
  for x in 0..packed.header.width {
    invariant ends.size == x and holds_curves(all_steps, ends) and not reader.only_last
    invariant every pixels: List<List<Step>> {
      if packed.holds(pixels) {
        reader.is_at(packed.header.grid(), pixels, x)
          and every i in 0..x { steps_at(all_steps, ends, i) == pixels[i] }
      }
    }

    reader.next(edit steps)
    check_steps(packed.header, steps)
    all_steps.extend(steps)
    ends.push(all_steps.size)
  }

  reader.finish()
  header = packed.header
  Row { limits: header.limits, total_error: header.total_error, header, steps: all_steps, ends }
}

pub fn Row.width(self) -> Size { @ends.size }

// Returns a pixel's color up to a depth, including the samples at that depth.
pub fn Row.flatten(self, x: Int, up_to: Depth = F32.infinity()) -> Color {
  require 0 <= x < @width()

  claim result == color_up_to(@curve(x), depths.key_of(up_to))

  curves.color_at(@curve(x), depths.key_of(up_to))
}

// Returns a pixel's flattened color with an object in it, just behind any samples at that depth.
pub fn Row.flatten_with(self, x: Int, object: Color, depth: Depth) -> Color fails BadPixel {
  require 0 <= x < @width()

  inserting.insert(@flatten(x, depth), curves.total(@curve(x)), object)
}

// Returns the samples that a pixel has been thinned to, from front to back.
pub fn Row.samples(self, x: Int) -> List<Sample> {
  require 0 <= x < @width()

  curves.samples_of(@curve(x))
}

internal fn Row.curve(self, x: Int) -> [Step] {
  require 0 <= x < @width()

  claim result == @steps_of(x) and is_curve(result)

  @steps[if x == 0 { 0 } else { @ends[x - 1] }..@ends[x]]
}
