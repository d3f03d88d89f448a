// Turns a row of pixels into bytes.

import cursor/low_bits { Writer }
import ./colors { Limits }
import ./compositing { true_color }
import ./curves { Step, color_up_to, is_curve }
import ./depths { Depth }
import ./pixels { PixelCoder }
import ./proofs/clear_samples
import ./row_format { PackedRow, RowHeader, coder_before, encoding_before, is_packing_of }
import ./samples { BadPixel, Sample, is_valid }
import ./samples_to_curve { accumulate, ends_at_surface, is_at_depths_of_samples }
import ./streams { written }
import ./thinning

// Whether a pixel's steps keep the rules, judged by the samples that it was made from.
pub spec fn stand_for(steps: [Step], samples: [Sample], limits: Limits) -> Bool {
  is_curve(steps)
    and steps.size <= samples.size
    and is_at_depths_of_samples(steps, samples)
    and ends_at_surface(steps, samples)
    and true_color(samples, F32.infinity()) == color_up_to(steps, depths.max_key)
    and every depth: Depth {
      true_color(samples, depth) is some(truth)
        and thinning.is_close(color_up_to(steps, depths.key_of(depth)), truth, limits)
    }
}

// Thins and packs a row's pixels as they're added, from left to right.
pub type RowPacker {
  // The header of the row so far.
  internal readonly header: RowHeader,
  coder: PixelCoder,
  bits: Writer = Writer.new(),
  // These two are only here so that each pixel can reuse their memory.
  curve: List<Step> = [],
  kept: List<Step> = [],
  // The steps that were kept of each pixel so far.
  internal readonly pixels: ProofOnly<List<List<Step>>> = proof_only([]),
}
  claim @header.allows(@pixels)
  claim @coder.keeps_up_with(coder_before(@header.grid(), @pixels, @header.width), only_last: false)
  claim written(@bits) == encoding_before(@header.grid(), @pixels, @header.width)

pub fn RowPacker.new(limits: Limits) -> RowPacker {
  claim result.header == RowHeader { width: 0, limits, total_error: limits, is_empty: true }

  RowPacker.with_header(RowHeader { width: 0, limits, total_error: limits, is_empty: true })
}

internal fn RowPacker.with_header(header: RowHeader) -> RowPacker {
  proved require header.width == 0

  claim result.header == header

  RowPacker { header, coder: PixelCoder.new(header.grid()) }
}

// Returns a packer that has been given `width` pixels with no samples.
internal fn RowPacker.empty(width: Size, limits: Limits) -> RowPacker {
  claim result.header == RowHeader { width, limits, total_error: limits, is_empty: true }
  claim every steps in result.pixels { steps.size == 0 }

  var packer = RowPacker.new(limits)
  for _ in 0..width { packer.add_curve([]) }
  packer
}

// The samples may be in any order. If this fails, no pixel is added.
pub fn RowPacker.add_pixel(edit self, samples: [Sample]) fails BadPixel {
  claim @header.limits == old @header.limits
  claim @header.total_error == old @header.total_error
  claim @header.is_empty
    == (old @header.is_empty and (fails or every sample in samples { sample.is_clear() }))
  claim if succeeds {
    @pixels == old @pixels + [@kept] and stand_for(@kept, samples, @header.limits)
  } else {
    @pixels == old @pixels
  }

  claim every other: List<Step> {
    if succeeds and thinning.is_thinning_of(other, @curve, @header.limits) {
      @kept.size <= other.size
    }
  }

  claim succeeds == every sample in samples {
    is_valid(sample) and true_color(samples, sample.depth) is not none
  }

  accumulate(samples, edit @curve)
  if not samples.all(sample => sample.is_clear()) { @header.is_empty = false }
  proof if @header.is_empty { clear_samples.need_no_steps(samples, @curve, @header.limits) }

  thinning.thin(@curve, @header.limits, edit @kept)
  @add_kept()
}

// Adds a pixel whose curve has already been worked out.
internal fn RowPacker.add_curve(edit self, curve: [Step]) {
  proved require is_curve(curve), not @header.is_empty or curve.is_empty()

  claim @header == RowHeader { ..old @header, width: @header.width }
  claim @pixels == old @pixels + [@kept]
  claim thinning.is_thinning_of(@kept, curve, @header.limits)
  claim every step in @kept {
    any original in curve { step.depth == original.depth }
  }

  claim every other: List<Step> {
    if thinning.is_thinning_of(other, curve, @header.limits) { @kept.size <= other.size }
  }

  thinning.thin(curve, @header.limits, edit @kept)
  @add_kept()
}

inline fn RowPacker.add_kept(edit self) {
  proved require @header.grid().can_pack(@kept)
  proved require not @header.is_empty or @kept.is_empty()

  @coder.put(edit @bits, @kept)
  @pixels = proof_only(@pixels + [@kept])
  @header.width += 1
}

pub fn RowPacker.finish(take self) -> List<u8> {
  claim is_packing_of(result, (old self).header, (old self).pixels)

  pixel_bytes = streams.finish(@bits)
  PackedRow { header: @header, pixel_bytes }.to_bytes()
}
