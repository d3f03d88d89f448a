// The package's rules, each stated of the calls that a user makes from start to finish. Nothing
// calls these functions. They're here to be proved, and a `proof` line is only a hint for that.

// These are the proof of the last two rules, on total errors. The first has an outline.
part proofs/total_errors/whole_rows, proofs/total_errors/one_pixel
part proofs/total_errors/groups, proofs/total_errors/joining

import /deepthin {
  BadPixel, Color, Damaged, Depth, Index, Limits, Row, RowPacker, Sample, flatten_row, full,
  header_size, index_size, join_rows, merge_pictures, merge_rows,
}
import ./compositing { true_color }
import ./curves
import ./depths { Key, depth_of, key_of }
import ./inserting
import ./merged_colors { has_surface, merged_color }
import ./renders { ExactSample, is_near, is_near_at, together }
import ./row_format
import ./row_merging { elements_at, summary_of, stand_for_merge, unpack_all, without_empty }
import ./row_packer { stand_for }
import ./samples_to_curve { solid_from_surface }
import ./thinning { is_close }
import ./total_errors { is_total_error }

fn packer_of(pixels: [List<Sample>], limits: Limits) -> RowPacker fails BadPixel {
  claim if succeeds {
    result.header.limits == limits
      and result.header.total_error == limits
      and result.header.is_empty == (every samples in pixels {
        every sample in samples { sample.is_clear() }
      })
      and result.pixels.size == pixels.size
      and every x, samples in pixels { stand_for(result.pixels[x], samples, limits) }
  }

  var packer = RowPacker.new(limits)
  for samples in pixels { packer.add_pixel(samples) }

  packer
}

// At every depth, both ways to flatten give the same color, which is within the limits of the
// truth.
pub fn stays_within_limits(
  pixels: [List<Sample>],
  limits: Limits,
  x: Int,
  depth: Depth,
) -> ProofOnly<Bool> fails Damaged {
  require 0 <= x < pixels.size

  claim succeeds and result

  bytes = (packer_of(pixels, limits) catch _ { return proof_only(true) }).finish()
  row = Row.unpack(bytes)
  flat = flatten_row(bytes, depth)
  proof_only(
    row.limits == limits
      and row.total_error == limits
      and row.width() == pixels.size
      and flat.size == pixels.size
      and flat[x] == row.flatten(x, depth)
      and true_color(pixels[x], depth) is some(truth)
      and is_close(flat[x], truth, limits)
  )
}

pub fn flattened_color_is_unchanged(
  pixels: [List<Sample>],
  limits: Limits,
  x: Int,
) -> ProofOnly<Bool> fails Damaged {
  require 0 <= x < pixels.size

  claim succeeds and result

  bytes = (packer_of(pixels, limits) catch _ { return proof_only(true) }).finish()
  row = Row.unpack(bytes)
  flat = flatten_row(bytes)
  proof_only(true_color(pixels[x], F32.infinity()) == flat[x] and row.flatten(x) == flat[x])
}

// A pixel is solid from exactly the depth of its first solid sample, and nowhere else.
pub fn surface_keeps_its_depth(
  pixels: [List<Sample>],
  limits: Limits,
  x: Int,
  depth: Depth,
) -> ProofOnly<Bool> fails Damaged {
  require 0 <= x < pixels.size

  claim succeeds and result

  packer = packer_of(pixels, limits) catch _ { return proof_only(true) }
  proof solid_from_surface(packer.pixels[x], pixels[x], depth)
  color = Row.unpack(packer.finish()).flatten(x, depth)
  proof_only(
    (color.opacity == full)
      == any sample in pixels[x] { sample.alpha == 1.0 and sample.depth <= depth }
  )
}

// The samples that come back are in depth order, and are no more than were given. Each is at the
// depth of one of those, and the only solid one is at the depth of the first solid surface.
pub fn samples_stay_in_order(pixels: [List<Sample>], limits: Limits, x: Int) -> ProofOnly<Bool>
    fails Damaged {
  require 0 <= x < pixels.size

  claim succeeds and result

  packer = packer_of(pixels, limits) catch _ { return proof_only(true) }
  kept = Row.unpack(packer.finish()).samples(x)
  proof_only(
    kept.size <= pixels[x].size
      and (every sample in kept { 0.0 <= sample.alpha <= 1.0 })
      and (every i in 1..kept.size {
        kept[i - 1].depth < kept[i].depth and kept[i - 1].alpha < 1.0
      })
      and (every sample in kept {
        any given in pixels[x] { given.depth == sample.depth }
      })
      and if kept.last() is some(last) and last.alpha == 1.0 {
        (any given in pixels[x] { given.alpha == 1.0 and given.depth == last.depth })
          and every given in pixels[x] { given.alpha != 1.0 or given.depth >= last.depth }
      } else {
        every given in pixels[x] { given.alpha != 1.0 }
      }
  )
}

// An object looks nearly as it would in the pixel's true colors.
pub fn object_looks_right(
  pixels: [List<Sample>],
  limits: Limits,
  x: Int,
  object: Color,
  depth: Depth,
) -> ProofOnly<Bool> fails Damaged {
  require 0 <= x < pixels.size

  claim succeeds and result

  packer = packer_of(pixels, limits) catch _ { return proof_only(true) }
  row = Row.unpack(packer.finish())
  found = row.flatten_with(x, object, depth) catch _ { return proof_only(true) }
  spec front = true_color(pixels[x], depth) else Color {}
  spec total = true_color(pixels[x], F32.infinity()) else Color {}
  proof inserting.error_is_bounded(front, row.flatten(x, depth), total, object, limits)
  proof_only(
    if inserting.insert(front, total, object) returns truth {
      inserting.looks_like(found, truth, object, limits)
    }
  )
}

// Any row of a picture can be found from its index alone, and is the one that was joined.
pub fn picture_gives_back_row(packed_rows: [List<u8>], y: Int) -> Bool fails Damaged {
  require 0 <= y < packed_rows.size

  claim succeeds and result
  claim never panics

  picture = join_rows(packed_rows) catch _ { return true }
  index = Index.read(picture[..index_size(picture[..header_size])])
  (start, end) = index.row_range(y)
  index.height() == packed_rows.size
    and picture[start..end] == packed_rows[y]
    and index.row(picture, y) == packed_rows[y]
}

// If a file starts with a picture, and is merged, then that picture was all that it held.
pub fn merge_drops_no_end_of_a_file(
  files: [List<u8>],
  input: Int,
  packed_rows: [List<u8>],
  limits: Limits,
) -> Bool {
  require 0 <= input < files.size

  claim result

  picture = join_rows(packed_rows) catch _ { return true }
  _ = merge_pictures(files, limits) catch _ { return true }
  not files[input].starts_with(picture) or files[input] == picture
}

// `rows` are those that were given, unpacked.
type Merge { rows: List<Row>, merged: Row }

spec fn is_in_range(rows: [Row], limits: Limits) -> Bool {
  rest = without_empty(rows)
  rest.size == 0 or not row_merging.is_out_of_range(rest, limits)
}

// The row has the width, the limits, the total errors and the steps of a merge of `rows`.
spec fn is_merge_of(merged: Row, rows: [Row], limits: Limits) -> Bool {
  rest = without_empty(rows)
  row_merging.can_merge(rows)
    and merged.limits == limits
    and merged.width() == rows[0].width()
    and merged.header.is_empty == (rest.size == 0)
    and if merged.header.is_empty {
      merged.total_error == limits
    } else {
      is_total_error(merged.total_error, rest.map(summary_of), limits)
        and every x in 0..merged.width() {
          stand_for_merge(merged.steps_of(x), elements_at(rest, x), limits)
        }
    }
}

// Returns none if the merge is refused.
fn merge_of(packed_rows: [List<u8>], limits: Limits) -> Merge? fails Damaged {
  claim succeeds
    and (result is not none) == (unpack_all(packed_rows) returns rows and is_in_range(rows, limits))
  claim if succeeds and result is some(Merge { rows, merged }) { is_merge_of(merged, rows, limits) }

  rows = unpack_all(packed_rows) catch _ { return none }
  bytes = merge_rows(packed_rows, limits) catch _ { return none }
  Merge { rows, merged: Row.unpack(bytes) }
}

// At every depth, a merged row is within its limits of the merged color. Fully flattened, it's
// exact.
pub fn merge_stays_within_limits(
  packed_rows: [List<u8>],
  limits: Limits,
  x: Int,
  depth: Depth,
) -> ProofOnly<Bool> fails Damaged {
  claim succeeds and result

  Merge { rows, merged } = merge_of(packed_rows, limits) else return proof_only(true)
  if not (0 <= x < merged.width()) { return proof_only(true) }

  proof row_merging.empty_rows_change_nothing(merged.steps_of(x), rows, x, limits)
  proof_only(
    merged_color(elements_at(rows, x), key_of(depth)) is some(color)
      and is_close(merged.flatten(x, depth), color, limits)
      and merged_color(elements_at(rows, x), key_of(F32.infinity())) == merged.flatten(x)
  )
}

// A merged pixel is solid just where one of its rows is. Those may be merged rows themselves, so
// with `surface_keeps_its_depth`, this covers any number of merges.
pub fn merge_keeps_nearest_surface(
  packed_rows: [List<u8>],
  limits: Limits,
  x: Int,
  depth: Depth,
) -> ProofOnly<Bool> fails Damaged {
  claim succeeds and result

  Merge { rows, merged } = merge_of(packed_rows, limits) else return proof_only(true)
  if not (0 <= x < merged.width()) { return proof_only(true) }

  proof row_merging.empty_rows_change_nothing(merged.steps_of(x), rows, x, limits)
  spec elements = elements_at(rows, x)
  prove (merged.flatten(x, depth).opacity == full) == has_surface(elements, key_of(depth))

  proof_only(
    (merged.flatten(x, depth).opacity == full)
      == any row in rows { row.flatten(x, depth).opacity == full }
  )
}

// A merged row can be flattened without unpacking it, and joined into a picture.
pub fn merged_row_is_a_packed_row(
  packed_rows: [List<u8>],
  limits: Limits,
  x: Int,
  depth: Depth,
) -> Bool fails Damaged {
  claim succeeds and result

  bytes = merge_rows(packed_rows, limits) catch _ { return true }
  row = Row.unpack(bytes)
  flat = flatten_row(bytes, depth)
  row_format.width_of(bytes) == row.width()
    and flat.size == row.width()
    and (not (0 <= x < flat.size) or flat[x] == row.flatten(x, depth))
}

// A row is empty just if it was given nothing but zeros. Any other sample counts, however faint.
pub fn row_is_empty_if_nothing_was_rendered(pixels: [List<Sample>], limits: Limits) -> Bool
    fails Damaged {
  claim succeeds and result

  packer = packer_of(pixels, limits) catch _ { return true }
  Row.unpack(packer.finish()).header.is_empty == pixels.all(samples => {
    samples.all(s => s.red == 0.0 and s.green == 0.0 and s.blue == 0.0 and s.alpha == 0.0)
  })
}

// With an empty row of the same width anywhere among them, rows merge to the same bytes, or are
// refused both times.
pub fn empty_row_makes_no_difference(
  packed_rows: [List<u8>],
  empty: [u8],
  at: Int,
  limits: Limits,
) -> Bool {
  require 0 <= at <= packed_rows.size

  claim result

  rows = unpack_all(packed_rows) catch _ { return true }
  row = Row.unpack(empty) catch _ { return true }
  if not row.header.is_empty or row.width() != rows[0].width() { return true }

  var longer = copy packed_rows
  longer.insert(at, empty)
  all = unpack_all(longer) catch _ { return false }
  proof row_merging.empty_row_is_left_out(all, rows, at)
  (merge_rows(longer, limits) catch _ { none })
    == (merge_rows(packed_rows, limits) catch _ { none })
}

// The pixel is within the row's total errors of these samples, composited exactly, with `allowance`
// more units for the rounding of the true color. If the row says that it's empty, all are clear.
pub spec fn keeps_total_error(row: Row, x: Int, samples: [ExactSample], allowance: Int) -> Bool {
  (not row.header.is_empty or every sample in samples { sample.is_clear() })
    and is_near(
      row.steps_of(x),
      samples,
      row.total_error.color + allowance,
      row.total_error.opacity + allowance,
    )
}

spec fn keep_total_errors(rows: [Row], x: Int, renders: [[ExactSample]], allowance: Int) -> Bool {
  renders.size == rows.size
    and every i, row in rows { keeps_total_error(row, x, renders[i], allowance) }
}

// Several rows leave a merge with no allowance, since their total errors have room for it.
spec fn allowance_after(rows: [Row], allowance: Int) -> Int {
  if without_empty(rows).size > 1 { 0 } else { allowance }
}

// If some rows keep their total errors, their merge keeps its own, measured from all their samples
// together. It can then be merged again, so this covers any number of merges. `renders` has, for
// each row, the samples that went into its pixel `x`.
pub fn merge_keeps_total_error(
  packed_rows: [List<u8>],
  limits: Limits,
  x: Int,
  renders: ProofOnly<List<List<ExactSample>>>,
  allowance: Int,
) -> ProofOnly<Bool> fails Damaged {
  require allowance == 0 or allowance == 1

  claim succeeds and result

  Merge { rows, merged } = merge_of(packed_rows, limits) else return proof_only(true)
  if not (0 <= x < merged.width()) { return proof_only(true) }

  proof merged_row_is_near_renders(merged, rows, limits, x, renders, allowance)
  proof_only(
    if keep_total_errors(rows, x, renders, allowance) {
      keeps_total_error(merged, x, together(renders), allowance_after(rows, allowance))
    }
  )
}

// Compositing in 64-bit floats gives a true color that's within 1 of the exact one.
spec fn floats_are_precise(samples: [Sample], render: [ExactSample]) -> Bool {
  every depth: Key {
    true_color(samples, depth_of(depth)) is some(truth) and is_near_at(truth, render, depth, 1, 1)
  }
}

spec fn zeros_are_exact(samples: [Sample], render: [ExactSample]) -> Bool {
  render.size == samples.size
    and every i, sample in samples { not sample.is_clear() or render[i].is_clear() }
}

// Where merging starts: a row that's packed from samples keeps its total errors, so long as the
// floats are precise. `render` is the pixel's samples, as exact fractions.
pub fn packing_keeps_total_error(
  pixels: [List<Sample>],
  limits: Limits,
  x: Int,
  render: ProofOnly<List<ExactSample>>,
) -> ProofOnly<Bool> fails Damaged {
  require 0 <= x < pixels.size

  claim succeeds and result

  packer = packer_of(pixels, limits) catch _ { return proof_only(true) }
  row = Row.unpack(packer.finish())
  proof packed_pixel_is_near_render(row.steps_of(x), pixels[x], render, limits)
  proof_only(
    if zeros_are_exact(pixels[x], render) and floats_are_precise(pixels[x], render) {
      keeps_total_error(row, x, render, 1)
    }
  )
}
