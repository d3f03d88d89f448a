// The bytes of a packed row, which can be read without any other row.
//
//   1 byte    the number of its Version
//   LEB128    the number of pixels
//   LEB128    the limit on color
//   LEB128    the limit on opacity
//   LEB128    only in `with_total_error`: the total color error, less the limit on color
//   LEB128    only in `with_total_error`: the total opacity error, less the limit on opacity
//   bits      the pixels, as pixels.stet describes, padded with zeros to a whole byte
//   4 bytes   the CRC-32C of all the bytes before, little-endian

part proofs/row_format

import leb128
import ./colors { Limits, full, max_level }
import ./curves { Step }
import ./damage { Damaged, add_checksum, checked, has_checksum }
import ./pixels { PixelCoder }
import ./streams
import ./thinning { Grid, grid_for }

// Each version added a kind of row. The others are still written in their own versions, so that
// older copies of the package can read them.
pub table Version  | number: u8 {
  plain            | 1  // Its total errors equal its limits.
  with_total_error | 2
  empty            | 3
}

// All that a row says before its pixels.
pub data RowHeader {
  width: Size,
  // What its steps were thinned within.
  limits: Limits,
  // How far it may be from the samples that were rendered. That includes the errors of past merges.
  total_error: Limits,
  // Whether nothing but clear samples was rendered in it, so that it's exact whatever its limits
  // are. The steps can't tell us that, since faint samples may leave none.
  is_empty: Bool,
}
  where limits.color <= total_error.color
    and limits.opacity <= total_error.opacity
    and (not is_empty or total_error == limits)

pub fn RowHeader.grid(self) -> Grid { grid_for(@limits) }

fn RowHeader.version(self) -> Version {
  if @is_empty { :empty } else if @total_error == @limits { :plain } else { :with_total_error }
}

// Whether `row` is this header and these pixels' steps, in the format above.
pub spec fn is_packing_of(row: [u8], header: RowHeader, pixels: [List<Step>]) -> Bool {
  opaque

  start = header.encoding().size
  end = row.size - 4
  start <= end
    and row.size <= Size.max_items()
    and row[..start] == header.encoding()
    and PackedRow { header, pixel_bytes: row[start..end] }.holds(pixels)
    and has_checksum(row)
}

// A row whose pixels are still packed.
pub data PackedRow { header: RowHeader, pixel_bytes: [u8] }

pub fn PackedRow.to_bytes(self) -> List<u8> {
  claim every pixels: List<List<Step>> {
    if @holds(pixels) { is_packing_of(result, @header, pixels) }
  }

  RowHeader { width, limits, total_error, .. } = @header
  version = @header.version()
  var row: List<u8> = [version.number]
  leb128.put(edit row, u64(width))
  leb128.put(edit row, u64(limits.color))
  leb128.put(edit row, u64(limits.opacity))
  if version == :with_total_error {
    leb128.put(edit row, u64(total_error.color - limits.color))
    leb128.put(edit row, u64(total_error.opacity - limits.opacity))
  }

  row.extend(@pixel_bytes)
  add_checksum(edit row)
  row
}

// Checks the checksum and the header, but doesn't look at the pixels.
pub fn PackedRow.read(row: [u8]) -> PackedRow fails Damaged {
  claim if succeeds { has_checksum(row) }
  claim every header: RowHeader {
    every pixels: List<List<Step>> {
      if is_packing_of(row, header, pixels) {
        succeeds and result.header == header and result.holds(pixels)
      }
    }
  }

  body = checked(row)
  number = body.first() else fail :truncated
  version =
    Version.all.first_where(known => known.number == number) else fail :unknown_version(number)

  // Each pixel takes at least a bit, so a small row can't make its reader reserve much memory.
  var at = 1
  width = read_number(body, edit at, 8 * body.size)
  color = read_number(body, edit at, max_level)
  opacity = read_number(body, edit at, full)
  limits = Limits { color, opacity }
  var total_error = limits
  if version == :with_total_error {
    total_error.color += read_number(body, edit at, max_level - color)
    total_error.opacity += read_number(body, edit at, full - opacity)
  }

  header = RowHeader { width, limits, total_error, is_empty: version == :empty }
  PackedRow { header, pixel_bytes: body[at..] }
}

pub fn width_of(row: [u8]) -> Size fails Damaged {
  claim if succeeds { has_checksum(row) }
  claim every header: RowHeader {
    every pixels: List<List<Step>> {
      if is_packing_of(row, header, pixels) { succeeds and result == pixels.size }
    }
  }

  PackedRow.read(row).header.width
}

fn read_number(bytes: [u8], edit at: Int, largest: Size) -> Size fails Damaged {
  claim every sent in 0..largest + 1 {
    spec encoding = leb128.encoding(sent)
    if appears_at(bytes, encoding, old at) {
      succeeds and result == sent and at == old at + encoding.size
    }
  }

  number = leb128.read(bytes, edit at) else fail :malformed
  if number > u64(largest) { fail :malformed }
  Int(number)
}
