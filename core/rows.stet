// Packs a row of pixels into bytes that can be read without any other row.
//
//   1 byte    the format's version, which is 1
//   LEB128    the number of pixels
//   LEB128    the limit on color
//   LEB128    the limit on opacity
//   bits      the pixels, as pixels.stet describes, padded with zeros to a whole byte
//   4 bytes   the CRC-32C of all the bytes before, little-endian

import crc
import leb128
import cursor/low_bits { Writer }
import ./colors { Color, Limits, full, max_level }
import ./curves { BadPixel, Sample, Step }
import ./depths { Depth }
import ./inserting
import ./pixels { PixelCoder }
import ./streams
import ./thinning

const version = 1

pub type Damaged = truncated | bad_checksum | unknown_version(u8) | wrong_width | malformed

Damaged is Shown {
  fn text(self) -> Text {
    match self {
      :truncated => "the data ends too soon"
      :bad_checksum => "the data doesn't match its checksum"
      :unknown_version(number) => "the data is in version {number} of the format, not {version}"
      :wrong_width => "a row isn't as wide as its picture"
      :malformed => "the data wasn't written by this package"
    }
  }
}

// Thins and packs a row's pixels as they're added, from left to right.
pub type RowPacker {
  limits: Limits,
  width: Size = 0,
  coder: PixelCoder,
  bits: Writer = Writer.new(),
  // These two are only here so that each pixel can reuse their memory.
  curve: List<Step> = [],
  kept: List<Step> = [],
}
  claim @coder.grid == thinning.grid_for(@limits)

pub fn RowPacker.new(limits: Limits) -> RowPacker {
  RowPacker { limits, coder: PixelCoder.new(thinning.grid_for(limits)) }
}

// The samples may be in any order. If this fails, no pixel is added.
pub fn RowPacker.add_pixel(edit self, samples: [Sample]) fails BadPixel {
  curves.accumulate(samples, edit @curve)
  thinning.thin(@curve, @limits, edit @kept)
  @coder.put(edit @bits, @kept)
  @width += 1
}

pub fn RowPacker.finish(take self) -> List<u8> {
  var row: List<u8> = [version]
  leb128.put(edit row, u64(@width))
  leb128.put(edit row, u64(@limits.color))
  leb128.put(edit row, u64(@limits.opacity))
  row.append(streams.finish(@bits))
  add_checksum(edit row)
  row
}

pub fn add_checksum(edit bytes: List<u8>) { bytes.put_le32(crc.crc32c(0, bytes)) }

// Returns the bytes that come before their checksum.
pub fn checked(bytes: [u8]) -> [u8] fails Damaged {
  end = bytes.size - 4
  if end < 0 { fail :truncated }
  if crc.crc32c(0, bytes[..end]) != bytes.load_le32(end) { fail :bad_checksum }
  bytes[..end]
}

// A row whose checksum and header have been read.
type PackedRow { width: Size, limits: Limits, pixels: [u8] }

fn PackedRow.read(row: [u8]) -> PackedRow fails Damaged {
  body = checked(row)
  found = body.first() else fail :truncated
  if found != version { fail :unknown_version(found) }

  // Each pixel takes at least a bit, so a small row can't make its reader reserve much memory.
  var at = 1
  width = read_number(body, edit at, 8 * body.size)
  color = read_number(body, edit at, max_level)
  opacity = read_number(body, edit at, full)
  PackedRow { width, limits: Limits { color, opacity }, pixels: body[at..] }
}

pub fn width_of(row: [u8]) -> Size fails Damaged { PackedRow.read(row).width }

fn read_number(bytes: [u8], edit at: Int, largest: Size) -> Size fails Damaged {
  number = leb128.read(bytes, edit at) else fail :malformed
  if number > u64(largest) { fail :malformed }
  Int(number)
}

// Unpacks one pixel at a time, and calls `visit` with its steps, or only the last of them.
fn PackedRow.each_pixel(self, only_last: Bool, visit: fn([Step])) fails Damaged {
  var coder = PixelCoder.new(thinning.grid_for(@limits)), bits = streams.reader(@pixels)
  var steps = List<Step>()
  for _ in 0..@width {
    coder.get(edit bits, edit steps, only_last) catch _ { fail :malformed }
    visit(steps)
  }

  if not streams.is_at_end(edit bits) { fail :malformed }
}

// Returns each pixel's color up to a depth, including the samples at that depth. It only keeps two
// pixels' steps at a time.
pub fn flatten_row(row: [u8], up_to: Depth = F32.infinity()) -> List<Color> fails Damaged {
  claim never panics

  packed = PackedRow.read(row)
  depth = depths.key_of(up_to)
  var flat = List<Color>()
  flat.reserve(packed.width)
  only_last = depth == depths.max_key
  packed.each_pixel(only_last, steps => flat.push(curves.color_at(steps, depth)))
  flat
}

// An unpacked row, for a caller that looks at its pixels more than once or at different depths.
pub type Row {
  // The limits that the row was packed with.
  pub readonly limits: Limits,
  steps: List<Step>,
  // Where each pixel's steps end.
  ends: List<Size>,
}

pub fn Row.unpack(row: [u8]) -> Row fails Damaged {
  claim never panics

  packed = PackedRow.read(row)
  var all_steps = List<Step>(), ends = List<Size>()
  packed.each_pixel(only_last: false, steps => {
    all_steps.extend(steps)
    ends.push(all_steps.size)
  })

  Row { limits: packed.limits, steps: all_steps, ends }
}

pub fn Row.width(self) -> Size { @ends.size }

// Returns a pixel's color up to a depth, including the samples at that depth.
pub fn Row.flatten(self, x: Int, up_to: Depth = F32.infinity()) -> Color {
  require 0 <= x < @width()

  curves.color_at(@curve(x), depths.key_of(up_to))
}

// Returns a pixel's flattened color with an object in it, just behind any samples at that depth.
pub fn Row.flatten_with(self, x: Int, object: Color, depth: Depth) -> Color fails BadPixel {
  require 0 <= x < @width()

  inserting.insert(@flatten(x, depth), curves.total(@curve(x)), object)
}

// Returns the samples that a pixel has been thinned to, from front to back.
pub fn Row.samples(self, x: Int) -> List<Sample> {
  require 0 <= x < @width()

  curves.samples_of(@curve(x))
}

fn Row.curve(self, x: Int) -> [Step] {
  require 0 <= x < @width()

  @steps[if x == 0 { 0 } else { @ends[x - 1] }..@ends[x]]
}
