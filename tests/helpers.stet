// What the tests, the script and the benchmark share. The last two can't import a .tests file.

import deepthin { Color, Limits, RowPacker, Sample }

pub const zero_limits = limits_of(0)
pub const one_percent = limits_of(655)

// The same limit for color and for opacity.
pub fn limits_of(limit: Int) -> Limits { Limits { color: limit, opacity: limit } }

pub fn packed(pixels: [List<Sample>], limits: Limits) -> List<u8> {
  var packer = RowPacker.new(limits)
  for samples in pixels { packer.add_pixel(samples) }
  packer.finish()
}

// The largest difference in any channel, or in opacity.
pub fn distance(a: Color, b: Color) -> Int {
  color = max((a.red - b.red).abs(), max((a.green - b.green).abs(), (a.blue - b.blue).abs()))
  max(color, (a.opacity - b.opacity).abs())
}
