// Packs a deep picture, and then puts a row of balls into it, each one deeper than the last.
// The result is saved as demo.ppm.

import deepthin { Color, Index, Limits, Row, RowPacker, full }
import io
import ./scene { Frame, Point }

const one_percent = Limits { color: full / 100, opacity: full / 100 }

// The renderer's side.
fn pack(frame: Frame) -> List<u8> {
  var rows = List<List<u8>>(), sample_count = 0
  for y in 0..frame.height {
    var packer = RowPacker.new(one_percent)
    for samples in frame.render_row(y) {
      packer.add_pixel(samples)
      sample_count += samples.size
    }

    rows.push(packer.finish())
  }

  picture = deepthin.join_rows(rows)
  Console.print(
    "Packed {sample_count.with_commas()} samples into {picture.size.with_commas()} bytes."
  )
  picture
}

// The compositor's side. It only ever has one row unpacked.
fn composite(picture: [u8]) -> List<u8> {
  index = Index.read(picture)
  frame = Frame { width: index.width, height: index.height() }
  var image = concat(["P6 {frame.width} {frame.height} 255\n"])
  for y in 0..frame.height {
    row = Row.unpack(index.row(picture, y))
    for x in 0..frame.width {
      color = match ball_at(frame.point(x, y)) {
        some((ball, depth)) => row.flatten_with(x, ball, depth)
        none => row.flatten(x)
      }

      image.extend([to_screen(color.red), to_screen(color.green), to_screen(color.blue)])
    }
  }

  image
}

// Returns the color and the depth of the ball that covers a point.
fn ball_at(point: Point) -> (Color, F32)? {
  radius = 0.25
  for i in 0..5 {
    x = (point.x + 1.2 - 0.6 * F64(i)) / radius
    y = (point.y + 0.3) / radius
    if x * x + y * y >= 1.0 { continue }

    z = (1.0 - x * x - y * y).sqrt()
    level = (F64(full) * (0.1 + 0.45 * z + 0.3 * (y - x))).to_int_clamped(2000, full)
    color = Color { red: level / 20, green: level, blue: level / 4, opacity: full }
    return (color, F32(3.0 + 1.3 * F64(i) - radius * z))
  }

  none
}

fn to_screen(level: Int) -> u8 {
  u8((255.0 * (F64(max(level, 0)) / F64(full)).pow(1.0 / 2.2)).round().to_int_clamped(0, 255))
}

fn main() {
  picture = pack(Frame { width: 640, height: 360 })
  io.save("demo.ppm", composite(picture))
  Console.print("Saved demo.ppm.")
}
