# deepthin
Shrinks deep pictures, whose pixels hold many translucent samples of smoke or fur. It turns each pixel into a curve of accumulated color and opacity, and keeps only enough rounded steps to follow that curve within the limits you choose. The flattened color and the depth of the first solid surface stay exact. Each row is packed by itself, so a compositor can read just the rows that it needs.

Add it with `stet add PATH/TO/THIS/FOLDER studio/deepthin`, and then:

    import studio/deepthin { Color, Index, Limits, Row, RowPacker, Sample, full }

    fn main() {
      smoke = List.filled_by(40, i => {
        Sample { depth: F32(i), red: 0.004, green: 0.004, blue: 0.005, alpha: 0.005 }
      })
      wall = Sample { depth: 50.0, red: 0.5, green: 0.1, blue: 0.1, alpha: 1.0 }

      // Pack a picture of one row, with errors of up to 1%.
      var packer = RowPacker.new(Limits { color: full / 100, opacity: full / 100 })
      packer.add_pixel(smoke + [wall])
      packer.add_pixel([])
      picture = deepthin.join_rows([packer.finish()])

      // Read that row, and put a green object in the middle of the smoke.
      row = Row.unpack(Index.read(picture).row(picture, 0))
      Console.print("{row.samples(0).size} samples are left of 41")
      Console.print("{row.flatten(0, up_to: 20.0)}")
      Console.print("{row.flatten_with(0, Color { green: full, opacity: full }, 20.0)}")
    }

A `Sample` holds floats, with premultiplied color. A `Color` and the `Limits` are integers in which `full`, or 65535, stands for 1.0. Limits of 0 keep the integer color at every depth.

| Call | What it does |
|-|-|
| `RowPacker.new(limits)`, `add_pixel(samples)`, `finish()` | Packs a row. The samples may be in any order. Packers share nothing, so rows can be packed on several cores. |
| `join_rows(rows)` | Makes a picture from packed rows. |
| `Index.read(picture)`, `index.row(picture, y)` | Finds a packed row, without unpacking any. |
| `index_size(header)`, `index.row_range(y)` | Say which bytes to read from a file. Start with its first `header_size`. |
| `flatten_row(bytes, up_to)` | Returns a packed row's colors up to a depth, or fully flattened if you give none. |
| `Row.unpack(bytes)`, `row.flatten(x, up_to)` | The same, with a different depth for each pixel. |
| `row.flatten_with(x, object, depth)` | Returns a pixel's color with an object inserted. |
| `row.samples(x)` | Returns the thinned samples, for another deep compositor. |

A sample that can't be used fails with `BadPixel`, and bytes that can't be read with `Damaged`. The format is described at the top of core/pictures.stet, rows.stet, pixels.stet and blocks.stet.

## Demo and speed
The demo packs a scene of smoke and fur, inserts five balls at different depths, and saves demo.ppm.

    stet build demo/main.stet -o tmp/demo && tmp/demo
    stet build bench/main.stet -o tmp/bench && tmp/bench

The benchmark uses that scene at 1920 × 1080, where it has 97 million samples in 1,937 MB. On one core of a Xeon server:

| Limits | Steps kept | Size | Packing | Flattening to a depth | Flattening fully |
|-|-:|-:|-:|-:|-:|
| 0 | 97 million | 612 MB | 8.1 s | 2.7 s | 0.3 s |
| 1/255 | 66 million | 280 MB | 6.7 s | 1.8 s | 0.3 s |
| 1% | 43 million | 178 MB | 5.6 s | 1.3 s | 0.3 s |
| 5% | 14 million | 52 MB | 4.1 s | 0.6 s | 0.3 s |

## What's proved
Given a pixel's integer curve, for any limits:
- At every depth, the kept steps' color and opacity are within the limits of the curve's.
- They flatten to exactly the same color and opacity.
- They're in depth order, and there are no more of them than before. A solid surface keeps its exact depth, and nothing else turns solid.
- So a pixel with an object inserted has the same opacity as it would without thinning. Each of its color channels is off by less than the color limit times the object's opacity, plus the opacity limit times the object's brightness, plus 1/65535.

For any bytes:
- `flatten_row`, `Row.unpack`, `index_size`, `Index.read` and `index.row` don't panic. An `x` or `y` outside the picture is the caller's mistake, and does.
- The steps that are decoded for a pixel are in depth order.

## What's only tested
The proofs cover the thinning in the middle, and not the way in or out. These are tested on generated pixels:
- Sorting and compositing float samples gives the right integer curve, and depths convert to integers and back exactly.
- The formula for inserting an object is right.
- Packed rows and pictures read back exactly, and damaged ones are refused.
- From samples to packed bytes and back, the rules above hold, as judged by a plain compositor.
- No choice of steps on the same rounding grid is shorter, as judged by trying them all.
- Compositing `row.samples(x)` gives the row's colors. That's exact unless one step adds 128 times white or more, where a float runs out of bits.
