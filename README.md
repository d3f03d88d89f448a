# deepthin
Shrinks deep pictures, whose pixels hold many translucent samples of smoke or fur. It turns each pixel into a curve of accumulated color and opacity, and keeps only enough rounded steps to follow that curve within the limits you choose. The flattened color and the depth of the first solid surface stay exact. Each row is packed by itself, so a compositor can read just the rows that it needs. Elements that were rendered separately can be merged, and every row says how wrong it can be.

Add it with `stet add PATH/TO/THIS/FOLDER studio/deepthin`, and then:

    import studio/deepthin { Color, Index, Limits, Row, RowPacker, Sample, full }

    fn main() {
      smoke = List.filled_by(40, i => {
        Sample { depth: F32(i), red: 0.004, green: 0.004, blue: 0.005, alpha: 0.005 }
      })
      wall = Sample { depth: 50.0, red: 0.5, green: 0.1, blue: 0.1, alpha: 1.0 }

      // Pack a picture of one row, with errors of up to 1%.
      var packer = RowPacker.new(Limits { color: full / 100, opacity: full / 100 })
      packer.add_pixel(smoke + [wall])
      packer.add_pixel([])
      picture = deepthin.join_rows([packer.finish()])

      // Read that row, and put a green object in the middle of the smoke.
      row = Row.unpack(Index.read(picture).row(picture, 0))
      Console.print("{row.samples(0).size} samples are left of 41")
      Console.print("{row.flatten(0, up_to: 20.0)}")
      Console.print("{row.flatten_with(0, Color { green: full, opacity: full }, 20.0)}")
    }

A `Sample` holds floats, with premultiplied color. A `Color` and the `Limits` are integers in which `full`, or 65535, stands for 1.0. Limits of 0 keep the integer color at every depth.

| Call | What it does |
|-|-|
| `RowPacker.new(limits)`, `add_pixel(samples)`, `finish()` | Packs a row. The samples may be in any order, but those at the same depth are composited in the order given. Packers share nothing, so rows can be packed on several cores. |
| `join_rows(rows)` | Makes a picture from packed rows. |
| `Index.read(picture)`, `index.row(picture, y)` | Finds a packed row, without unpacking any. |
| `index_size(header)`, `index.row_range(y)` | Say which bytes to read from a file. Start with its first `header_size`. |
| `flatten_row(bytes, up_to)` | Returns a packed row's colors up to a depth, or fully flattened if you give none. |
| `Row.unpack(bytes)`, `row.flatten(x, up_to)` | The same, with a different depth for each pixel. |
| `row.flatten_with(x, object, depth)` | Returns a pixel's color with an object inserted. |
| `row.samples(x)` | Returns the thinned samples, for another deep compositor. |
| `merge_rows(rows, limits)` | Merges packed rows of one width into a packed row. At the same depth, the row listed first is in front. Empty rows are left out. One row alone is thinned again. |
| `merge_pictures(pictures, limits)` | Merges pictures of one size, row by row. A picture with any bytes after its end is refused as damaged. |
| `row.limits`, `row.total_error` | Say what a row was last thinned within, and how far it can be from the samples that were rendered. |

**A wall can come back from `row.samples` brighter or dimmer than you rendered it.** The flattened color has to be kept, so the wall makes up for the rounded smoke in front of it. With limits of 655, a white wall comes back as 1.29 behind black smoke of alpha 0.995, and as 0.26 behind 0.999. **So take care if you save samples as half floats.** Behind that first smoke, a wall of 65,504, the largest half float, comes back as 84,173, which is infinite as a half float. Even limits of 0 can take such a wall too high, so save samples as 32-bit floats if any could be that bright.

A sample that can't be used fails with `BadPixel`, and bytes that can't be read with `Damaged`. A merge fails with `BadMerge`, which has the `problem`, and the `input`, `row` and `pixel` where it has them. Other arguments have to be in range, or your program panics: an `x` or `y` has to be inside the picture, a depth can't be NaN, and a `Color` or `Limits` has to fit its type. `Depth.of(z)` tests a depth that comes from outside.

The format is described at the top of core/pictures.stet, rows.stet, pixels.stet and blocks.stet.

## Merging
    import studio/deepthin { Index, Limits, Row, RowPacker, Sample, full }

    fn packed(samples: [Sample], limits: Limits) -> List<u8> {
      var packer = RowPacker.new(limits)
      packer.add_pixel(samples)
      packer.finish()
    }

    fn main() {
      haze = Sample { depth: 1.0, red: 0.0, green: 0.0, blue: 0.0, alpha: 0.009 }
      flame = Sample { depth: 2.0, red: 30.0, green: 0.0, blue: 0.0, alpha: 0.0 }
      exact = Limits { color: 0, opacity: 0 }
      smoke = packed([haze, Sample { ..haze, depth: 3.0 }], Limits { color: 655, opacity: 655 })
      fire = packed([flame], exact)

      // This prints 1930830 and 20338. The original samples give 1948356.
      row = Row.unpack(deepthin.merge_rows([smoke, fire], exact))
      Console.print("The red is {row.flatten(0).red}, give or take {row.total_error.color}.")

      // Merge whole pictures, and then thin the result to 5% for a preview.
      pictures = [smoke, fire].map(bytes => deepthin.join_rows([bytes]))
      picture = deepthin.merge_pictures(pictures, exact)
      preview = deepthin.merge_pictures([picture], Limits { color: full / 20, opacity: full / 20 })
      Console.print("{Row.unpack(Index.read(preview).row(preview, 0)).total_error}")
    }

A merged row is a packed row like any other. Its limits are measured from the *merged color*: all the rows' kept steps in depth order, each dimmed by what the other rows block in front of it, and rounded once. Its `total_error` is measured from all the original samples composited together, and holds when it's fully flattened too. For a row that's packed from samples, the two are the same.

The total error adds up the rows' own, the new limits and a little rounding. An error in one row's opacity also counts as far as the other rows are bright, so pack smoke with a small opacity limit if it will be merged with fire. NOTES.md has the formula. Packing a row's `samples` again starts its total errors afresh, so use `merge_rows` to thin it again and keep them.

**Empty rows are left out of a merge,** whatever their limits, so they add nothing to its total errors. A row is *empty* if you gave it no samples, or only *clear* ones, whose red, green, blue and alpha are each exactly 0 or -0. The result has the same bytes as a merge of just the other rows, or if there are none, as an empty row packed with the new limits. Pictures leave them out row by row. An empty row is still refused if it's damaged or has the wrong width.

A row whose samples were too faint to keep isn't empty, since the total errors have to cover those samples. Rows that were saved before this package marked the empty ones don't say which kind they are, and nor do rows of clear samples that were saved before those counted as empty. They still open and merge as they did, but to have the empty ones left out, pack them again from the rendered samples.

Copies of this package from before empty rows were marked refuse an empty row. Those from before merging was added also refuse a row whose total errors differ from its limits.

## Demo and speed
The demo packs a scene of smoke and fur, inserts five balls at different depths, and saves demo.ppm.

    stet build demo/main.stet -o tmp/demo && tmp/demo
    stet build bench/main.stet -o tmp/bench && tmp/bench

The benchmark uses that scene at 1920 × 1080, where it has 97 million samples in 1,937 MB. On one core of a Xeon server:

| Limits | Steps kept | Size | Packing | Flattening to a depth | Flattening fully |
|-|-:|-:|-:|-:|-:|
| 0 | 97 million | 612 MB | 8.1 s | 2.7 s | 0.3 s |
| 1/255 | 66 million | 280 MB | 6.7 s | 1.8 s | 0.3 s |
| 1% | 43 million | 178 MB | 5.6 s | 1.3 s | 0.3 s |
| 5% | 14 million | 52 MB | 4.1 s | 0.6 s | 0.3 s |

It then merges that frame with its mirror image, with all limits at 1%. That takes about 2.4 times as long as packing one of them, and gives 237 MB, with total errors of up to 3,316 for color and 1,968 for opacity. Each step takes longer the more rows have steps in its pixel: one pixel of 1,000 rows with a step each takes 25 ms, and of 10,000 rows 2.4 s. A row that has nothing at a pixel only adds about 1% of the time that a pixel of smoke takes, mostly to read it, so a crowd of small elements can be merged all at once.

## What's proved
A pixel's *true color* up to a depth is what the plain compositor in core/compositing.stet gives: its samples sorted, composited in 64-bit floats, and rounded once. Its opacity stops at 65534 unless a sample's alpha is exactly 1. core/proved.stet states most of these rules of the public calls, from samples to packed bytes and back.

A *unit* is 1/65535. A *step* is a depth at which a packed pixel's color or opacity changes. All of a pixel's steps but the last are rounded to a *grid*, which depends on the limits. An *empty* row is one that's marked as empty, so a row that an older copy of the package saved without that mark isn't one.

For any limits, and any row of pixels that `add_pixel` accepts:
- The packed row can be read by itself, and gives back its width, its limits and exactly the steps that were kept. It's marked as empty just if it was given no samples but clear ones.
- At every depth, `flatten_row` and `row.flatten` give the same color and opacity, which are within the limits of the true ones.
- Fully flattened, they're exactly the true ones.
- A pixel is solid from exactly the depth of its first solid sample, and nowhere else.
- `row.samples` are in depth order, and there are no more of them than were given. Each is at the depth of a given sample, with an alpha from 0 to 1. If the pixel has a solid surface, the last is solid and at its depth. No other is solid. That compositing them gives the row's colors is only tested.
- No fewer steps on the same grid could keep the limits, the flattened color and the surface. How fine the grid is, here and in a merge, is only tested.
- Inserting an object composites the front, the object and the rest, and rounds the color to the nearest unit. The result is solid just if the pixel or the object is.
- `row.flatten_with` gives the same opacity as inserting the object between the true colors would. Each color channel is off from that by less than the color limit times the object's opacity, plus the opacity limit times the object's brightness, plus 1 unit. Here a solid object's opacity is 1, and so is a white one's brightness. This holds where neither insertion is refused.

For any limits, and any rows that `merge_rows` accepts, with the merged color as core/merged_colors.stet defines it in exact fractions:
- The merged row can be read by itself, and has the rows' width and the new limits.
- At every depth, it's within those limits of the merged color. Fully flattened, it's exactly that.
- A pixel is solid just where one of the rows is. So however often you merge, it's solid from exactly the nearest solid sample, and nowhere else.
- Every step is at a depth that one of the rows kept, and no fewer steps on the same grid could keep the limits, the flattened color and the surface.
- The total errors are those of the formula in NOTES.md, for the rows that aren't empty, and the row's bytes carry them. For a row that's packed from samples, they're its limits.
- The merged row is empty just if all the rows are, and then its total errors are its limits.
- However often you merge, every color and opacity is within the total errors of all the original samples, composited in exact fractions as in core/renders.stet.
  - The proof assumes that each packed pixel's true color is within 1 unit of the exact one. That's only tested, and it's false for huge samples that cancel.
  - A row that was never merged with any but empty rows may be 1 unit further off, since its limits are measured from a rounded color.

For any input:
- `merge_rows` refuses just if there are no rows, `Row.unpack` refuses one, their widths differ, or the merged color or the total color error would pass 2^36 units. An empty row is checked like any other, but doesn't count toward that error.
- Adding an empty row of the same width, anywhere among other rows, doesn't change the bytes that `merge_rows` gives, or whether it refuses.
- `add_pixel` refuses a pixel just if a sample is invalid or its true color is too bright at some depth, and then the row stays as it was.
- `join_rows` accepts packed rows of one width, up to 2^56 bytes in all. The picture's index alone finds each row, and it's the row that was joined.
- A row that doesn't match its checksum is refused, and `Index.read` refuses such a header or index. `index_size` checks the header too, but no proof or test covers that.
- The steps that are read for a pixel are in depth order, even if the bytes were forged.
- No call panics if its arguments are in range. That includes any samples and any bytes.

The rules of merging are proved for `merge_rows`. Of `merge_pictures`, it's only proved that it doesn't panic, and that it refuses a picture from `join_rows` with anything after it.

The proofs are about calls that finish without running out of memory, and a forged row can take about 300 times its size to read. The proofs also rely on the claims of Stet's own libraries for bits, sorting, varints and checksums.

## What's only tested
- The true color is what a compositor expects. A second plain compositor, in deepthin.tests, is compared with the package on generated pixels.
- The true color is within 1 of the samples composited in exact fractions. That can be false if samples of billions of times white cancel at one depth, such as 1e30 and -1e30. They're accepted, but the total errors don't cover the light that they wipe out.
- After repeated merges, a row is within its total errors of the true color of all its samples, as 64-bit floats give it.
- A row of only clear samples has the same bytes as a row of none. A merge of only empty rows has the same bytes as an empty row that's packed with the new limits.
- Rows that were saved before they'd have been marked as empty merge to the same bytes as they did.
- `merge_pictures` gives the picture of the merged rows, and refuses pictures that are damaged or differ in size.
- In a merged row, `row.flatten_with` is off from the original samples by at most the total color error, plus the object's brightness times (the total opacity error plus 1), plus 1.5.
- `row.flatten_with` looks as the object would among the original float samples, for objects of any color and opacity. The bound above then grows by up to half a unit, plus the object's brightness in units, since the true colors are rounded. That it's only refused when it's too bright is tested too.
- Compositing `row.samples(x)` gives the row's colors. That's exact unless one step adds 128 times white or more, and then it's only off where no float would give the color. The last sample comes as near to the flattened color as a float can, without passing 2^36 units.
- If no sample has a negative color, no step takes light away, and no sample comes back negative.
- The checksum notices damage, such as any one flipped bit. It doesn't notice a whole row in the place of another of the same size.
- Forged rows and indexes that break the format are refused. But `join_rows` and `index.row` don't look at a row's pixels, and a full `flatten_row` skips its rounded steps.
- A refusal names the right problem, and the right sample, input, row or pixel.
- The grid's spacing is the largest power of two that's at most half of the limit, or else 1. The claims take the grid from the code, so they don't say how fine it is.
- The format hasn't changed. The writer and the reader share their grids, guesses and codes, so no proof would notice a change to those. A saved picture, a saved merged row, a saved empty row and a checksum of pixels on every grid do.
- Merging a crowd of small elements at once takes at most twice as long as merging the crowd first, and a row adds little to a pixel where it has nothing. Other speeds are only measured.
- How small the rows are.
