# deepthin
This package shrinks deep pictures, and says how wrong the result can look.

An ordinary pixel holds one color. A *deep pixel* holds a list of *samples*, each of which is a color and an alpha at one depth. Smoke or fur can put dozens of translucent samples behind a pixel. Keeping them lets a compositor insert a character at any depth later, but it makes the pictures very large.

The package composites a pixel's samples from front to back, which gives a curve of color and opacity against depth. A *step* is a depth at which that curve changes. The package keeps only enough steps to follow the curve within the *limits* that you choose, which is called *thinning*. It then packs each row of pixels into bytes.

## The main promises
- At every depth, a pixel's color and opacity are within your limits.
- *Flattening* a pixel, or compositing it into one color, gives exactly the integer color that it had before.
- The samples that you get back are in depth order, and the first solid surface keeps its exact depth.
- Each row can be read without any other.
- You can merge rows that were rendered separately, as often as you like. Each row carries its *total errors*, which say how far it can be from the original samples.
- Damaged bytes are refused, and no bytes can make a call panic.

These are proved, except that it's only tested that the checksums notice damage, and the proof of the total errors makes one assumption. [What's proved](#whats-proved) has the exact conditions. Read the [warnings](#warnings) too.

## Packing and reading
Add the package with `stet add PATH/TO/THIS/FOLDER studio/deepthin`. This program packs a small picture, and reads it back.

```stet
import studio/deepthin { Color, Index, Limits, Row, RowPacker, Sample, full }

fn main() {
  smoke = List.filled_by(40, i => {
    Sample { depth: F32(i), red: 0.004, green: 0.004, blue: 0.005, alpha: 0.005 }
  })
  wall = Sample { depth: 50.0, red: 0.5, green: 0.1, blue: 0.1, alpha: 1.0 }

  // Pack a picture of one row of two pixels, with errors of up to 1%.
  var packer = RowPacker.new(Limits { color: full / 100, opacity: full / 100 })
  packer.add_pixel(smoke + [wall])
  packer.add_pixel([])
  picture = deepthin.join_rows([packer.finish()])

  // Read that row, and look at the first pixel up to the middle of the smoke.
  row = Row.unpack(Index.read(picture).row(picture, 0))
  Console.print("{row.samples(0).size} samples are left of 41")
  Console.print("{row.flatten(0, up_to: 20.0)}")

  // Put a solid green object there.
  Console.print("{row.flatten_with(0, Color { green: full, opacity: full }, 20.0)}")
}
```

It prints:

```text
10 samples are left of 41
Color { red: 5632, green: 5632, blue: 7168, opacity: 7168 }
Color { red: 5632, green: 63999, blue: 7168, opacity: 65535 }
```

A `Sample` holds 32-bit floats, and its red, green and blue are premultiplied by its alpha. It's *solid* if its alpha is exactly 1.

A `Color` and the `Limits` are integers. Their *unit* is 1/65535, so `full`, or 65535, stands for white or solid. One limit covers red, green and blue, and the other covers opacity. Limits of 0 keep the integer color at every depth.

The limits are measured from a pixel's *true color* up to a depth. That's the samples in front of that depth and at it, composited in 64-bit floats and rounded once. Its opacity stops at 65534 unless one of those samples is solid.

| Call | What it does |
|-|-|
| `RowPacker.new(limits)`, `add_pixel(samples)`, `finish()` | These pack a row. The samples may be in any order, but those at the same depth are composited in the order given. Packers share nothing, so rows can be packed on several cores. |
| `join_rows(rows)` | It makes a picture from packed rows of one width. |
| `Index.read(picture)`, `index.row(picture, y)` | These find a packed row, without unpacking any. |
| `index_size(header)`, `index.row_range(y)` | These say which bytes to read from a file. Start with its first `header_size` bytes. |
| `flatten_row(bytes, up_to)` | It returns a packed row's colors up to a depth, or fully flattened if you give none. |
| `Row.unpack(bytes)`, `row.flatten(x, up_to)` | These do the same, with a different depth for each pixel. |
| `row.flatten_with(x, object, depth)` | It returns a pixel's color with an object inserted, behind any samples at that depth. |
| `row.samples(x)` | It returns a sample for each step, for another deep compositor. |
| `row.limits`, `row.total_error` | These say what a row was last thinned within, and how far it can be from the original samples. |

A pixel that can't be used fails with `BadPixel`, and bytes that can't be read fail with `Damaged`. Other arguments have to be in range, or your program panics. An `x` or a `y` has to be inside the picture, a depth can't be NaN, and a `Color` or `Limits` has to fit its type. `Depth.of(z)` tests a depth that comes from outside.

## Merging
`merge_rows` merges packed rows of one width into a packed row like any other. `merge_pictures` does that for each row of some pictures of one size. If you give either of them just one input, it's thinned again.

```stet
import studio/deepthin { Index, Limits, Row, RowPacker, Sample, full }

fn packed(samples: [Sample], limits: Limits) -> List<u8> {
  var packer = RowPacker.new(limits)
  packer.add_pixel(samples)
  packer.finish()
}

fn main() {
  haze = Sample { depth: 1.0, red: 0.0, green: 0.0, blue: 0.0, alpha: 0.009 }
  flame = Sample { depth: 2.0, red: 30.0, green: 0.0, blue: 0.0, alpha: 0.0 }
  exact = Limits { color: 0, opacity: 0 }
  smoke = packed([haze, Sample { ..haze, depth: 3.0 }], Limits { color: 655, opacity: 655 })
  fire = packed([flame], exact)

  // The original samples would give a red of 1948356.
  row = Row.unpack(deepthin.merge_rows([smoke, fire], exact))
  Console.print("The red is {row.flatten(0).red}, give or take {row.total_error.color}.")

  // Merge whole pictures, and then thin the result to 5% for a preview.
  pictures = [smoke, fire].map(bytes => deepthin.join_rows([bytes]))
  picture = deepthin.merge_pictures(pictures, exact)
  preview = deepthin.merge_pictures([picture], Limits { color: full / 20, opacity: full / 20 })
  Console.print("{Row.unpack(Index.read(preview).row(preview, 0)).total_error}")
}
```

It prints:

```text
The red is 1930830, give or take 20338.
Limits { color: 23614, opacity: 3934 }
```

A merged row's limits are measured from the *merged color*. That takes all the rows' steps in depth order, and dims each by what the other rows block in front of it. The light that gets through is the product of what each row lets through. It's worked out exactly, and rounded once. At the same depth, the row that's listed first is in front.

Its total errors are measured from all the original samples composited together, and they apply when it's fully flattened too. They add up the rows' own total errors, the new limits and a little rounding. An error in one row's opacity also counts as far as the other rows are bright. NOTES.md has the formula. For a row that's packed from samples, the total errors are just its limits.

A sample is *clear* if its red, green, blue and alpha are each exactly 0 or -0. A row is *empty* if it's marked as having nothing rendered in it. The packer marks a row that was given no samples but clear ones. It doesn't mark one whose samples were just too faint to keep, since the total errors have to cover those.

Empty rows are left out of a merge, whatever their limits, so they add nothing to its total errors. The result has the same bytes as a merge of just the other rows. If there are no others, it's an empty row with the new limits. Pictures leave them out row by row.

A merge fails with `BadMerge`, which has the `problem`, and the `input`, `row` and `pixel` where it has them. An empty row is still refused if it's damaged or has the wrong width. A merge also refuses a picture that has any bytes after its end, though the other calls can read it.

## Warnings
**A wall can come back from `row.samples` brighter or dimmer than you rendered it.** The flattened color has to be kept, so the wall makes up for the rounded smoke in front of it. With limits of 655, a white wall comes back as 1.29 behind black smoke of alpha 0.995, and as 0.26 behind 0.999.

**Take care if you save samples as half floats.** Behind that first smoke, a wall of 65,504, the largest half float, comes back as 84,173, which is infinite as a half float. Even limits of 0 can take such a wall too high, so save samples as 32-bit floats if any could be that bright.

**One highlight raises the total color error of its whole merged row,** and so does a light that's hidden behind a wall. The formula goes by each row's brightest pixel, whether or not it can be seen. With all limits at 655, a gray wall merged with a hidden light of 1,000 times white reports a total color error of 658,297, though the light changes no color. So if a row of smoke will be merged with something bright, such as fire, pack it with a small opacity limit.

**Packing a row's samples again starts its total errors afresh.** To thin a row again and keep them, use `merge_rows`.

**The true color can be more than 1 unit from the exact one,** and the total errors don't cover that. If samples of billions of times white cancel at one depth, such as 1e30 and -1e30, they're accepted, but they wipe out the light in front of them. Samples needn't cancel, though. A red of 1e6 with a million reds of 5e-11 behind it, all with an alpha of 0, comes out about 3 units short.

**Don't read pictures from strangers.** A forged row with a good checksum can take about 300 times its size in memory to read, even if it's then refused. Nor do the checksums notice a whole row in the place of another of the same size.

**A row that an older copy of this package saved may lack the empty mark.** The oldest copies marked no row, and the next didn't mark rows of clear samples. Such rows still open and merge as they did, so they add to the total errors. To have them left out, pack them again from the rendered samples.

**Older copies can't read every new row.** Those from before empty rows were marked refuse an empty row. Those from before merging was added also refuse a row whose total errors differ from its limits.

## What's proved
The rules are proved against three plain definitions. The true color is in core/compositing.stet, the merged color is in core/merged_colors.stet, and the original samples' exact color is in core/renders.stet. core/proved.stet states most of the rules, from samples to packed bytes and back.

The proofs are about calls that finish without running out of memory. They rely on the claims of Stet's own libraries for bits, sorting, varints and checksums.

### Packing and reading
These hold for any limits, and any row of pixels that `add_pixel` accepts.

**The colors are kept.** At every depth, `flatten_row` and `row.flatten` give the same color and opacity, which are within the limits of the true ones. Fully flattened, they're exactly the true ones.

**Surfaces and order are kept.** A pixel is solid from exactly the depth of its first solid sample, and nowhere else. `row.samples` are in depth order, and there are no more of them than were given. Each is at the depth of a given sample, with an alpha from 0 to 1. If the pixel has a solid surface, the last is solid and at its depth, and no other is solid.

**A row reads back by itself.** It gives its width, its limits and exactly the steps that were kept. Its total errors are its limits, and it's empty just if it was given no samples but clear ones.

**No step is wasted.** All of a pixel's steps but the last are rounded to a *grid*, which depends on the limits. No fewer steps on the same grid could keep the limits, the flattened color and the surface.

**An inserted object looks right.** Inserting one composites the front, the object and the rest, and rounds the color to the nearest unit. The result is solid just if the pixel or the object is. Compare `row.flatten_with` with inserting the object between the true colors, where neither is refused. The opacity is the same. Each color channel is off by less than the color limit times the object's opacity, plus the opacity limit times the object's brightness, plus 1 unit. Here a solid object's opacity is 1, and so is a white one's brightness.

### Merging
These hold for any limits, and any rows that `merge_rows` accepts.

**The merged color is kept.** The merged row can be read by itself, and has the rows' width and the new limits. At every depth, it's within those limits of the merged color, and fully flattened, it's exactly that. Every step is at a depth that one of the rows kept, and no fewer steps on the same grid could keep the limits, the flattened color and the surface.

**The nearest surface is kept.** A pixel is solid just where one of the rows is. So however often you merge, it's solid from exactly the nearest solid sample, and nowhere else.

**The total errors follow the formula** in NOTES.md, for the rows that aren't empty, and the row's bytes carry them. The merged row is empty just if all the rows are, and then its total errors are its limits.

**The total errors hold, however often you merge.** Every color and opacity is within them of all the original samples, composited in exact fractions. The proof assumes that each packed pixel's true color is within 1 unit of the exact one. That's only tested, and the warnings give two ways for it to be false. A row that was never merged with any but empty rows may be 1 unit further off, since its limits are measured from a rounded color.

### Refusals
These hold for any input.

**No call panics** if its arguments are in range. That includes any samples and any bytes. The steps that are read for a pixel are in depth order, even if the bytes were forged.

**`add_pixel`** refuses a pixel just if a sample is invalid or its true color is too bright at some depth, and then the row stays as it was.

**`join_rows`** accepts packed rows of one width, up to 2^56 bytes in all. The picture's index alone finds each row, and it's the row that was joined. A row that doesn't match its checksum is refused, and `Index.read` refuses such a header or index.

**`merge_rows`** refuses just if there are no rows, `Row.unpack` refuses one, their widths differ, or the merged color or the total color error would pass 2^36 units. An empty row is checked like any other, but doesn't count toward that error. Adding an empty row of the same width, anywhere among other rows, doesn't change the bytes that it gives, or whether it refuses.

**Of `merge_pictures`,** it's only proved that it doesn't panic, and that it refuses a picture from `join_rows` with anything after it.

## What's only tested
**The true color.** A second plain compositor, in tests/model.tests, is compared with the package on generated pixels, to show that the true color is what a compositor expects. On such pixels, the true color is within 1 unit of the exact one. After repeated merges, a row is within its total errors of the true color of all its samples.

**The samples that come back.** Compositing `row.samples(x)` gives the row's colors. That's exact unless one step adds 128 times white or more, and then it's only off where no float would give the color. The last sample comes as near to the flattened color as a float can, without passing 2^36 units. If no sample has a negative color, no step takes light away, and no sample comes back negative.

**Objects among the original samples.** `row.flatten_with` looks as an object of any color and opacity would among the original float samples. The proved bound then grows by up to half a unit, plus the object's brightness in units, since the true colors are rounded. In a merged row, it's off by at most the total color error, plus the object's brightness times (the total opacity error plus 1), plus 1.5. An object is only refused when the result is too bright.

**Empty rows and pictures.** A row of only clear samples has the same bytes as a row of none. A merge of only empty rows has the same bytes as an empty row that's packed with the new limits. Rows that older copies left unmarked merge to the same bytes as they did. `merge_pictures` gives the picture of the merged rows, and refuses pictures that are damaged or differ in size.

**Damage.** The checksums notice damage such as any one flipped bit, and `index_size` refuses a header that's damaged or cut short. Forged rows and indexes that break the format are refused. But `join_rows` and `index.row` don't look at a row's pixels, and a full `flatten_row` skips its rounded steps, so they may accept a forged row that `Row.unpack` and a merge refuse. A refusal names the right problem, and the right sample, input, row or pixel.

**The grid.** Its spacing is the largest power of two that's at most half of the limit, or else 1. The claims take the grid from the code, so they don't say how fine it is, either in packing or in a merge.

**The format.** The writer and the reader share their grids, guesses and codes, so no proof would notice a change to those. The tests keep a saved picture, a saved merged row, a saved empty row and a checksum of pixels on every grid, which would.

**Size and speed.** How small the rows are is only tested. So is that merging a crowd of small elements at once takes at most twice as long as merging the crowd first, and that a row adds little to a pixel where it has nothing. Other speeds are only measured.

## Demo and speed
The demo packs a scene of smoke and fur, inserts five balls at different depths, and saves demo.ppm.

    stet build demo/main.stet -o tmp/demo && tmp/demo
    stet build bench/main.stet -o tmp/bench && tmp/bench

The benchmark uses that scene at 1920 × 1080, where it has 97 million samples in 1,937 MB. On one core of a Xeon server:

| Limits | Steps kept | Size | Packing | Flattening to a depth | Flattening fully |
|-|-:|-:|-:|-:|-:|
| 0 | 97 million | 612 MB | 8.1 s | 2.7 s | 0.3 s |
| 1/255 | 66 million | 280 MB | 6.7 s | 1.8 s | 0.3 s |
| 1% | 43 million | 178 MB | 5.6 s | 1.3 s | 0.3 s |
| 5% | 14 million | 52 MB | 4.1 s | 0.6 s | 0.3 s |

It then merges that frame with its mirror image, with all limits at 1%. That takes about 2.4 times as long as packing one of them, and gives 237 MB, with total errors of up to 3,316 for color and 1,968 for opacity. Each step takes longer the more rows have steps in its pixel: one pixel of 1,000 rows with a step each takes 25 ms, and of 10,000 rows 2.4 s. A row that has nothing at a pixel only adds about 1% of the time that a pixel of smoke takes, mostly to read it, so a crowd of small elements can be merged all at once.

## Finding your way in the code
deepthin.stet lists the public names, and the code is in core/.

| Job | Files in core/ |
|-|-|
| The basic values | colors, depths, samples, curves |
| From samples to steps, and back | samples_to_curve, thinning, curve_to_samples, inserting |
| Rows | row_packer, row_reader, rows |
| The format, described at the top of the first four | pictures, row_format, pixels, blocks, prediction, numbers, streams, damage |
| Merging | picture_merging, row_merging, curve_merging, exact, total_errors |
| The rules, and the plain definitions that they use | proved, compositing, merged_colors, renders |
| The proofs | proofs/ |

A module's own tests are beside it, and tests/ tries the public calls. The scripts in test/ run very large inputs, and the examples above. .ci/run has the commands that prove and test everything.
