# Notes

## Open questions
None.

## Rules that must always hold
1. Wherever I insert an object, the color and opacity in front of it are within the limits that I chose. In a merged row, they're measured from the merged color.
2. A fully flattened pixel has exactly the integer color and opacity that it had before. In a merged row, that's the merged color.
3. The samples that I get back are in depth order.
4. The first solid surface is at exactly the depth where I rendered it, and nothing else turns solid. In a merged pixel, that's the nearest solid surface of any row.
5. A pixel keeps no more rounded steps than it needs.
6. I can read any row by itself, and it gives back exactly the steps that were kept.
7. Damaged bytes are refused, and never crash my compositor.
8. However often I merge, no color or opacity, at any depth, is further from my original renders than the row's total error says.
9. A row in which I rendered nothing, or only clear samples, makes no difference to a merge of other rows.
10. A damaged row is refused, whether or not it's empty.
11. A merge never drops the end of a file unnoticed.

## Other rules
Samples and colors:
- A sample is a point at one depth, with premultiplied color and alpha, all as 32-bit floats. A sample with a thickness has to be split into points by the caller.
- The "integer color" is the samples composited in 64-bit floats, and rounded once to units of 1/65535. Limits and total errors are in the same units, and are measured from that rounded color.
- Only a sample whose alpha is exactly 1 is solid. Other layers stop at an opacity of 65534, whether they're packed, inserted or merged. So an object 1,000 times white shows as 1,000 units through the thickest smoke, and a surface whose alpha is 0.99999994 may lose its depth.
- "Up to a depth" includes the samples at that depth, so an inserted object goes behind them.
- Samples at the same depth are composited in the order given, and become one step. So a decal that's listed after its wall is hidden. 0 and -0 are the same depth, which comes back as 0.
- Samples behind the first solid one are dropped. They still have to be valid.
- A depth may be negative or infinite, and a color may be negative or brighter than white.
- A pixel is refused if a depth isn't a number, an alpha is outside 0 to 1, a color isn't finite, or the color adds up to more than 2^36 units (about a million times white). The row is left as it was.
- Huge samples that cancel at one depth, such as 1e30 and -1e30, are accepted. Adding them in 64-bit floats wipes out the light in front of them, and a total error doesn't cover that.
- Inserting an object is refused if the color then adds up to more than 2^36 units.
- Every kept step is at the depth of one of the pixel's samples.
- If no sample has a negative color, no step takes light away, and no sample comes back with one.
- `row.samples` misses a very bright color where no float can give it. A pixel's last sample brings each channel as near to the flattened color as a float can, without passing 2^36 units either way, and in a tie it may be either float. Any other sample falls short, even below -2^36 units. A miss can be larger than the limits, and the total errors don't cover it. Flattening the row itself is exact.
- A pixel has only red, green, blue and alpha, and one limit covers the three colors.

Rows and pictures:
- A picture's rows all have the same width, but each may have its own limits and total errors.
- Each row has only its own checksum, so two rows of the same size can change places unnoticed, and an old index can find rows in a new file.
- Pictures are assumed not to come from strangers. A forged row of 4 MB, with a good checksum, takes 1.2 GB to unpack, merge or flatten to a depth, even if it's then refused.
- A full `flatten_row` checks the row's checksum, but skips the rounded steps. So it may accept a forged row that `Row.unpack` and a merge refuse.
- An empty row is written in version 3 of the format. Any other is in version 1 if its total errors equal its limits, and else in version 2. An older copy of the package refuses a version that it doesn't know.

Merging:
- A sample is *clear* if its red, green, blue and alpha are each exactly 0 or -0. It still has to be valid.
- A row is *empty* if it was given no samples but clear ones, even if it has no pixels. It packs to the same bytes as a row that was given none. A refused pixel doesn't count.
- Any other sample makes its row count, even if it's thinned or rounded away and the row has no steps. The total errors have to cover that sample (rule 8). In such a row, clear samples are packed like any others.
- A row that was saved in version 1 or 2 is never empty, since its bytes don't say what samples it had. It counts in a merge until it's packed again from its samples.
- Empty rows are checked like any others, and then left out, so the result has the same bytes as a merge of the rest. The total errors below count only the rest.
- If all the rows are empty, the result is an empty row of their width, packed with the new limits.
- A pixel's merged color up to a depth comes from all the rows' kept steps, in depth order. Each adds its light, dimmed by what the other rows block in front of it, and the light let through is the product of the rows'. At the same depth, the row listed first is in front.
- The merged color is worked out exactly, for any number of rows, and rounded once to the nearest unit.
- Every step of a merged row is at a depth that one of the rows kept.
- A row that's packed from samples has total errors that equal its limits, even if those samples came from another row.
- For one row thinned again, each total error is the old one plus the new limit.
- For several rows, each is the new limit, plus the rows' total errors, plus 1 for each row, plus 1. For color, add for every pair of different rows, in both orders, the first's brightness times (the second's total opacity error plus 1), and round that sum up. A row's brightness is the most that one channel's steps add up to in one pixel, up or down, in multiples of white.
- The total opacity error is never above 65535.
- A merge is refused if the list is empty, the sizes differ, a row or picture is damaged, the total color error would pass 2^36 units, or the merged color would at any depth. Light behind a solid surface doesn't count toward the merged color.
- A merge refuses a picture that goes on past its end, even by one byte, as `:damaged(:malformed)` with no row named. Its index and its rows can still be read.
- A refusal names its problem, and its input, row and pixel where it has them, each counted from 0, with empty rows included. An input has the wrong size if it differs from the first, even if either is empty.
