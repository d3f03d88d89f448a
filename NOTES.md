# Notes

## Open questions
None.

## Rules that must always hold
1. Wherever I insert an object, the color and opacity in front of it are within the limits that I chose. In a merged row, they're measured from the merged color.
2. A fully flattened pixel has exactly the integer color and opacity that it had before. In a merged row, that's the merged color.
3. The samples that I get back are in depth order.
4. The first solid surface is at exactly the depth where I rendered it, and nothing else turns solid. In a merged pixel, that's the nearest solid surface of any row.
5. A pixel keeps no more rounded steps than it needs.
6. I can read any row by itself, and it gives back exactly the steps that were kept.
7. Damaged bytes are refused, even in an empty row, and never crash my compositor. A merge never drops the end of a file unnoticed.
8. However often I merge, no color or opacity, at any depth, is further from my original renders than the row's total error says.
9. A row in which I rendered nothing, or only clear samples, makes no difference to a merge of other rows.

## Other rules
These are the ones that neither SPEC.md nor README.md gives. README.md defines the terms.

Samples and colors:
- A sample is a point at one depth. A sample with a thickness has to be split into points by the caller.
- A depth may be negative or infinite, and a color may be negative or brighter than white.
- A sample is invalid if its depth isn't a number, its alpha is outside 0 to 1, or its color isn't finite. That refuses its pixel, even if the sample is clear or hidden.
- A pixel, or an object that's inserted in it, is too bright if the color adds up to more than 2^36 units, which is about a million times white.
- Samples at the same depth become one step, so a decal that's listed after its wall is hidden. 0 and -0 are the same depth, which comes back as 0.
- Samples behind the first solid one are dropped.
- Layers that aren't solid stop at an opacity of 65534 when they're inserted or merged too. So an object 1,000 times white shows as 1,000 units through the thickest smoke. A surface whose alpha is 0.99999994 may lose its depth.
- Where no float can give a very bright color, a sample from `row.samples` falls short, even below -2^36 units. The last takes the nearer float instead, or either one in a tie. A miss can be larger than the limits, and the total errors don't cover it. Flattening the row itself is exact.

Rows and pictures:
- Each row of a picture may have its own limits and total errors.
- Each row has only its own checksum, so an old index can find rows in a new file.
- A row with no pixels is empty, and a refused pixel doesn't stop a row from being empty.
- An empty row is written in version 3 of the format. Any other is in version 1 if its total errors equal its limits, and else in version 2. A version that the package doesn't know is refused.

Total errors, which count only the rows that aren't empty:
- For one row thinned again, each total error is the old one plus the new limit.
- For several rows, each is the new limit, plus the rows' total errors, plus 1 for each row, plus 1. For color, add for every pair of different rows, in both orders, the first's brightness times (the second's total opacity error plus 1), and round that sum up. A row's brightness is the most that one channel's steps add up to in one pixel, up or down, in multiples of white.
- The total opacity error is never above 65535.

Refusing a merge:
- The merged color is too bright if it passes 2^36 units at any depth. Light behind a solid surface doesn't count toward that.
- A picture that goes on past its end is refused as `:damaged(:malformed)`, with no row named.
- An input, a row and a pixel are each counted from 0, with empty rows included. An input has the wrong size if it differs from the first, even if either is empty.
