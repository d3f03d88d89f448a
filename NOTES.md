# Notes

## Open questions
SPEC.md is a short brief, so these were decided here.
- **What is a sample?** A point at one depth, with premultiplied color and alpha, all as 32-bit floats, as in a deep OpenEXR picture. A sample with a thickness has to be split into points by the caller.
- **What is the "integer color"?** The samples composited in 64-bit floats, and rounded once to units of 1/65535. The limits are in the same units, and are measured from that rounded color.
- **What is "fully opaque"?** A sample whose alpha is exactly 1. Smoke never adds up to that, however thick: its opacity stops at 65534, so that a surface behind it still keeps its depth. Nor does smoke with a translucent object in it. This has two costs:
  - An object 1,000 times white shows as 1,000 units through the thickest smoke, even with limits of 0. Finer opacities would lessen that, in a new format.
  - A surface whose alpha is 0.99999994 counts as smoke, so it may lose its depth. The alternative is to call any alpha that rounds to 65535 solid.
- **Should the order of samples at one depth matter?** It does: a decal that's listed after a wall at the same depth is hidden. The alternative is to blend them, whatever their order.
- **Must `row.samples` keep a very bright flattened color exactly?** It doesn't where no float can: a wall 65,504 times white, behind smoke, can be 35 units off in 3.9 billion. Flattening the row itself is exact. The alternative is a second sample at the same depth, to hold the rest.
- **Is a row in the wrong place "damaged"?** Each row has only its own checksum, so two rows of the same size can change places unnoticed, and an old index can find rows in a new file. The alternative is to keep each row's checksum in the index too, in a new format.
- **Do pictures come from strangers?** It's assumed that they don't. A forged row of 4 MB, with a good checksum, takes 1.2 GB to unpack or to flatten to a depth, even if it's then refused. The alternative is a limit on steps, which the caller chooses.

## Rules that must always hold
1. Wherever I insert an object, the color and opacity in front of it are within the limits that I chose.
2. A fully flattened pixel has exactly the integer color and opacity that it had before.
3. The samples that I get back are in depth order.
4. The first solid surface is at exactly the depth where I rendered it, and nothing else turns solid.
5. A pixel keeps no more rounded steps than it needs.
6. I can read any row by itself, and it gives back exactly the steps that were kept.
7. Damaged bytes are refused, and never crash my compositor.

## Other rules
- "Up to a depth" includes the samples at that depth, so an inserted object goes behind them.
- Samples at the same depth are composited in the order given, and become one step. 0 and -0 are the same depth, which comes back as 0.
- Samples behind the first solid one are dropped. They still have to be valid.
- A depth may be negative or infinite, and a color may be negative or brighter than white.
- A pixel is refused if a depth isn't a number, an alpha is outside 0 to 1, a color isn't finite, or the color adds up to more than 2^36 units (about a million times white). The row is left as it was.
- Inserting an object is refused if the color then adds up to more than 2^36 units.
- Every kept step is at the depth of one of the pixel's samples.
- If no sample has a negative color, no step takes light away, and no sample comes back with one.
- A pixel has only red, green, blue and alpha, and one limit covers the three colors.
- A picture's rows all have the same width, but each may have its own limits.
- A full `flatten_row` checks the row's checksum, but skips the rounded steps. So it may accept a forged row that `Row.unpack` refuses.
