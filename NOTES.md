# Notes

## Open questions
SPEC.md is a short brief, so these were decided here.
- **What is a sample?** A point at one depth, with premultiplied color and alpha, all as 32-bit floats, as in a deep OpenEXR picture. A sample with a thickness has to be split into points by the caller.
- **What is the "integer color"?** The samples composited in 64-bit floats, and rounded once to units of 1/65535. The limits are in the same units, and are measured from that rounded color.
- **What is "fully opaque"?** A sample whose alpha is exactly 1. Smoke never adds up to that, however thick: its opacity stops at 65534, so that a surface behind it still keeps its depth.

## Rules that must always hold
1. Wherever I insert an object, the color and opacity in front of it are within the limits that I chose.
2. A fully flattened pixel has exactly the integer color and opacity that it had before.
3. The samples that I get back are in depth order.
4. The first solid surface is at exactly the depth where I rendered it, and nothing else turns solid.
5. A pixel keeps no more rounded steps than it needs.
6. I can read any row by itself, and it gives back exactly the steps that were kept.
7. Damaged bytes are refused, and never crash my compositor.

## Other rules
