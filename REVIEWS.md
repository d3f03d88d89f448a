# Reviews

## 2027-01-09, of ed48a46
**No bug found.**

### What I tried
- The README's two examples, from a project that adds the package, and the seven cases of the ticket on empty rows.
- 181,000 generated rows and 249,000 merges, many of them of merged rows or of one row twice, against a separate model in exact fractions. They had tied and infinite depths, negative, faint and very bright colors, nearly solid alphas, widths from 0 to 5, and limits from 0 to the largest. I compared the limits, flattened colors, surfaces, total errors and their formula, refusals, `row.samples`, `row.flatten_with` and `merge_pictures`. Nothing differed.
- The same rows on the package from before empty rows were marked (ae994a3). Rows with samples pack to the same bytes. A merge has the bytes that the old code gives without the empty rows, and a merge of only empty rows has those of a packed empty row.
- A picture with rows in all three versions, with each bit flipped, cut short at each byte, and zeroed from each byte on. Each merge was refused, naming that input, and a row if the damage was in one. A picture given as a row is refused, and so is a row given as a picture.
- 100,000 forged rows with good checksums. None panicked, and a merge called one damaged just when `Row.unpack` did.
- The benchmark's full frame merged with 300 empty pictures, which takes 7 s and changes no byte, and with up to 300 narrow elements.

### For the owner to decide
None of these breaks a stated rule, but each could hurt a user.

1. **Should merging many small elements be faster?** The README says that a step takes longer the more rows are merged. That's so even at a pixel where those rows have nothing. I merged the benchmark's 1920 × 1080 frame, at limits of 655, with solid upright strips that stand side by side at depth 10, each in its own picture with limits of 0. So no pixel has more than two elements. Merging the strips first, with limits of 0, gives the same samples in every pixel, much sooner and with a smaller total error.

   | Strips | All at once | Strips first | Total color error of row 540, at once | Strips first |
   |-:|-:|-:|-:|-:|
   | 10 | 9 s | 4 s | 4,656 | 1,708 |
   | 100 | 81 s | 11 s | 39,244 | 6,776 |
   | 300 | 285 s | 25 s | 145,108 | 47,039 |

2. **Is it all right that an exact merge can still report an error of more than white?** All limits here are 655.
   - The ticket's fire, with five rows that each hold only the clear sample (1, 0, 0, 0, 0), still reports 102,992. `row.samples` shows nothing in those rows, and no call says whether a row counts as empty. A renderer that writes clear samples gains nothing from the ticket.
   - The fire in one pixel, with five rows that each have only (5, 0, 0.1, 0, 1) in the next, reports 104,633.
   - A wall (1, 0.5, 0.5, 0.5, 1), with a light (9, 1000, 0, 0, 1) that it hides completely, reports 658,297.
3. **Do you still have the renders of your saved pictures?** Five saved empty rows still give the fire an error of 102,992, even after they're thinned again. The README says to pack them again from the rendered samples. Packing them from `row.samples` forgets their total errors with no warning: the merged smoke and fire then report 0, though their red is 17,526 off.
4. **Should bytes after a picture's end be refused?** They're ignored. Two pictures in one file, the first empty and the second of fire, merge as just the empty one.

I also tried these gaps, which you've settled, and they're as NOTES.md says: huge samples that cancel, a bright object behind the thickest smoke, an alpha of 0.99999994, a very bright wall's samples, and two rows that change places.

## 2027-01-09, of 91016cd
**No bug found.** This second review looked where the first didn't. It didn't check README.md's list of what's proved.

### What I tried
- Wide and deep rows that look like renders: smoke, fire, fur, sparks, glass and colors out of gamut, often in half floats, up to 300 pixels wide and 1,500 samples deep. I compared 18,000 rows, 28,000 merges and a million inserted objects with a separate compositor. The limits, flattened colors, surfaces, total errors and `row.samples` were as the README says.
- The same rows on the first finished package (9e43aea) and on the last one without merging (965bcfd). Rows with samples pack to the same bytes, and old empty rows still open. The old packages refuse the newer versions, and misread none.
- 400 cases of packing, merging, flattening and inserting, built as JavaScript and as WebAssembly. Both give the native bytes and colors.
- A released program that adds the package. It packed and merged the full frame on four cores, with the same bytes as on one. It also finished a copy of a packer partway through a row, and carried on after refused pixels.
- That frame read from a file a row at a time, and with an old index while another picture's bytes replace it. Each row was right or refused. `index_size` refuses a header with any bit flipped, or cut short.
- Two million samples in one pixel, in six orders and with ties, subnormal values and very thick smoke. Also a row two million wide, and a picture a million high. No call took a second.
- The demo's picture looks right, and the benchmark gives the README's steps, sizes and total errors.

### For the owner to decide
The first review's four questions are still open. These are new.

1. **May `row.samples` give a wall back brighter than it was rendered?** The wall makes up for the rounded smoke in front of it, so the flattened color is kept. But that can take it past 65,504, the largest half float, and it then turns infinite if it's saved as one. With limits of 655, (1, 0, 0, 0, 0.995) and (2, 65504, 0, 0, 1) give a wall whose red is 84,173. Of the smoke's alphas from 0.001 to 0.999, 465 of 999 overflow a half, and 8 do with limits of 0. A white wall comes back as 1.29 behind the same smoke. Neither README.md nor NOTES.md warns of it.
2. **Did you take the 35 units in NOTES.md as the most that such a wall's samples can miss by?** It's only an example. With limits of 257, (1, 0, 0, 0, 0.009) and (2, 65504, 0, 0, 1) flatten to a red of 4,254,169,400, and their `row.samples` composite to 490 less. No float gives that red, so the README holds, but the next float up would be only 17 over. With limits of 0, I saw 247.
3. **Is a total error useful where a row has one highlight?** I merged 1,920 pixels of the README's smoke with a gray wall that has one pixel 100 times white, all at limits of 655. No color is more than 1,090 off, but the row reports 67,688, which is more than white. If that pixel is just white, it reports 2,744. That follows the formula, and is like the first review's second question, but here the rows overlap as they would in an ordinary shot.

The README gives samples that cancel as the way for the true color to be more than 1 from the exact one. There's another, which no render would meet: (0, 1e6, 0, 0, 0) and a million of (1, 5e-11, 0, 0, 0) come out 3.3 units short in 65 billion, with total errors of 0.
