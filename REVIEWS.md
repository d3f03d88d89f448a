# Reviews

## 2027-01-09, of ed48a46
**No bug found.**

### What I tried
- The README's two examples, from a project that adds the package, and the seven cases of the ticket on empty rows.
- 181,000 generated rows and 249,000 merges, many of them of merged rows or of one row twice, against a separate model in exact fractions. They had tied and infinite depths, negative, faint and very bright colors, nearly solid alphas, widths from 0 to 5, and limits from 0 to the largest. I compared the limits, flattened colors, surfaces, total errors and their formula, refusals, `row.samples`, `row.flatten_with` and `merge_pictures`. Nothing differed.
- The same rows on the package from before empty rows were marked (ae994a3). Rows with samples pack to the same bytes. A merge has the bytes that the old code gives without the empty rows, and a merge of only empty rows has those of a packed empty row.
- A picture with rows in all three versions, with each bit flipped, cut short at each byte, and zeroed from each byte on. Each merge was refused, naming that input, and a row if the damage was in one. A picture given as a row is refused, and so is a row given as a picture.
- 100,000 forged rows with good checksums. None panicked, and a merge called one damaged just when `Row.unpack` did.
- The benchmark's full frame merged with 300 empty pictures, which takes 7 s and changes no byte, and with up to 300 narrow elements.

### For the owner to decide
None of these breaks a stated rule, but each could hurt a user.

1. **Should merging many small elements be faster?** The README says that a step takes longer the more rows are merged. That's so even at a pixel where those rows have nothing. I merged the benchmark's 1920 × 1080 frame, at limits of 655, with solid upright strips that stand side by side at depth 10, each in its own picture with limits of 0. So no pixel has more than two elements. Merging the strips first, with limits of 0, gives the same samples in every pixel, much sooner and with a smaller total error.

   | Strips | All at once | Strips first | Total color error of row 540, at once | Strips first |
   |-:|-:|-:|-:|-:|
   | 10 | 9 s | 4 s | 4,656 | 1,708 |
   | 100 | 81 s | 11 s | 39,244 | 6,776 |
   | 300 | 285 s | 25 s | 145,108 | 47,039 |

2. **Is it all right that an exact merge can still report an error of more than white?** All limits here are 655.
   - The ticket's fire, with five rows that each hold only the clear sample (1, 0, 0, 0, 0), still reports 102,992. `row.samples` shows nothing in those rows, and no call says whether a row counts as empty. A renderer that writes clear samples gains nothing from the ticket.
   - The fire in one pixel, with five rows that each have only (5, 0, 0.1, 0, 1) in the next, reports 104,633.
   - A wall (1, 0.5, 0.5, 0.5, 1), with a light (9, 1000, 0, 0, 1) that it hides completely, reports 658,297.
3. **Do you still have the renders of your saved pictures?** Five saved empty rows still give the fire an error of 102,992, even after they're thinned again. The README says to pack them again from the rendered samples. Packing them from `row.samples` forgets their total errors with no warning: the merged smoke and fire then report 0, though their red is 17,526 off.
4. **Should bytes after a picture's end be refused?** They're ignored. Two pictures in one file, the first empty and the second of fire, merge as just the empty one.

I also tried these gaps, which you've settled, and they're as NOTES.md says: huge samples that cancel, a bright object behind the thickest smoke, an alpha of 0.99999994, a very bright wall's samples, and two rows that change places.
