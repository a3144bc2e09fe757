# Reviews

## 2027-01-08, at 2f03233

### Bug: a fabric is called too narrow for a triangle that fits it
- **Input.** In a new design, press `n` and Enter for a blank block, `+` until it's 30", and `c`,
  Down three times and Enter for "Four triangles". On the Fabrics screen, set Cream to 20".
- **Right answer.** No warning, and cutting and yardage for her 20". Each patch is 30" long and 15"
  high, or 31¼" × 15⅝" with its seam allowances, so it fits with its long side along the bolt, on
  the grain. NOTES.md keeps the warning for a patch that's "wider both ways than its fabric", when
  no length is enough, and says that one that's only longer "lies along the bolt".
- **What it did.** The screen and the printout say `Cream (fabric 1) is too narrow: it has 20"
  usable, and a patch needs 23".` They list 22⅛" squares, `with 23" usable`, so she gets nothing that
  she can cut from her fabric. Yet a larger triangle, 30" long and 17½" high, is listed on the same
  20" with no warning. To see that, cut the blank block by `c`, Down, Right, Enter, `c`, Up, Enter.

It takes a large block on a narrow fabric. I found no other bug.

### For the owner to decide
1. **`b` wipes most of a layout of her own, without a word.** On a new design's Quilt top screen,
   press `r`, and then `b` six times. The top is twin size again, but 36 of its 48 blocks are now
   plain squares, since `b` went through crib. Even reaching throw that way loses 18 blocks that
   would have fitted. That's saved at once, and `u` brings them back only until she quits. Should
   rule 7 cover this?
2. **A fabric that's too narrow gets no cutting at her width.** This is the open question in
   NOTES.md. A blank 20" block on 18" Cream is warned of, and listed as `28¾ yd, with 21" usable`.
   Birds in the Air at 36" on 34" Indigo is told that a patch needs 37", though that triangle would
   fit with its legs on the bias.
3. **She isn't told that her file was overwritten until her next change, or until she quits.** I
   changed a design, let it save, overwrote the file from outside, and then closed the terminal's
   window. There had been no warning, and the design was gone, with nowhere to be printed.
4. **Trying a color can drop what she typed.** Name a fabric "White", and press Right and Left: it's
   "Cream" again, as NOTES.md says. Type the color `#123456`, and press Right and Left: it's White's
   `#fbfbf8`. Likewise, a zigzag that's narrowed to one column widens again as furrows. Undo is the
   only way back.

### What I tried
- About 43,000 random designs, with tilted patches, slivers, insets, mirrored blocks, every part of
  the finishing and widths from 18" to 60". A separate model read each printout, and agreed on the
  counts, hands, cut and true sizes, templates, strips, joins, binding, backing's yardage, each
  fabric's yardage, the block's steps and whether it needs an inset. The model took the program's
  choice of how to cut a triangle, so it couldn't find the bug above.
- Every screen at 80 × 24, odd names, keys sent in a burst, and 58 sessions of 400 random keys,
  pastes and resizes, down to one row or column. Nothing panicked. On the largest design, a key takes
  under 0.1 s.
- A file that's cut short, empty, removed or replaced while open, or reached through a link, even a
  dangling one. A folder that's missing, moved or replaced, two copies at once, a hangup just after a
  change, and the printout piped back in. Nothing was lost without a warning, apart from 3 above.
