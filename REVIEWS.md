# Reviews

## 2027-01-08, at 2f03233

### Bug: a fabric is called too narrow for a triangle that fits it
- **Input.** In a new design, press `n` and Enter for a blank block, `+` until it's 30", and `c`,
  Down three times and Enter for "Four triangles". On the Fabrics screen, set Cream to 20".
- **Right answer.** No warning, and cutting and yardage for her 20". Each patch is 30" long and 15"
  high, or 31¼" × 15⅝" with its seam allowances, so it fits with its long side along the bolt, on
  the grain. NOTES.md keeps the warning for a patch that's "wider both ways than its fabric", when
  no length is enough, and says that one that's only longer "lies along the bolt".
- **What it did.** The screen and the printout say `Cream (fabric 1) is too narrow: it has 20"
  usable, and a patch needs 23".` They list 22⅛" squares, `with 23" usable`, so she gets nothing that
  she can cut from her fabric. Yet a larger triangle, 30" long and 17½" high, is listed on the same
  20" with no warning. To see that, cut the blank block by `c`, Down, Right, Enter, `c`, Up, Enter.

It takes a large block on a narrow fabric. I found no other bug.

### For the owner to decide
1. **`b` wipes most of a layout of her own, without a word.** On a new design's Quilt top screen,
   press `r`, and then `b` six times. The top is twin size again, but 36 of its 48 blocks are now
   plain squares, since `b` went through crib. Even reaching throw that way loses 18 blocks that
   would have fitted. That's saved at once, and `u` brings them back only until she quits. Should
   rule 7 cover this?
2. **A fabric that's too narrow gets no cutting at her width.** This is the open question in
   NOTES.md. A blank 20" block on 18" Cream is warned of, and listed as `28¾ yd, with 21" usable`.
   Birds in the Air at 36" on 34" Indigo is told that a patch needs 37", though that triangle would
   fit with its legs on the bias.
3. **She isn't told that her file was overwritten until her next change, or until she quits.** I
   changed a design, let it save, overwrote the file from outside, and then closed the terminal's
   window. There had been no warning, and the design was gone, with nowhere to be printed.
4. **Trying a color can drop what she typed.** Name a fabric "White", and press Right and Left: it's
   "Cream" again, as NOTES.md says. Type the color `#123456`, and press Right and Left: it's White's
   `#fbfbf8`. Likewise, a zigzag that's narrowed to one column widens again as furrows. Undo is the
   only way back.

### What I tried
- About 43,000 random designs, with tilted patches, slivers, insets, mirrored blocks, every part of
  the finishing and widths from 18" to 60". A separate model read each printout, and agreed on the
  counts, hands, cut and true sizes, templates, strips, joins, binding, backing's yardage, each
  fabric's yardage, the block's steps and whether it needs an inset. The model took the program's
  choice of how to cut a triangle, so it couldn't find the bug above.
- Every screen at 80 × 24, odd names, keys sent in a burst, and 58 sessions of 400 random keys,
  pastes and resizes, down to one row or column. Nothing panicked. On the largest design, a key takes
  under 0.1 s.
- A file that's cut short, empty, removed or replaced while open, or reached through a link, even a
  dangling one. A folder that's missing, moved or replaced, two copies at once, a hangup just after a
  change, and the printout piped back in. Nothing was lost without a warning, apart from 3 above.

## 2027-01-08, a second review, at b5493a2

### Bug: a held key can freeze a zoomed top of one block for a minute
- **Input.** In a new design, in a terminal of 240 × 65, press `n` and Enter, and then `c`, Down twice
  and Enter. Repeat `c`, Enter and `]` 150 times, which gives 75 triangles. On the Quilt top screen,
  press `<` five times and `-` seven times for a single block, and `z` to zoom. Hold Right for a
  second (30 keys), and press `q` or Ctrl-C.
- **Right answer.** It ends within a second or two, as it does on the Block screen. Those keys change
  nothing, since the cursor has nowhere to go.
- **What it did.** It took about 2 s over each key, and ended 51 s after `q`, or 66 s after Ctrl-C.
  Unzoomed it took 13 s, and zoomed at 80 × 24 it took 8 s. Simpler blocks lag too, zoomed at
  240 × 65: 35 s for a fan of 24 rays from one corner, and 6 to 9 s for Birds in the Air.

It takes a top of very few blocks, such as a cushion's. When I closed the window during the freeze,
each change that the screen had shown was saved. I found no other bug. The first review's is still
there.

### For the owner to decide
1. **`l` replaces a layout of her own, without a word.** On a new design's Quilt top screen, press
   `r`, and then `l`. The layouts go round without ever coming back to hers, and each is saved at
   once. `u` brings hers back only until she quits. It's the first review's question about `b`, but
   here one key loses the whole layout.
2. **A very long inset step is cut off on the screen.** In a herringbone of 2 × 1 bricks on a grid of
   20, one step sets in 189 parts. At 80 × 24 the list stops at GD, and Down and PgDn don't show the
   last 30. The printout has them all.
3. **A file can have a block size that the keys can't mend.** With `block_eighths` changed by hand to
   82, Birds in the Air is 10¼", and she's told to try 9" or 10½". But `+` and `-` go by ½", so she
   gets 10¾", and never a size that's offered.

### What I tried
- 1,200 sessions of random cuts and changes of grid, by the keys. None changed the color at any of
  100 points of the block, and each of the 29,000 letters in their printed diagrams is on its own
  patch. In 300 of them, with joins and colors too, undoing and redoing everything gave the same
  designs again.
- 4,000 random designs, which print just as they did at 79a6533, before fabrics had widths. Their !
  marks are at just the inside corners. For 2,443 insets of up to 12 parts, a search of every group
  of parts found none that could have been finished first.
- The Finishing screen's picture for 60 random tops, pixel by pixel apart from blended ones, against
  a separate model of turning, mirroring, sashing and borders. Three cutting lists, of up to 333
  lines, scrolled a line at a time and compared with the printout. All agreed.
- Blocks of up to 2,048 slivers with many insets. The slowest took 0.6 s to print.
- SIGTERM, SIGINT and SIGQUIT just after a change, Ctrl-C in a menu or a field, Ctrl-Z and then `fg`
  or a closed window, and SIGKILL after a held key. A save that hits a limit on file size, a name of
  255 bytes, a file's mode, `-` as the file, no terminal, and opening the JSON that's printed after a
  failed save. No design was lost.
