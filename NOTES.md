# Notes

## Rules that must always hold
1. My block is all rectangles and triangles, which cover it with no gaps or overlaps.
2. Every sewing step joins two finished sections along one straight edge of equal length, and by the last step everything is sewn in, once. The edges are equal as drawn, and as cut once I've trimmed as the list says. The trade's usual ⅞" and 1¼" for true triangles need no trimming.
3. I'm warned of an inset seam exactly when there's no way to sew the block with straight seams.
4. The cutting list counts every patch of my top once. Mirror images are counted separately, unless turning one makes it match the other. Turning is on the table, by any angle, and doesn't include flipping.
5. No piece is cut too small to leave a ¼" seam allowance all around it. A template to the nearest 0.01" is exact enough.
6. The yardage is enough to cut everything on the list.
7. My design is never lost without my being told, and a file that isn't a design is never overwritten.
8. No piece is cut larger than its usual seam allowances call for without the list saying so, and giving its true size or a template.
9. I'm warned exactly when the size doesn't suit my block, and any size that I'm offered does suit it.
10. Squares, sashing, cornerstones and borders cover my top with no gaps or overlaps. Each is cut once and sewn in once, along edges of equal length.
11. After their joins, the strips and panels are enough for every long piece, the binding and the backing.
12. One fabric's width never changes my block, my top, my sewing order or another fabric's cutting.
13. With every fabric at 40", my pattern is just as it was before fabrics had widths.
14. No change of the top's size or layout drops a block from my own layout without my being told.
15. I'm warned that a fabric is too narrow exactly when some patch, with ½" added, is wider than it even at its narrowest.
16. A design whose usual squares and rectangles all fit their fabrics prints just as it did before a triangle could be cut another way to fit.
17. Every undo or redo changes my design, or says that there's nothing to undo or redo.
18. Redo gives just the message that I got when I first made that top, and none if I got none.
19. Whenever I'm told that blocks were dropped or replaced, one undo brings them back.

## Other rules
- Corners lie on the block's grid, which has 1 to 32 squares a side. A block is 2" to 36", so that every patch fits across 40". A top has 1 to 60 blocks a side, which is enough for a king bed in 2" blocks. There are eight fabrics.
- A fabric's usable width is a whole number of inches from 18 to 60, typed as digits alone. It starts at 40", also in older designs, and stays when she renames the fabric or tries other colors.
- A fabric's width decides how many pieces its strips give, and which way they lie. One that isn't listed at 40" says so after its yardage, and the list's opening then ends "unless marked". A fabric that isn't on the list changes nothing there.
- A fabric that's too narrow for a patch keeps her width, but all of its cutting and yardage are listed for the narrowest whole inch that will do. Its warning is in the cutting list, after any of a size that doesn't suit and ahead of the word on trimming.
- A top has one kind of block, and plain squares wherever that isn't stamped.
- Patches are lettered in reading order, so a cut or a join can change their letters.
- A joined patch takes the fabric of the one that was selected.
- Where several seams run across a section, the one that's sewn last is on the grain if possible, then nearest to halving the patches, and then level. The top is always sewn in rows.
- A block with an inset is allowed. The inset is listed apart from the sewing steps, its seams are highlighted, and the steps after it assume that she has set it in by hand. It needn't be the smallest possible.
- No parts of an inset could have been finished as a section first, whether straight or with an inset of their own. A ! marks each point inside an inset where its parts meet. A partial seam, as in Bright Hopes, counts as an inset.
- Cutting sizes are rounded up to the next ⅛". The seam lengths in the steps are finished lengths, to the nearest ⅛".
- A rectangle is true if its finished sides are whole numbers of eighths of an inch, a half-square triangle if its legs are, and a quarter-square triangle if its long side is. Any other of those, and every half-rectangle, says that it's rounded up and gives its true size to the nearest 0.01". A rectangle's includes its seam allowances, and a triangle's is finished.
- If any piece on the list is rounded up, the list says to trim, before its first fabric. A piece with a template is cut to that template, so it never counts as rounded up.
- A size suits a block when every level or upright side of every patch is a whole number of eighths of an inch, whatever the grid or the top. So a size that suits can still have pieces to trim, such as a square on point.
- The warning of a size that doesn't suit is on the Block screen, except while a menu takes its place, and in the cutting list, ahead of the word on trimming. It offers the nearest smaller and larger sizes that suit, among the whole half inches from 2" to 36", or the only one.
- A right triangle is cut from a square or a rectangle. One with equal legs is a quarter of a square if its long side is a whole number of grid squares and that square fits across its fabric, and otherwise a half. Any other triangle gets a template, and a rectangle of fabric to itself. Its base is its odd side if it has two equal ones, and otherwise its longest.
- Where that half's or template's square or rectangle fits the fabric neither way, the triangle gets a template with its longest side as the base. A right triangle's entry then ends `Its legs will be on the bias.`
- Each cut has its own strips, and leftovers aren't reused. Yardage is rounded up to ⅛ yard, and leaves out batting. Prints are taken to have no direction.
- Sashing goes between neighboring squares, and not around the outside. Between rows it's one strip, or block-long strips with a cornerstone at each crossing. Borders go around that, inner first, and each is sewn left, right, top, bottom. Their finished widths are ½" to 12", by ¼". Every part starts off, at 2" in fabric 2.
- A part keeps its width and fabric while it's off, and choosing those doesn't turn it on. Cornerstones can be on without sashing, but then there are none.
- The top's size and its bed include sashing and borders, and `b` chooses the fewest blocks that cover the bed with them, which is at least one. Changing them never changes the blocks.
- A picture gives sashing and borders at least a pixel, even if that's out of scale, and no cursor or seam hides them. Binding and backing aren't pictured. If the top is too large for the Finishing screen, that shows its top left corner.
- A picture of the top catches up within 2 seconds of her letting go of a held key, zoomed or not. Every key counts, and the picture keeps its detail.
- The printout's map names only the parts that the top has pieces of, so a single block's names no sashing.
- Pieces of one fabric and finished size share an entry, whatever they're for. Sashing and borders that are cut longer than their fabric is wide come from the fewest strips that will do, joined into one length for each entry, with ½" lost at each join. A patch is never pieced: one that's longer than its fabric is wide lies along the bolt, and so does any sashing or border that shares its entry.
- Binding is the top's perimeter plus 10", from 2½" strips that each give their fabric's width less 2½". It comes last under its fabric, and counts in that yardage.
- Backing ends the list, with a yardage of its own. It and the batting reach 4" past the top all around. Its panels are 40" wide whatever her fabrics are, lose 1" at each seam, and run whichever way takes less fabric before rounding, lengthwise on a tie.
- The list says that its yardage is "for the top alone" unless binding or backing is on, and then names what it's for, as in "for the top and backing".
- The printout gives one line to the steps of each row, and one to those that join the rows. The screen shows every step.
- Resizing a top lays a ready-made layout out again. A layout of her own keeps its stamps, and grows by plain squares.
- Presses of `b` in a row each resize the layout that she had before the first of them. Any other key ends the row.
- When `b`, `<` or `-` leaves out a stamped block of her own layout, she's told `That dropped blocks from your layout. Undo brings them back.` When `l` replaces it, she's told `That replaced your own layout. Undo brings it back.` Each stays until her next key. Ready-made layouts get neither.
- Undo skips a bed that dropped blocks, if she went straight on from it with `b`. It stops at each bed that dropped none.
- Where a row of `b` leaves her with the very design that undo would go back to, there's no step between them, and `u` takes back the change before that. Redoing that change gives its own message. The row still drops whatever she had to redo.
- If she makes the same top twice, by separate steps, redoing each gives the message that it gave.
- A design doesn't remember which layout or fabric names she chose, and goes by how they look. So a zigzag that's narrowed to one column widens again as furrows, and a fabric that she names after a swatch, such as "White", is renamed when she tries other colors.
- `+` and `-` take the block's size to the next whole half inch above or below, also from a saved size that's between two.
- Changing the block's size changes the top's size, and not its number of blocks.
- Undo goes back to when the program started.
- If something else changes the file while it's open, the program doesn't save over it. Whenever it can't save, it says so on the screen, and on quitting it prints the design as JSON and exits with 1.
- Within 5 seconds of the file holding something other than her design, the `Not saved:` line shows, with no key pressed. It goes once her design is back. A file that's removed is saved again in that time, with no warning.
- On quitting, the program looks at the file again, even if she has changed nothing. If it's gone, the design is saved again, and if it no longer holds her design, that's printed as above.
