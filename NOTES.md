# Notes

## Rules that must always hold
1. My block is all rectangles and triangles, which cover it with no gaps or overlaps.
2. Every sewing step joins two finished sections along one straight edge of equal length, and by the last step everything is sewn in, once. The edges are equal as drawn, and as cut once I've trimmed as the list says.
3. I'm warned of an inset seam exactly when there's no way to sew the block with straight seams.
4. The cutting list counts every patch of my top once. Mirror images are counted separately, unless turning one makes it match the other. Turning is on the table, by any angle, and doesn't include flipping.
5. No piece is cut too small to leave a ¼" seam allowance all around it. None is cut larger than its usual seam allowances call for without the list saying so, and giving its true size or a template. The trade's usual ⅞" and 1¼" for true triangles need no trimming, and a template to the nearest 0.01" is exact enough.
6. The yardage is enough to cut everything on the list.
7. My design is never lost without my being told, and a file that isn't a design is never overwritten.
8. I'm warned exactly when the size doesn't suit my block, and any size that I'm offered does suit it.
9. Squares, sashing, cornerstones and borders cover my top with no gaps or overlaps. Each is cut once and sewn in once, along edges of equal length.
10. After their joins, the strips and panels are enough for every long piece, the binding and the backing.
11. One fabric's width never changes my block, my top, my sewing order or another fabric's cutting. I'm warned that a fabric is too narrow exactly when some patch, with ½" added, is wider than it even at its narrowest.
12. No change of the top's size or layout drops a block from my own layout without my being told, and whenever I'm told that blocks were dropped or replaced, one undo brings them back. Every undo or redo changes my design, or says that there's nothing to undo or redo. Redo gives just the message that I got when I first made that top, and none if I got none.

## Other rules
These are the ones that neither SPEC.md nor README.md gives.

### The block
- Corners lie on the block's grid, which has 1 to 32 squares a side. A block is 2" to 36", so that every patch fits across 40".
- Patches are lettered in reading order, so a cut or a join can change their letters.
- A joined patch takes the fabric of the one that was selected.
- Whether a size suits a block doesn't depend on the grid or the top. A size that suits can still have pieces to trim, such as a square on point.
- The warning of a size that doesn't suit gives way to a menu on the Block screen. If only a smaller or only a larger size suits, it offers that one.

### The top
- A top has 1 to 60 blocks a side, which is enough for a king bed in 2" blocks. It has one kind of block, and plain squares wherever that isn't stamped.
- The top's size and its bed include sashing and borders, and a top for a bed has at least one block. Changing those parts or the block's size changes the top's size, and never its blocks.
- **Layouts, with undo and redo.** Resizing a top lays a ready-made layout out again, while her own keeps its stamps and grows by plain squares. Undo goes back to when the program started.
  - When `b`, `<` or `-` leaves out a stamped block of her own layout, she's told `That dropped blocks from your layout. Undo brings them back.` When `l` replaces it, she's told `That replaced your own layout. Undo brings it back.` Each stays until her next key. A message belongs to its step, so if she makes the same top twice, redoing each gives the message that it gave.
  - Any other key ends a row of `b`. Where a row leaves her with the very design that undo would go back to, there's no step between them: `u` takes back the change before that, which keeps its own message. The row still drops whatever she had to redo.
- A design doesn't remember which layout or fabric names she chose, and goes by how they look. So a zigzag that's narrowed to one column widens again as furrows, and a fabric that she names after a swatch, such as "White", is renamed when she tries other colors.

### Sashing, borders, binding and backing
- Sashing goes between neighboring squares, and not around the outside. Between rows it's one strip, or block-long strips with a cornerstone at each crossing. Borders go around that, inner first, and each is sewn left, right, top, bottom. Their finished widths are ½" to 12", by ¼". Every part starts off, at 2" in fabric 2.
- A part keeps its width and fabric while it's off, and choosing those doesn't turn it on. Cornerstones can be on without sashing, but then there are none.
- Strips that are joined make one length for each entry of the list.
- Binding comes last under its fabric.
- Backing ends the list, with a yardage of its own, and the batting is the same size. Its panels keep their width whatever her fabrics are, and lose 1" at each seam. Which way they run goes by the fabric that they take before rounding.

### The cutting list
- A right triangle is cut from a square or a rectangle. One with equal legs is a quarter of a square if its long side is a whole number of grid squares and that square fits across its fabric, and otherwise a half. Any other triangle gets a template, and a rectangle of fabric to itself. Its base is its odd side if it has two equal ones, and otherwise its longest.
- **Fabrics' widths.** A usable width is a whole number of inches, typed as digits alone. It starts at 40", and stays when she renames the fabric or tries other colors, and even when it's too narrow for a patch.
  - A fabric that isn't listed at 40" says so after its yardage, and the list's opening then ends "unless marked". A fabric that isn't on the list changes nothing there.
  - A patch that's longer than its fabric is wide lies along the bolt, and so does any sashing or border that shares its entry.
  - Where a half's or a template's square or rectangle fits the fabric neither way, the triangle gets a template with its longest side as the base. A right triangle's entry then ends `Its legs will be on the bias.`
- **Rounding.** Cutting sizes are rounded up to the next ⅛". A rectangle is true if its finished sides are whole numbers of eighths of an inch, a half-square triangle if its legs are, and a quarter-square triangle if its long side is. A piece that's rounded up gives its true size to the nearest 0.01": a rectangle's includes its seam allowances, and a triangle's is finished. A piece with a template is cut to that template, so it never counts as rounded up.
- Before its first fabric, the list has any warning of a size that doesn't suit, then any of a fabric that's too narrow, and then any word on trimming.
- Each cut has its own strips, and leftovers aren't reused. Yardage leaves out batting. Prints are taken to have no direction.
- The list says that its yardage is "for the top alone" unless binding or backing is on, and then names what it's for, as in "for the top and backing".

### The sewing order
- Where several seams run across a section, the one that's sewn last is on the grain if possible, then nearest to halving the patches, and then level.
- A block with an inset is allowed. The inset is listed apart from the sewing steps, and the steps after it assume that she has set it in by hand. It needn't be the smallest possible. A partial seam, as in Bright Hopes, counts as an inset.
- The seam lengths in the steps are finished lengths, to the nearest ⅛".
- The printout gives one line to the steps of each row, and one to those that join the rows. The screen shows every step.

### Pictures and the map
- A picture gives sashing and borders at least a pixel, even if that's out of scale. Binding and backing aren't pictured. If the top is too large for the Finishing screen, that shows its top left corner.
- The printout's map names only the parts that the top has pieces of, so a single block's names no sashing.

### The file
- **Saving.** The program looks at the file as she works, and again on quitting, even if she has changed nothing. A file that's gone is saved again, within 5 seconds and with no warning. Whenever the program can't save, as when the file holds something other than her design, the `Not saved:` line shows until her design is back in the file, and on quitting it prints the design as JSON and exits with 1.
