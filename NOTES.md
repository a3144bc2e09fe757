# Notes

## Open questions about the spec
- **What should happen to a block that can't be sewn with straight seams alone?** It's allowed, and still gets a sewing order. The part that's stuck is listed as an inset, apart from the sewing steps, and its seams are highlighted. The steps after it assume that she has set it in by hand.
- **Does "turning" a patch include flipping it over?** No, since fabric has a right side. It means turning it on the table, by any angle.
- **Can a top have more than one kind of block?** It has one, and plain squares wherever that isn't stamped.

## Rules that must always hold
1. My block is all rectangles and triangles, which cover it with no gaps or overlaps.
2. Every sewing step joins two finished sections along one straight edge of equal length, and by the last step everything is sewn in, once.
3. I'm warned of an inset seam exactly when there's no way to sew the block with straight seams.
4. The cutting list counts every patch of my top once. Mirror images are counted separately, unless turning one makes it match the other.
5. No piece is cut too small to leave a ¼" seam allowance all around it.
6. The yardage is enough to cut everything on the list.
7. My design is never lost without my being told, and a file that isn't a design is never overwritten.
