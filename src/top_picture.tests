import ./block { Block, Patch }
import ./geometry { Point, box }
import ./top { Top }

test "the screen turns and mirrors a block as the printed map says to" {
  // Only the left of the block's top edge is colored, so each of the eight stamps looks different.
  flag = box(1, 0, 2, 1)
  outlines = [box(0, 0, 1, 1), flag, box(2, 0, 4, 1), box(0, 1, 4, 4)]
  patches = outlines.map(outline => Patch { outline, fabric: if outline == flag { 1 } else { 0 } })
  stamp = Stamp { turns: each(0..4), is_mirrored: each(false, true) }
  shown = Design {
    ..Design.starter(),
    block: Block.of(4, patches),
    top: Top.filled(2, 1, 0, (column, _) => if column == 1 { stamp } else { none }),
  }

  // A block is 16 pixels across, and the flag's middle is at (6, 2).
  drawing = draw(shown, Frame.new((33, 9)), Viewpoint { column: 0, row: 0 }, [], _ => true)
  middle = stamp.move(Point { x: 6, y: 2 }, 16)
  expect drawing.mean_color(16 + middle.x - 1, middle.y - 1, 2) == shown.color(1)
}
