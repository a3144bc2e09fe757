import ./block { Block, Patch }
import ./finishing
import ./geometry { Point, box }
import ./helpers { bordered, desk_for, end_key, open_finishing, open_sewing, open_top, pixels_of }
import ./random_blocks { Moves, drafted_by }
import ./samples { Sample }
import ./sewing
import ./top { Top }

test "the screen turns and mirrors a block as the printed map says to" {
  // Only the left of the block's top edge is colored, so each of the eight stamps looks different.
  flag = box(1, 0, 2, 1)
  outlines = [box(0, 0, 1, 1), flag, box(2, 0, 4, 1), box(0, 1, 4, 4)]
  patches = outlines.map(outline => Patch { outline, fabric: if outline == flag { 1 } else { 0 } })
  stamp = Stamp { turns: each(0..4), is_mirrored: each(false, true) }
  shown = Design {
    ..Design.starter(),
    block: Block.of(4, patches),
    top: Top.filled(2, 1, 0, (column, _) => if column == 1 { stamp } else { none }),
  }

  // A block is 16 pixels across, and the flag's middle is at (6, 2).
  drawing = draw(shown, Frame.new((33, 9)), Viewpoint { column: 0, row: 0 }, [], _ => true)
  middle = stamp.move(Point { x: 6, y: 2 }, 16)
  expect drawing.at(16 + middle.x, middle.y) == :cloth(shown.color(1))
}

// The plain way to find a tile's pixel: look up the patch at 16 points of it, and blend those.
fn plain_pixel(shown: Design, placed: [Patch], side: Size, column: Size, row: Size) -> Color {
  scale = F64(8 * side) / F64(shown.block.grid)
  var colors = List<Color>()
  for y in [1, 3, 5, 7] {
    for x in [1, 3, 5, 7] {
      point = Point { x: 8 * column + x, y: 8 * row + y }
      found = placed.last_where(patch => patch.outline.edges().all(edge => {
        Edge { from: enlarged(edge.from, scale), to: enlarged(edge.to, scale) }.side(point) >= 0
      }))

      if found is some(patch) { colors.push(shown.color(patch.fabric)) }
    }
  }

  Color {
    red: u8(colors.sum(color => Int(color.red)) / colors.size),
    green: u8(colors.sum(color => Int(color.green)) / colors.size),
    blue: u8(colors.sum(color => Int(color.blue)) / colors.size),
  }
}

fn enlarged(point: Point, scale: F64) -> Point {
  Point { x: inches.nearest(F64(point.x) * scale), y: inches.nearest(F64(point.y) * scale) }
}

type TileSide = Int where 3 <= it <= 40

test "each pixel of a tile is tinted by every patch in it" (
  start: Sample,
  moves: Moves,
  stamp: Stamp,
  side: TileSide,
  line: u8,
) {
  shown = Design { ..Design.starter(), block: drafted_by(start, moves) }
  placed = shown.block.patches.map(patch => stamp.place(patch, shown.block.grid))
  row = Int(line) % side
  expect square_colors(shown, stamp, side)[row * side..(row + 1) * side]
    == List.filled_by(side, column => plain_pixel(shown, placed, side, column, row))
}

// Blocks of 36" with parts of ½" would have less than a pixel for those, to scale.
fn with_thinnest_parts(columns: Span, rows: Span) -> Design {
  var shown = Design { ..bordered(columns, rows), block_size: 36 * 8 }
  shown.finishing.sashing.width = 4
  shown.finishing.inner_border.width = 4
  shown.finishing.outer_border.width = 4
  shown
}

test "every screen's picture of the top shows the narrowest parts in their fabrics" {
  shown = with_thinnest_parts(each(2, 6, 60), each(2, 8))
  var desk = desk_for(shown)
  _ = desk.press(each(open_top, open_top + "z", open_finishing, open_sewing + end_key))
  frame = desk.render()
  for id in 4..8 { expect pixels_of(shown.color(id), frame) > 0 }
}

test "no seam or cursor hides a piece, however narrow" {
  var shown = with_thinnest_parts(2, 2)
  shown.top = shown.top.with_layout(:empty)
  shown.finishing.toggle(each(finishing.Part.all))
  laid = setting.pieces(shown)
  var marks =
    laid.filter(piece => piece.place is :square(_, _)).map(piece => piece.outline().edges())
  for section in sewing.plan_top(shown).sections {
    if section.origin is :sewn(_, _, seam) { marks.push([seam]) }
  }

  for marked in marks {
    for position, piece in laid {
      if piece.place is :square(_, _) { continue }
      var frame = Frame.new((20, 10))
      draw(shown, frame, Viewpoint { column: 0, row: 0 }, marked, lit => lit == position)
        .show(edit frame)
      expect pixels_of(shown.color(piece.fabric(shown.finishing)), frame) > 0
    }
  }
}

test "where there's room, the parts are drawn to scale" {
  // The top is 40" square, and an inch is two pixels.
  shown = bordered(2, 2)
  var frame = Frame.new((81, 41))
  draw(shown, frame, Viewpoint { column: 0, row: 0 }, [], _ => true).show(edit frame)
  expect [4, 5, 6, 7].map(id => pixels_of(shown.color(id), frame, columns: 81))
    == [4 * 24 * 4, 4 * 4, 58 * 58 - 52 * 52, 80 * 80 - 58 * 58]
}
