// Draws the whole top, or as much of it as fits around one block.
import extra/tui { Frame }
import ./design { Design }
import ./fabric { Color }
import ./picture { Picture }
import ./stamp { Stamp }

// The fewest pixels along a block's side, below which a pattern can't be made out.
const smallest_tile = 3
const smallest_zoomed_tile = 12

// A tile is drawn this many times too large and then shrunk, so that small patches still tint it.
const oversampling = 8

pub data Viewpoint { column: Size, row: Size, is_zoomed: Bool = false }

// The picture's grid squares are blocks. Those that `is_lit` rejects are dimmed.
pub fn draw(
  shown: Design,
  frame: Frame,
  viewpoint: Viewpoint,
  is_lit: fn(Size, Size) -> Bool,
) -> Picture {
  top = shown.top
  (room_across, room_down) = (frame.columns, 2 * frame.rows)
  fitted = max(min((room_across - 1) / top.columns, (room_down - 1) / top.rows), smallest_tile)
  side = if viewpoint.is_zoomed { max(2 * fitted, smallest_zoomed_tile) } else { fitted }
  (left, width) = window(top.columns * side + 1, room_across, viewpoint.column * side + side / 2)
  (upper, height) = window(top.rows * side + 1, room_down, viewpoint.row * side + side / 2)

  var drawing = Picture.new(width, height, F64(side), origin: (left, upper))
  var tiles = Map<Stamp?, List<Color>>()
  for row in upper / side..min((upper + height).ceil_div(side), top.rows) {
    for column in left / side..min((left + width).ceil_div(side), top.columns) {
      cell = top.at(column, row)
      is_dimmed = not is_lit(column, row)
      for index, color in tiles.get_or_insert_by(cell, () => tile(shown, cell, side)) {
        (x, y) = (column * side + index % side - left, row * side + index / side - upper)
        drawing.dye(x, y, if is_dimmed { color.dimmed() } else { color })
      }
    }
  }

  drawing
}

// Returns the start and the size of the part of `whole` that's shown, with `focus` near its middle.
fn window(whole: Size, room: Size, focus: Size) -> (Size, Size) {
  if whole <= room { (0, whole) } else { ((focus - room / 2).clamp(0, whole - room), room) }
}

// Returns the colors of one square of the top, row by row.
fn tile(shown: Design, cell: Stamp?, side: Size) -> List<Color> {
  stamp = cell else return List.filled(side * side, shown.color(shown.top.plain_fabric))
  large_side = side * oversampling
  var large = Picture.new(large_side, large_side, F64(large_side) / F64(shown.block.grid))
  for patch in shown.block.patches {
    large.fill(stamp.place(patch, shown.block.grid).outline, shown.color(patch.fabric))
  }

  List.filled_by(side * side, index => {
    large.mean_color(index % side * oversampling, index / side * oversampling, oversampling)
  })
}
