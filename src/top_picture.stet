// Draws the whole top, or as much of it as fits around one block.
import extra/tui { Frame }
import ./design { Design }
import ./fabric { Color }
import ./geometry { Edge }
import ./inches { Eighths }
import ./picture { Picture }
import ./setting { Spacing }
import ./stamp { Stamp }
import ./tile
import ./top { Span }
import ./widgets { highlight }

// The fewest pixels along a block's side, below which a pattern can't be made out.
const smallest_tile = 3
const smallest_zoomed_tile = 12

pub data Viewpoint { column: Size, row: Size, is_zoomed: Bool = false }

// Looks at the square that's at the right end of a level seam, or beside an upright one.
pub fn Viewpoint.on(seam: Edge, shown: Design) -> Viewpoint {
  Viewpoint {
    column: shown.spacing().square_near(max(seam.from.x, seam.to.x), shown.top.columns),
    row: shown.spacing().square_near(min(seam.from.y, seam.to.y), shown.top.rows),
  }
}

// Highlights the `marked` edges. `is_lit` is asked about each piece, by its position among the
// top's pieces, and those that it rejects are dimmed.
pub fn draw(
  shown: Design,
  frame: Frame,
  viewpoint: Viewpoint,
  marked: [Edge],
  is_lit: fn(Size) -> Bool,
) -> Picture {
  (room_across, room_down) = (frame.columns, 2 * frame.rows)
  fitted = fitted_side(shown, room_across, room_down)
  side = if viewpoint.is_zoomed { max(2 * fitted, smallest_zoomed_tile) } else { fitted }
  across = Axis.of(shown.spacing(), side, shown.top.columns, room_across, viewpoint.column)
  down = Axis.of(shown.spacing(), side, shown.top.rows, room_down, viewpoint.row)

  var drawing = Picture.new(across.size, down.size)
  var tiles = Map<Stamp?, List<Color>>()
  for position, piece in setting.pieces(shown) {
    (upper, lower) = (down.pixel(piece.top), down.pixel(piece.top + piece.height))
    (left, right) = (across.pixel(piece.left), across.pixel(piece.left + piece.width))
    if lower <= 0 or upper >= down.size or right <= 0 or left >= across.size { continue }

    is_dimmed = not is_lit(position)
    if piece.place is :square(column, row) {
      cell = shown.top.at(column, row)
      for index, color in tiles.get_or_insert_by(cell, () => square_colors(shown, cell, side)) {
        drawing.dye(left + index % side, upper + index / side, shaded(color, is_dimmed))
      }
    } else {
      color = shaded(shown.color(piece.fabric(shown.finishing)), is_dimmed)
      for y in upper..lower {
        for x in left..right { drawing.dye(x, y, color) }
      }
    }
  }

  for edge in marked {
    drawing.stitch(
      (across.for_thread(edge.from.x), down.for_thread(edge.from.y)),
      (across.for_thread(edge.to.x), down.for_thread(edge.to.y)),
      highlight,
    )
  }

  drawing
}

fn shaded(color: Color, is_dimmed: Bool) -> Color {
  if is_dimmed { color.dimmed() } else { color }
}

// Returns the pixels along a block's side. One is kept for a line at the top's far edge.
fn fitted_side(shown: Design, room_across: Size, room_down: Size) -> Size {
  var side = smallest_tile
  loop {
    larger = in_pixels(shown.spacing(), side + 1)
    if larger.extent(shown.top.columns) >= room_across
        or larger.extent(shown.top.rows) >= room_down {
      return side
    }

    side += 1
  }
}

// However narrow a part is, it gets a pixel. Where two borders meet, the outer one needs another
// for the thread of their seam.
fn in_pixels(spacing: Spacing, side: Size) -> Spacing {
  for_outer = if spacing.inner_border > 0 { 2 } else { 1 }
  Spacing {
    square: side,
    sashing: scaled(spacing.sashing, side, spacing.square),
    inner_border: scaled(spacing.inner_border, side, spacing.square),
    outer_border: scaled(spacing.outer_border, side, spacing.square, least: for_outer),
  }
}

fn scaled(width: Eighths, side: Size, block_size: Eighths, least: Size = 1) -> Size {
  if width == 0 { 0 } else { max((width * side + block_size / 2) / block_size, least) }
}

// One direction of the picture, which is `size` pixels long. Each of the top's `lines` is at one of
// the `pixels`, which may be scrolled out of view.
type Axis { lines: List<Size>, pixels: List<Int>, size: Size }

fn Axis.of(spacing: Spacing, side: Size, count: Span, room: Size, focus: Size) -> Axis {
  drawn = in_pixels(spacing, side)
  (start, size) = window(drawn.extent(count) + 1, room, drawn.start(focus) + side / 2)
  Axis { lines: spacing.lines(count), pixels: drawn.lines(count).map(line => line - start), size }
}

fn Axis.pixel(self, line: Eighths) -> Int {
  @pixels[@lines.partition_point(earlier => earlier < line)]
}

// Thread goes just after its line, or just before it if it would hide a piece that's one pixel
// wide.
fn Axis.for_thread(self, line: Eighths) -> Int {
  after = @pixel(line)
  if @pixels.has(after + 1) { after - 1 } else { after }
}

// Returns the start and the size of the part of `whole` that's shown, with `focus` near its middle.
fn window(whole: Size, room: Size, focus: Size) -> (Size, Size) {
  if whole <= room { (0, whole) } else { ((focus - room / 2).clamp(0, whole - room), room) }
}

// Returns the colors of one square of the top, row by row.
fn square_colors(shown: Design, cell: Stamp?, side: Size) -> List<Color> {
  stamp = cell else return List.filled(side * side, shown.color(shown.top.plain_fabric))
  tile.colors(shown, stamp, side)
}
