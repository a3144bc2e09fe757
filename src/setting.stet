// Where each piece of the top lies, in eighths of an inch from its top left corner.
import ./block { FabricId }
import ./design { Design }
import ./finishing { Finishing, Part }
import ./geometry { Coordinate, Polygon }
import ./top { Span }

pub type Side = left | right | top | bottom

// Sashing and cornerstones go by the square that they're to the right of, or below, or both.
pub type Place =
  | square(column: Size, row: Size)
  | upright_sashing(column: Size, row: Size)
  | level_sashing(column: Size, row: Size)
  | cornerstone(column: Size, row: Size)
  | border(Part, Side)

// A square is no part of the finishing.
pub fn Place.part(self) -> Part? {
  match self {
    :square(_, _) => none
    :upright_sashing(_, _) | :level_sashing(_, _) => :sashing
    :cornerstone(_, _) => :cornerstones
    :border(part, _) => part
  }
}

// Its width and its height are finished sizes.
pub data Piece {
  place: Place,
  left: Coordinate,
  top: Coordinate,
  width: Coordinate,
  height: Coordinate,
}

fn Piece.new(
  place: Place,
  left: Coordinate,
  top: Coordinate,
  width: Coordinate,
  height: Coordinate,
) -> Piece {
  Piece { place, left, top, width, height }
}

pub fn Piece.outline(self) -> Polygon { geometry.box(@left, @top, @left + @width, @top + @height) }

pub fn outlines(laid: [Piece]) -> List<Polygon> {
  claim result.size == laid.size

  laid.map(piece => piece.outline())
}

// For a piece that isn't a square.
pub fn Piece.fabric(self, chosen: Finishing) -> FabricId {
  part = @place.part() else panic("a square has no one fabric")
  chosen.fabric(part) else panic("backing isn't in the top")
}

// The widths that are met on the way across a top, or down it, with 0 for a part that's off. A
// picture has them in pixels.
pub data Spacing { square: Size, sashing: Size, inner_border: Size, outer_border: Size }

fn Spacing.borders(self) -> Size { @inner_border + @outer_border }

// Where the square in this column or row begins.
pub fn Spacing.start(self, index: Size) -> Size { @borders() + index * (@square + @sashing) }

// The length of a side with this many squares.
pub fn Spacing.extent(self, count: Span) -> Size { @inside_borders(count) + 2 * @borders() }

fn Spacing.inside_borders(self, count: Span) -> Size { count * @square + (count - 1) * @sashing }

// Everywhere that a piece begins or ends along such a side, in order.
pub fn Spacing.lines(self, count: Span) -> List<Size> {
  var found: List<Size> = [0, @outer_border]
  for index in 0..count { found.append([@start(index), @start(index) + @square]) }
  found.append([@extent(count) - @outer_border, @extent(count)])
  found.dedup()
  found
}

// Returns the last square along such a side that begins by this position, or else the first.
pub fn Spacing.square_near(self, position: Size, count: Span) -> Size {
  ((position - @borders()) / (@square + @sashing)).clamp(0, count - 1)
}

// Returns the fewest squares that make a side at least this long.
pub fn Spacing.squares_for(self, length: Size) -> Size {
  1 + max(length - @extent(1), 0).ceil_div(@square + @sashing)
}

pub fn Spacing.square_at(self, column: Size, row: Size) -> Piece {
  Piece(:square(column, row), @start(column), @start(row), @square, @square)
}

// The pieces go row by row, and then come the borders, in the order that they're sewn on.
pub fn pieces(planned: Design) -> List<Piece> {
  claim squares_in(result) == planned.top.columns * planned.top.rows

  spacing = planned.spacing()
  var laid = List<Piece>()
  for row in 0..planned.top.rows {
    invariant squares_in(laid) == planned.top.columns * row

    laid.append(row_of_squares(planned, row))
    if spacing.sashing > 0 and row + 1 < planned.top.rows {
      laid.append(sashing_below(planned, row))
    }
  }

  laid
    + border(planned, :inner_border, spacing.inner_border, margin: spacing.outer_border)
    + border(planned, :outer_border, spacing.outer_border, margin: 0)
}

spec fn squares_in(laid: [Piece]) -> Int { laid.count(piece => piece.place is :square(_, _)) }

fn row_of_squares(planned: Design, row: Size) -> List<Piece> {
  claim squares_in(result) == planned.top.columns

  spacing = planned.spacing()
  var laid = List<Piece>()
  for column in 0..planned.top.columns {
    laid.push(spacing.square_at(column, row))
    if spacing.sashing > 0 and column + 1 < planned.top.columns {
      (x, y) = (spacing.start(column) + spacing.square, spacing.start(row))
      laid.push(Piece(:upright_sashing(column, row), x, y, spacing.sashing, spacing.square))
    }
  }

  laid
}

fn sashing_below(planned: Design, row: Size) -> List<Piece> {
  claim squares_in(result) == 0

  (spacing, columns) = (planned.spacing(), planned.top.columns)
  (long, short, y) = (spacing.square, spacing.sashing, spacing.start(row) + spacing.square)
  if not planned.finishing.cornerstones.is_on {
    return [
      Piece(:level_sashing(0, row), spacing.start(0), y, spacing.inside_borders(columns), short),
    ]
  }

  var laid = List<Piece>()
  for column in 0..columns {
    x = spacing.start(column)
    laid.push(Piece(:level_sashing(column, row), x, y, long, short))
    if column + 1 < columns {
      laid.push(Piece(:cornerstone(column, row), x + long, y, short, short))
    }
  }

  laid
}

// `margin` is how far the border is from the edge of the top.
fn border(planned: Design, part: Part, width: Size, margin: Size) -> List<Piece> {
  if width == 0 { return [] }
  inside = margin + width
  (right, bottom) = (planned.width() - inside, planned.length() - inside)
  (across, down) = (planned.width() - 2 * margin, bottom - inside)
  [
    Piece(:border(part, :left), margin, inside, width, down),
    Piece(:border(part, :right), right, inside, width, down),
    Piece(:border(part, :top), margin, margin, across, width),
    Piece(:border(part, :bottom), margin, bottom, across, width),
  ]
}
