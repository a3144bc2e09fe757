// Where each piece of the top lies, in eighths of an inch from its top left corner.
import ./design { Design }
import ./geometry { Coordinate, Polygon }
import ./top { Span }

pub type Place = square(column: Size, row: Size)

// Its width and its height are finished sizes.
pub data Piece {
  place: Place,
  left: Coordinate,
  top: Coordinate,
  width: Coordinate,
  height: Coordinate,
}

pub fn Piece.outline(self) -> Polygon { geometry.box(@left, @top, @left + @width, @top + @height) }

// The widths that are met on the way across a top, or down it. A picture has them in pixels.
pub data Spacing { square: Size }

// Where the square in this column or row begins.
pub fn Spacing.start(self, index: Size) -> Size { index * @square }

// The length of a side with this many squares.
pub fn Spacing.extent(self, count: Span) -> Size { count * @square }

// Everywhere that a piece begins or ends along such a side, in order.
pub fn Spacing.lines(self, count: Span) -> List<Size> {
  List.filled_by(count + 1, index => @start(index))
}

// Returns the last square along such a side that begins by this position, or else the first.
pub fn Spacing.square_near(self, position: Size, count: Span) -> Size {
  (position / @square).clamp(0, count - 1)
}

pub fn Spacing.square_at(self, column: Size, row: Size) -> Piece {
  Piece {
    place: :square(column, row),
    left: @start(column),
    top: @start(row),
    width: @square,
    height: @square,
  }
}

// The pieces go row by row.
pub fn pieces(planned: Design) -> List<Piece> {
  spacing = planned.spacing()
  var laid = List<Piece>()
  for row in 0..planned.top.rows {
    for column in 0..planned.top.columns { laid.push(spacing.square_at(column, row)) }
  }

  laid
}
