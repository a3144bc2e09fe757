// The quilt top: rows of squares, each of which is a stamped block or plain fabric.
import ./block { FabricId }
import ./stamp { Stamp }

pub const max_span = 60

// The number of blocks along a side.
pub type Span = Int where 1 <= it <= max_span

// `cells` goes row by row, and has none for a plain square.
pub type Top {
  pub readonly columns: Span,
  pub readonly rows: Span,
  pub readonly cells: List<Stamp?>,
  pub plain_fabric: FabricId,
} where cells.size == columns * rows

pub Top is Equal

pub table Layout | title: Str {
  straight       | "Straight set"
  barn_raising   | "Barn raising"
  furrows        | "Furrows"
  zigzag         | "Zigzag"
  pinwheels      | "Pinwheels"
  kaleidoscope   | "Kaleidoscope"
  alternating    | "With plain squares"
  empty          | "All plain"
}

fn Layout.stamp_at(self, column: Size, row: Size, columns: Span, rows: Span) -> Stamp? {
  (is_odd_column, is_odd_row) = (column % 2 == 1, row % 2 == 1)
  match self {
    :straight => Stamp {}
    :barn_raising => turned_for_quarter(column >= columns / 2, row >= rows / 2)
    :furrows => Stamp { turns: if is_odd_column == is_odd_row { 0 } else { 2 } }
    :zigzag => Stamp { turns: column % 2 + 2 * (row % 2) }
    :pinwheels => turned_for_quarter(is_odd_column, is_odd_row).turned()
    :kaleidoscope => Stamp {
      turns: if is_odd_row { 2 } else { 0 },
      is_mirrored: is_odd_column != is_odd_row,
    }
    :alternating => if is_odd_column == is_odd_row { Stamp {} } else { none }
    :empty => none
  }
}

// Turns a block as if the top left quarter were swung around the center.
table turned_for_quarter(is_right: Bool, is_lower: Bool) -> Stamp {
  false | false => Stamp { turns: 0 }
  true  | false => Stamp { turns: 1 }
  true  | true  => Stamp { turns: 2 }
  false | true  => Stamp { turns: 3 }
}

pub fn Top.filled(
  columns: Span,
  rows: Span,
  plain_fabric: FabricId,
  cell: fn(Size, Size) -> Stamp?,
) -> Top {
  claim result.columns == columns and result.rows == rows and result.plain_fabric == plain_fabric
  claim every row in 0..rows {
    every column in 0..columns { result.at(column, row) == cell(column, row) }
  }

  cells = List.filled_by(columns * rows, index => cell(index % columns, index / columns))
  Top { columns, rows, cells, plain_fabric }
}

pub fn Top.laid_out(layout: Layout, columns: Span, rows: Span, plain_fabric: FabricId) -> Top {
  Top.filled(
    columns,
    rows,
    plain_fabric,
    (column, row) => layout.stamp_at(column, row, columns, rows),
  )
}

pub fn Top.with_layout(self, layout: Layout) -> Top {
  Top.laid_out(layout, @columns, @rows, @plain_fabric)
}

// Returns none once the quilter has stamped something of her own.
pub fn Top.layout(self) -> Layout? {
  Layout.all.first_where(layout => @with_layout(layout) == self)
}

pub fn Top.is_her_own(self) -> Bool { @layout() is none }

pub fn Top.at(self, column: Size, row: Size) -> Stamp? {
  require column < @columns, row < @rows

  @cells[row * @columns + column]
}

pub fn Top.put(edit self, column: Size, row: Size, cell: Stamp?) {
  require column < @columns, row < @rows

  @cells[row * @columns + column] = cell
}

pub fn Top.block_count(self, is_mirrored: Bool) -> Size {
  @cells.count(cell => cell is some(stamp) and stamp.is_mirrored == is_mirrored)
}

pub fn Top.plain_count(self) -> Size { @cells.count(cell => cell is none) }

pub fn Top.blocks_to_make(self) -> Text {
  blocks = @block_count(is_mirrored: false).with_noun("block", "blocks")
  mirrored = @block_count(is_mirrored: true)
  if mirrored == 0 { blocks } else { "{blocks} and {mirrored} mirrored" }
}

// Whether each stamped block of the other top is in this one too, in its place and turned its way.
pub spec fn Top.has_blocks_of(self, other: Top) -> Bool {
  every row in 0..other.rows {
    every column in 0..other.columns {
      if other.at(column, row) is not none {
        column < @columns and row < @rows and @at(column, row) == other.at(column, row)
      }
    }
  }
}

// A ready-made layout is laid out afresh. Her own keeps its stamps, and grows by plain squares.
pub spec fn Top.is_resized_from(self, earlier: Top) -> Bool {
  if not earlier.is_her_own() { return not @is_her_own() }
  every row in 0..@rows {
    every column in 0..@columns {
      was_there = column < earlier.columns and row < earlier.rows
      @at(column, row) == if was_there { earlier.at(column, row) } else { none }
    }
  }
}

pub fn Top.resized(self, columns: Span, rows: Span) -> Top {
  claim result.columns == columns and result.rows == rows and result.is_resized_from(self)
  claim @drops_blocks_at(columns, rows) == (@is_her_own() and not result.has_blocks_of(self))

  if @layout() is some(layout) { return Top.laid_out(layout, columns, rows, @plain_fabric) }
  Top.filled(columns, rows, @plain_fabric, (column, row) => {
    if column < @columns and row < @rows { @at(column, row) } else { none }
  })
}

// Whether that size has no place for some stamped block of her own layout.
pub fn Top.drops_blocks_at(self, columns: Span, rows: Span) -> Bool {
  if not @is_her_own() { return false }
  not every row in 0..@rows {
    every column in 0..@columns {
      @at(column, row) is none or (column < columns and row < rows)
    }
  }
}

// Usual sizes for a finished quilt, in inches.
pub table Bed | title: Str | width: Int | length: Int {
  crib        | "crib"     | 36         | 48
  throw       | "throw"    | 54         | 66
  twin        | "twin"     | 68         | 88
  full        | "full"     | 82         | 88
  queen       | "queen"    | 90         | 96
  king        | "king"     | 108        | 96
}
