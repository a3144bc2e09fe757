// The eight ways to lay a block down.
import ./block { Grid, Patch }
import ./geometry { Point, Polygon }

pub type QuarterTurns = Int where 0 <= it <= 3

// The block is mirrored from left to right first, and then turned clockwise.
pub data Stamp { turns: QuarterTurns = 0, is_mirrored: Bool = false }

// `turned` and `flipped` act on the stamp as it looks now.
pub fn Stamp.turned(self) -> Stamp { Stamp { ..self, turns: (@turns + 1) % 4 } }

pub fn Stamp.flipped(self) -> Stamp {
  Stamp { turns: (4 - @turns) % 4, is_mirrored: not @is_mirrored }
}

pub fn Stamp.move(self, point: Point, grid: Grid) -> Point {
  require point.x <= grid, point.y <= grid

  x = if @is_mirrored { grid - point.x } else { point.x }
  match @turns {
    0 => Point { x, y: point.y }
    1 => Point { x: grid - point.y, y: x }
    2 => Point { x: grid - x, y: grid - point.y }
    else => Point { x: point.y, y: grid - x }
  }
}

pub fn Stamp.place(self, patch: Patch, grid: Grid) -> Patch {
  corners = patch.outline.corners.map(corner => @move(corner, grid))
  Patch { ..patch, outline: Polygon.around(corners) else panic("a stamp keeps a patch's shape") }
}

pub fn Stamp.description(self) -> Text {
  turn = ["upright", "turned right", "turned halfway", "turned left"][@turns]
  if @is_mirrored { "mirrored, {turn}" } else { turn }
}

test "a turn is clockwise, and a flip is from left to right, whatever came before" (stamp: Stamp) {
  before = stamp.move(Point { x: 1, y: 3 }, 10)
  expect stamp.turned().move(Point { x: 1, y: 3 }, 10) == Point { x: 10 - before.y, y: before.x }
  expect stamp.flipped().move(Point { x: 1, y: 3 }, 10) == Point { x: 10 - before.x, y: before.y }
}

expect Stamp {}.move(Point { x: 1, y: 3 }, 10) == Point { x: 1, y: 3 }
expect Stamp { turns: 1, is_mirrored: true }.description() == "mirrored, turned right"
