// Proves what the cutting list takes for granted about the shapes of real patches.
import ./allowance { Scale }
import ./blank { Blank }
import ./block { Block, Grid }
import ./design { BlockSize }
import ./geometry { Edge, Point }
import ./shape { Shape }
import ./stamp { Stamp }

spec fn apart(a: Point, b: Point) -> Int { (a.x - b.x) * (a.x - b.x) + (a.y - b.y) * (a.y - b.y) }

// A patch's shape has the lengths of its sides, and a triangle's go clockwise.
pub proof fn a_patch_is_measured_clockwise(drafted: Block, index: Size) {
  require index < drafted.patches.size

  spec outline = drafted.patches[index].outline
  claim match outline.corners {
    [a, b, c] => Edge { from: a, to: b }.side(c) > 0
      and Shape.of(outline) == shape.triangle(apart(a, b), apart(b, c), apart(c, a))
    [a, b, c, d] => Shape.of(outline) == shape.rectangle(apart(a, b), apart(b, c))
      and Shape.of(outline) == shape.rectangle(apart(c, d), apart(d, a))
    else => false
  }
}

// So a stamped patch keeps its shape, or has the mirrored one if the stamp is mirrored.
pub proof fn a_stamp_keeps_lengths_and_only_mirroring_changes_hands(
  stamp: Stamp,
  grid: Grid,
  a: Point,
  b: Point,
  c: Point,
) {
  require every point in [a, b, c] { point.x <= grid and point.y <= grid }

  spec moved = Edge { from: stamp.move(a, grid), to: stamp.move(b, grid) }
  spec turn = Edge { from: a, to: b }.side(c)
  claim apart(moved.from, moved.to) == apart(a, b)
  claim moved.side(stamp.move(c, grid)) == if stamp.is_mirrored { -turn } else { turn }
}
