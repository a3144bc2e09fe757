// Proves what the cutting list takes for granted about the shapes of real patches.
import ./allowance { Scale }
import ./blank { Blank }
import ./block { Block, Grid }
import ./design { BlockSize }
import ./fabric { UsableWidth }
import ./geometry { Edge, Point }
import ./shape { Shape }
import ./stamp { Stamp }

spec fn apart(a: Point, b: Point) -> Int { (a.x - b.x) * (a.x - b.x) + (a.y - b.y) * (a.y - b.y) }

// A patch's shape has the lengths of its sides, and a triangle's go clockwise.
pub proof fn a_patch_is_measured_clockwise(drafted: Block, index: Size) {
  require index < drafted.patches.size

  spec outline = drafted.patches[index].outline
  claim match outline.corners {
    [a, b, c] => Edge { from: a, to: b }.side(c) > 0
      and Shape.of(outline) == shape.triangle(apart(a, b), apart(b, c), apart(c, a))
    [a, b, c, d] => Shape.of(outline) == shape.rectangle(apart(a, b), apart(b, c))
      and Shape.of(outline) == shape.rectangle(apart(c, d), apart(d, a))
    else => false
  }
}

// So a stamped patch keeps its shape, or has the mirrored one if the stamp is mirrored.
pub proof fn a_stamp_keeps_lengths_and_only_mirroring_changes_hands(
  stamp: Stamp,
  grid: Grid,
  a: Point,
  b: Point,
  c: Point,
) {
  require every point in [a, b, c] { point.x <= grid and point.y <= grid }

  spec moved = Edge { from: stamp.move(a, grid), to: stamp.move(b, grid) }
  spec turn = Edge { from: a, to: b }.side(c)
  claim apart(moved.from, moved.to) == apart(a, b)
  claim moved.side(stamp.move(c, grid)) == if stamp.is_mirrored { -turn } else { turn }
}

// The blank for any patch, or for its mirror image, fits across its fabric or else across 40".
pub proof fn every_patch_can_be_cut_from_the_bolt(
  drafted: Block,
  index: Size,
  block_size: BlockSize,
  usable: UsableWidth,
) {
  require index < drafted.patches.size

  spec finished = Shape.of(drafted.patches[index].outline)
  spec scale = Scale { block_size, grid: drafted.grid }
  claim if Blank.for_shape(finished, scale, usable) returns found {
    found.short <= max(usable, 40 * 8)
  }

  claim if Blank.for_shape(finished.mirrored(), scale, usable) returns found {
    found.short <= max(usable, 40 * 8)
  }

  corners = drafted.patches[index].outline.corners
  a_triangle_is_at_most_half_a_block(corners[0], corners[1], corners[2], drafted.grid)
  prove blank.fits_in_a_block(finished, drafted.grid)
  prove blank.fits_in_a_block(finished.mirrored(), drafted.grid)
}

proof fn a_triangle_is_at_most_half_a_block(a: Point, b: Point, c: Point, grid: Grid) {
  require a.x <= grid, a.y <= grid, b.x <= grid, b.y <= grid, c.x <= grid, c.y <= grid

  spec double_area = Edge { from: a, to: b }.side(c)

  require double_area > 0

  claim blank.heron(apart(a, b), apart(b, c), apart(c, a)) <= 4 * grid * grid * grid * grid
  claim if geometry.is_right_angle(a, b, c) {
    apart(a, b) * apart(b, c) <= grid * grid * grid * grid
  }

  // No height is more than the block's, and the widths that are positive add up to no more than
  // its.
  prove double_area == a.y * (c.x - b.x) + b.y * (a.x - c.x) + c.y * (b.x - a.x)
  term_bound(a.y, c.x - b.x, grid)
  term_bound(b.y, a.x - c.x, grid)
  term_bound(c.y, b.x - a.x, grid)
  allowance.scaling_keeps_order(
    grid,
    max(c.x - b.x, 0) + max(a.x - c.x, 0) + max(b.x - a.x, 0),
    grid,
  )
  allowance.squares_keep_order(double_area, grid * grid)
  prove blank.heron(apart(a, b), apart(b, c), apart(c, a)) == 4 * double_area * double_area
  dot = (a.x - b.x) * (c.x - b.x) + (a.y - b.y) * (c.y - b.y)
  prove apart(a, b) * apart(b, c) == double_area * double_area + dot * dot
}

proof fn term_bound(height: Int, width: Int, grid: Int) {
  require 0 <= height <= grid
  claim height * width <= grid * max(width, 0)
}
