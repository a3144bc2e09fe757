// Proves that the test which a Block has to pass means what a quilter would mean by "no overlaps".
import ./block { Block }
import ./geometry { Edge, Point, Polygon }

// Any spot on the block, even between grid lines. It's at (x / scale, y / scale).
pub spec data Spot { x: Int, y: Int, scale: Int }

spec fn side(from: Point, to: Point, spot: Spot) -> Int {
  (to.x - from.x) * (spot.y - from.y * spot.scale)
    - (to.y - from.y) * (spot.x - from.x * spot.scale)
}

// A spot that's on a seam isn't inside.
pub spec fn is_inside(outline: Polygon, spot: Spot) -> Bool {
  match outline.corners {
    [a, b, c] => side(a, b, spot) > 0 and side(b, c, spot) > 0 and side(c, a, spot) > 0
    [a, b, c, d] => side(a, b, spot) > 0
      and side(b, c, spot) > 0
      and side(c, d, spot) > 0
      and side(d, a, spot) > 0
    else => false  // A patch has three corners or four.
  }
}

pub proof fn no_spot_is_in_two_patches(drafted: Block, i: Size, j: Size, spot: Spot) {
  require j < i < drafted.patches.size
  claim not (is_inside(drafted.patches[i].outline, spot)
    and is_inside(drafted.patches[j].outline, spot))

  first = drafted.patches[i].outline
  second = drafted.patches[j].outline
  prove first.is_apart_from(second)
  shut_out(first, second, spot)
  shut_out(second, first, spot)
}

proof fn shut_out(fence: Polygon, other: Polygon, spot: Spot) {
  require other.is_triangle() or other.is_rectangle()
  claim if fence.shuts_out(other) { not (is_inside(fence, spot) and is_inside(other, spot)) }

  stays_left(other, fence.edge(0), spot)
  stays_left(other, fence.edge(1), spot)
  stays_left(other, fence.edge(2), spot)
  if fence.corners.size > 3 { stays_left(other, fence.edge(3), spot) }
}

proof fn stays_left(outline: Polygon, line: Edge, spot: Spot) {
  require outline.is_triangle() or outline.is_rectangle()
  claim if is_inside(outline, spot) and outline.is_left_of(line) {
    side(line.from, line.to, spot) <= 0
  }

  corners = outline.corners
  triangle_stays_left(corners[0], corners[1], corners[2], line, spot)
  if corners.size == 4 {
    triangle_stays_left(corners[0], corners[2], corners[3], line, spot)
  }
}

// A spot in a triangle is a weighted mean of its corners, so it's on the same side as all of them.
proof fn triangle_stays_left(a: Point, b: Point, c: Point, line: Edge, spot: Spot) {
  claim if Edge { from: a, to: b }.side(c) > 0
      and side(a, b, spot) >= 0
      and side(b, c, spot) >= 0
      and side(c, a, spot) >= 0
      and line.side(a) <= 0
      and line.side(b) <= 0
      and line.side(c) <= 0 {
    side(line.from, line.to, spot) <= 0
  }

  prove Edge { from: a, to: b }.side(c) * side(line.from, line.to, spot)
    == side(b, c, spot) * line.side(a)
      + side(c, a, spot) * line.side(b)
      + side(a, b, spot) * line.side(c)
}
