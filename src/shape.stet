// A patch's shape, apart from where it lies and how it's turned. Two shapes are equal exactly if
// one patch can be turned to match the other, right side up.
import ./geometry { Polygon }

// The numbers are the squared lengths of the sides, on the block's grid. A triangle's go clockwise,
// which is what tells it from its mirror image.
pub type Shape =
  | rectangle(long: Int, short: Int)
  | triangle(Int, Int, Int)
  // A rectangle of a size that no patch on the grid has. Its sides are in eighths of an inch.
  | off_grid(long: Int, short: Int)

pub fn Shape.of(outline: Polygon) -> Shape {
  (a, b) = (outline.edge(0).length_squared(), outline.edge(1).length_squared())
  if outline.corners.size == 3 {
    triangle(a, b, outline.edge(2).length_squared())
  } else {
    rectangle(a, b)
  }
}

pub fn rectangle(a: Int, b: Int) -> Shape { :rectangle(max(a, b), min(a, b)) }

// Whichever side is given first, the result starts from the same one, which is a longest.
pub fn triangle(a: Int, b: Int, c: Int) -> Shape {
  claim result.has_longest_first()

  if a >= b and a > c { return :triangle(a, b, c) }
  if b >= c and b > a { return :triangle(b, c, a) }
  :triangle(c, a, b)
}

pub fn Shape.has_longest_first(self) -> Bool {
  :triangle(a, b, c) = self else return true
  a >= max(b, c)
}

pub fn Shape.mirrored(self) -> Shape {
  match self {
    :rectangle(_, _) | :off_grid(_, _) => self
    :triangle(a, b, c) => triangle(c, b, a)
  }
}

pub proof fn triangles_match_only_by_turning(a: Int, b: Int, c: Int, p: Int, q: Int, r: Int) {
  claim (triangle(a, b, c) == triangle(p, q, r))
    == ((p, q, r) == (a, b, c) or (p, q, r) == (b, c, a) or (p, q, r) == (c, a, b))
}

pub proof fn only_a_symmetric_shape_matches_its_mirror_image(a: Int, b: Int, c: Int) {
  claim triangle(a, b, c).mirrored() == triangle(a, c, b)
  claim (triangle(a, b, c).mirrored() == triangle(a, b, c)) == (a == b or b == c or c == a)
  claim rectangle(a, b).mirrored() == rectangle(b, a)
}
