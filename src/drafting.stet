// The ways to cut a patch up or to join it to a neighbor. Each leaves only rectangles and triangles
// with their corners on the grid, so the quilter picks among them and can't draw a wrong one.
import ./block { Block, Patch, patch_name }
import ./geometry { Edge, Point, Polygon }

// `removed` holds the positions of patches in the block.
pub data Edit { removed: List<Size>, added: List<Patch> }

// One kind of edit, in each place that it can be made.
pub data Choice { title: Text, edits: List<Edit> } where not edits.is_empty()

type Pieces = List<Polygon>

pub fn cuts(drafted: Block, index: Size) -> List<Choice> {
  patch = drafted.patches[index]
  kinds = match patch.outline.corners {
    [a, b, c] => triangle_cuts(a, b, c)
    [a, b, c, d] => rectangle_cuts(a, b, c, d)
    else => panic("a patch has three corners or four")
  }

  var choices = List<Choice>()
  for (title, ways) in kinds {
    edits = ways.map(pieces => Edit {
      removed: [index],
      added: pieces.map(outline => Patch { outline, fabric: patch.fabric }),
    })

    if not edits.is_empty() { choices.push(Choice { title, edits }) }
  }

  choices
}

// The joined patch takes the fabric of the one at `index`.
pub fn joins(drafted: Block, index: Size) -> List<Choice> {
  patch = drafted.patches[index]
  var choices = List<Choice>()
  for other, neighbor in drafted.patches {
    if other == index { continue }
    outline = geometry.union([copy patch.outline, neighbor.outline]) else continue
    joined = Patch { outline, fabric: patch.fabric }
    if block.has_allowed_shape(joined) {
      edits: List<Edit> = [Edit { removed: [index, other], added: [joined] }]
      choices.push(Choice { title: "With patch {patch_name(other)}", edits })
    }
  }

  choices
}

fn rectangle_cuts(a: Point, b: Point, c: Point, d: Point) -> List<(Text, List<Pieces>)> {
  var quarters = List<Pieces>(), peaks = List<Pieces>(), framed = List<Pieces>()
  if midpoint(a, c) is some(center) {
    quarters.push([
      piece([a, b, center]),
      piece([b, c, center]),
      piece([c, d, center]),
      piece([d, a, center]),
    ])
  }

  for (p, q, r, s) in [(a, b, c, d), (b, c, d, a), (c, d, a, b), (d, a, b, c)] {
    if midpoint(p, q) is some(tip) {
      peaks.push([piece([tip, r, s]), piece([p, tip, s]), piece([tip, q, r])])
    }
  }

  if (midpoint(a, b), midpoint(b, c), midpoint(c, d), midpoint(d, a))
        is (some(p), some(q), some(r), some(s))
      and geometry.is_right_angle(p, q, r) {
    framed.push([
      piece([p, q, r, s]),
      piece([a, p, s]),
      piece([b, q, p]),
      piece([c, r, q]),
      piece([d, s, r]),
    ])
  }

  [
    ("Side by side", strips(a, b, c, d)),
    ("One above the other", strips(a, d, c, b)),
    (
      "Corner to corner",
      [[piece([a, b, c]), piece([a, c, d])], [piece([a, b, d]), piece([b, c, d])]],
    ),
    ("Four triangles", quarters),
    ("Checkerboard", checkerboards(a, b, d)),
    ("Peak (flying geese)", peaks),
    ("Square in a square", framed),
  ]
}

// Cuts from each grid point between a and b straight across to the other side.
fn strips(a: Point, b: Point, c: Point, d: Point) -> List<Pieces> {
  far_side = points_between(d, c)
  var ways = List<Pieces>()
  for i, near in points_between(a, b) {
    ways.push([piece([a, near, far_side[i], d]), piece([near, b, c, far_side[i]])])
  }

  ways
}

// Cuts the rectangle whose corner a is between b and d into 2 by 2, 3 by 3 and so on.
fn checkerboards(a: Point, b: Point, d: Point) -> List<Pieces> {
  finest = grid_steps(a, b).gcd(grid_steps(a, d))
  var ways = List<Pieces>()
  for parts in 2..=finest {
    if finest % parts != 0 { continue }
    var pieces = List<Polygon>()
    for row in 0..parts {
      for column in 0..parts {
        corners = [(column, row), (column + 1, row), (column + 1, row + 1), (column, row + 1)]
        pieces.push(piece(corners.map(((i, j)) => Point {
          x: a.x + ((b.x - a.x) * i + (d.x - a.x) * j) / parts,
          y: a.y + ((b.y - a.y) * i + (d.y - a.y) * j) / parts,
        })))
      }
    }

    ways.push(pieces)
  }

  ways
}

fn triangle_cuts(a: Point, b: Point, c: Point) -> List<(Text, List<Pieces>)> {
  var inscribed = List<Pieces>(), quarters = List<Pieces>()
  for (corner, p, q) in [(a, b, c), (b, c, a), (c, a, b)] {
    if geometry.is_right_angle(q, corner, p) { inscribed = inscribed_rectangles(corner, p, q) }
  }

  if (midpoint(a, b), midpoint(b, c), midpoint(c, a)) is (some(p), some(q), some(r)) {
    quarters.push([piece([a, p, r]), piece([b, q, p]), piece([c, r, q]), piece([p, q, r])])
  }

  [
    ("From the first corner", fan(a, b, c)),
    ("From the second corner", fan(b, c, a)),
    ("From the third corner", fan(c, a, b)),
    ("A rectangle and two triangles", inscribed),
    ("Four triangles", quarters),
  ]
}

// Cuts from the corner to each grid point on the opposite side, from left to right.
fn fan(corner: Point, p: Point, q: Point) -> List<Pieces> {
  ends = points_between(p, q).sorted_by(point => (point.x, point.y))
  ends.map(end => [piece([corner, p, end]), piece([corner, end, q])])
}

// Fits a rectangle into the right angle at `corner`, reaching to the side from p to q.
fn inscribed_rectangles(corner: Point, p: Point, q: Point) -> List<Pieces> {
  parts = grid_steps(corner, p).gcd(grid_steps(corner, q))
  var ways = List<Pieces>()
  for step in 1..parts {
    (near, far) = (part_way(p, corner, step, parts), part_way(corner, q, step, parts))
    touch = part_way(p, q, step, parts)
    ways.push([piece([corner, near, touch, far]), piece([near, p, touch]), piece([far, touch, q])])
  }

  ways
}

fn piece(corners: [Point]) -> Polygon {
  Polygon.around(corners) else panic("a cut leaves no empty piece")
}

fn grid_steps(a: Point, b: Point) -> Int { Edge { from: a, to: b }.grid_step_count() }

fn part_way(a: Point, b: Point, step: Int, steps: Int) -> Point {
  Point { x: a.x + (b.x - a.x) * step / steps, y: a.y + (b.y - a.y) * step / steps }
}

fn points_between(a: Point, b: Point) -> List<Point> {
  steps = grid_steps(a, b)
  List.filled_by(steps - 1, i => part_way(a, b, i + 1, steps))
}

fn midpoint(a: Point, b: Point) -> Point? {
  if grid_steps(a, b) % 2 == 0 { part_way(a, b, 1, 2) } else { none }
}
