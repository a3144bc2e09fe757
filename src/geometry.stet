// Exact geometry on a grid of whole numbers. x runs to the right and y runs down, as on the screen.

// A top is measured in eighths of an inch. The largest has 60 blocks of 36" a side, with 12" of
// sashing between them and two borders of 12" at each end.
pub const max_coordinate = (60 * 36 + 59 * 12 + 4 * 12) * 8

pub type Coordinate = Int where 0 <= it <= max_coordinate
pub data Point { x: Coordinate, y: Coordinate }
pub data Edge { from: Point, to: Point }

pub fn Point.moved(self, x: Int, y: Int) -> Point? {
  Point { x: try Coordinate.of(@x + x), y: try Coordinate.of(@y + y) }
}

// This is positive for a point to the right of someone who walks along the edge, negative for one
// to their left, and 0 for one that's in line with it.
pub fn Edge.side(self, point: Point) -> Int {
  (@to.x - @from.x) * (point.y - @from.y) - (@to.y - @from.y) * (point.x - @from.x)
}

pub fn Edge.length_squared(self) -> Int {
  (@to.x - @from.x) * (@to.x - @from.x) + (@to.y - @from.y) * (@to.y - @from.y)
}

// Whether it's neither level nor upright.
pub fn Edge.is_slanted(self) -> Bool { @from.x != @to.x and @from.y != @to.y }

pub fn Edge.reversed(self) -> Edge { Edge { from: @to, to: @from } }

// The number of equal steps from one grid point to the next that lead along the edge.
pub fn Edge.grid_step_count(self) -> Int { (@to.x - @from.x).abs().gcd((@to.y - @from.y).abs()) }

pub fn Edge.grid_step(self) -> (Int, Int) {
  ((@to.x - @from.x) / @grid_step_count(), (@to.y - @from.y) / @grid_step_count())
}

pub fn Edge.in_grid_steps(self) -> List<Edge> {
  (x, y) = @grid_step()
  List.filled_by(@grid_step_count(), i => Edge {
    from: Point { x: @from.x + i * x, y: @from.y + i * y },
    to: Point { x: @from.x + (i + 1) * x, y: @from.y + (i + 1) * y },
  })
}

pub fn is_right_angle(before: Point, corner: Point, after: Point) -> Bool {
  (before.x - corner.x) * (after.x - corner.x) + (before.y - corner.y) * (after.y - corner.y) == 0
}

// A convex polygon. Its corners run clockwise from the leftmost of the top ones, and no three are
// in line, so two polygons that cover the same area are equal. No level line has more than two.
pub type Polygon { pub readonly corners: List<Point> }
  where 3 <= corners.size <= 2 * (max_coordinate + 1)
  // It's convex, since none of its corners is outside any of its edges.
  claim are_within(@corners, @corners)

pub Polygon is Equal

// Returns the smallest polygon that holds all of the points, or none if they're in one line.
pub fn Polygon.around(points: [Point]) -> Polygon? {
  claim if result is some(hull) {
    are_within(points, hull.corners) and every corner in hull.corners { points.has(corner) }
  }

  downward = points.sorted_by(point => (point.y, point.x))
  corners = clockwise_chain(downward) + clockwise_chain(downward.reversed())
  if corners.size < 3 { return none }
  if not are_within(points, corners) { panic("a hull holds all of its points") }
  Polygon { corners }
}

// Whether each point is inside the outline that runs clockwise through the corners, or on it.
pub fn are_within(points: [Point], corners: [Point]) -> Bool {
  every i in 0..corners.size { points.all(point => edge_after(corners, i).side(point) >= 0) }
}

fn edge_after(corners: [Point], corner: Size) -> Edge {
  require corner < corners.size

  Edge {
    from: corners[corner],
    to: corners[if corner + 1 < corners.size { corner + 1 } else { 0 }],
  }
}

// Returns one side of a convex hull, without its last point, which begins the other side.
fn clockwise_chain(sorted: [Point]) -> List<Point> {
  claim every corner in result { sorted.has(corner) }

  var chain = List<Point>()
  for point in sorted {
    while chain.size >= 2 {
      last_edge = Edge { from: chain[chain.size - 2], to: chain[chain.size - 1] }
      if last_edge.side(point) > 0 { break }
      _ = chain.pop()
    }

    chain.push(point)
  }

  _ = chain.pop()
  chain
}

// For corners that are known not to be in one line.
pub fn polygon(corners: [(Coordinate, Coordinate)]) -> Polygon {
  Polygon.around(corners.map(((x, y)) => Point { x, y })) else panic("the corners are in one line")
}

pub fn box(left: Coordinate, top: Coordinate, right: Coordinate, bottom: Coordinate) -> Polygon {
  polygon([(left, top), (right, top), (right, bottom), (left, bottom)])
}

// The edge that starts at this corner. The polygon is on its right.
pub fn Polygon.edge(self, corner: Size) -> Edge {
  require corner < @corners.size

  edge_after(@corners, corner)
}

pub fn Polygon.edges(self) -> List<Edge> { List.filled_by(@corners.size, corner => @edge(corner)) }

// It has to be a whole side, from one corner to the next.
pub fn Polygon.has_edge(self, edge: Edge) -> Bool {
  any corner in 0..@corners.size { @edge(corner) == edge }
}

// Twice the area is always a whole number.
pub fn Polygon.double_area(self) -> Int {
  claim never panics
  claim terminates

  var total = 0
  for corner in 0..@corners.size {
    // No edge's share is more than twice the area of the largest grid.
    invariant total.abs() <= 2 * max_coordinate * max_coordinate * corner

    total += @edge(corner).side(@corners[0])
  }

  total
}

// The areas of patches are the ones that everyone knows.
pub proof fn area_is_width_by_height(outline: Polygon) {
  claim if outline.corners is [a, b, c] {
    outline.double_area() == (b.x - a.x) * (c.y - a.y) - (b.y - a.y) * (c.x - a.x)
  }

  claim if outline.is_rectangle() and outline.corners is [a, b, c, _] {
    outline.double_area() == 2 * ((b.x - a.x) * (c.y - a.y) - (b.y - a.y) * (c.x - a.x))
  }
}

// The mean of the corners, which is always inside.
pub fn Polygon.center(self) -> (F64, F64) {
  count = F64(@corners.size)
  (F64(@corners.sum(corner => corner.x)) / count, F64(@corners.sum(corner => corner.y)) / count)
}

// Returns the top left and bottom right corners of the smallest upright box that holds it.
pub fn Polygon.bounding_box(self) -> (Point, Point) {
  var low = @corners[0], high = @corners[0]
  for corner in @corners {
    low = Point { x: min(low.x, corner.x), y: min(low.y, corner.y) }
    high = Point { x: max(high.x, corner.x), y: max(high.y, corner.y) }
  }

  (low, high)
}

pub fn Polygon.is_triangle(self) -> Bool {
  [a, b, c] = @corners else return false
  Edge { from: a, to: b }.side(c) > 0
}

// A rectangle may stand at any angle, as a square on point does.
pub fn Polygon.is_rectangle(self) -> Bool {
  [a, b, c, d] = @corners else return false
  is_parallelogram = a.x + c.x == b.x + d.x and a.y + c.y == b.y + d.y
  is_parallelogram and is_right_angle(a, b, c) and Edge { from: a, to: b }.side(c) > 0
}

// It may touch the edge's line.
pub fn Polygon.is_left_of(self, edge: Edge) -> Bool {
  @corners.all(corner => edge.side(corner) <= 0)
}

// Two convex polygons don't overlap exactly if one of them is wholly outside an edge of the other.
pub fn Polygon.is_apart_from(self, other: Polygon) -> Bool {
  @shuts_out(other) or other.shuts_out(self)
}

pub fn Polygon.shuts_out(self, other: Polygon) -> Bool {
  any corner in 0..@corners.size { other.is_left_of(@edge(corner)) }
}

// If the parts don't overlap, this says that they cover the whole, and nothing else.
pub spec fn is_made_of(whole: Polygon, parts: [Polygon]) -> Bool {
  every part in parts { are_within(part.corners, whole.corners) }
    and every corner in whole.corners {
      any part in parts { part.corners.has(corner) }
    }
    and whole.double_area() == parts.sum(part => part.double_area())
}

// Returns the outline of polygons that don't overlap, or none if together they aren't convex.
pub fn union(parts: [Polygon]) -> Polygon? {
  claim if result is some(whole) { is_made_of(whole, parts) }

  corners = parts.flat_map(part => part.corners)
  whole = try Polygon.around(corners)
  prove every part in parts { are_within(part.corners, whole.corners) } by {
    a_subset_is_within(part.corners, corners, whole.corners)
  }

  if whole.double_area() == parts.sum(part => part.double_area()) { whole } else { none }
}

proof fn a_subset_is_within(few: List<Point>, points: List<Point>, corners: List<Point>) {
  require are_within(points, corners), every point in few { points.has(point) }
  claim are_within(few, corners)
}
