test "a polygon keeps only its corners, clockwise from the top left" {
  square = polygon([(2, 2), (1, 1), (0, 2), (1, 0), (2, 0), (0, 0), (2, 2)])
  expect square.corners.map(corner => (corner.x, corner.y)) == [(0, 0), (2, 0), (2, 2), (0, 2)]
  expect square.double_area() == 8
}

test "points in one line make no polygon" {
  expect Polygon.around([]) is none
  expect Polygon.around(List.filled(4, Point { x: 1, y: 1 })) is none
  expect Polygon.around(List.filled_by(4, i => Point { x: i, y: 2 * i })) is none
}

test "a polygon holds all of its points, and turns right at every corner" (drawn: List<Point>) {
  // Points on a small grid are often in line.
  side = each(61, max_coordinate + 1)
  points = drawn.map(point => Point { x: point.x % side, y: point.y % side })
  hull = Polygon.around(points) else return
  expect hull.corners.all(corner => points.has(corner))
  for edge in hull.edges() {
    expect points.all(point => edge.side(point) >= 0)
    expect hull.corners.count(corner => edge.side(corner) == 0) == 2
  }
}

test "a square on point is a rectangle, and a diamond isn't" {
  expect polygon([(1, 0), (2, 1), (1, 2), (0, 1)]).is_rectangle()
  expect not polygon([(1, 0), (2, 2), (1, 4), (0, 2)]).is_rectangle()
  expect not polygon([(0, 0), (2, 0), (2, 1), (0, 2)]).is_rectangle()
}

test "a bounding box touches a polygon on all four sides" {
  expect polygon([(3, 1), (7, 2), (2, 5)]).bounding_box()
    == (Point { x: 2, y: 1 }, Point { x: 7, y: 5 })
}

test "polygons that touch are apart, and ones that cross aren't" {
  expect box(0, 0, 2, 2).is_apart_from(box(2, 0, 4, 2))
  expect polygon([(0, 0), (2, 0), (0, 2)]).is_apart_from(box(1, 1, 3, 3))
  expect not box(0, 1, 3, 2).is_apart_from(box(1, 0, 2, 3))
  expect not box(0, 0, 3, 3).is_apart_from(box(1, 1, 2, 2))
  expect not box(0, 0, 1, 1).is_apart_from(box(0, 0, 1, 1))
}

test "a union has to be convex" {
  expect union([box(0, 0, 1, 2), box(1, 0, 3, 2)]) == box(0, 0, 3, 2)
  expect union([box(0, 0, 1, 2), box(1, 0, 3, 1)]) is none
  expect union([box(0, 0, 1, 2), box(2, 0, 3, 2)]) is none
}
