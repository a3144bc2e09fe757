import ./geometry { Point, polygon }

// Whether some turn lays one triangle on the other. A turn keeps the lengths of the sides at a
// corner, and the angle between them, with its sign.
fn can_be_turned_to_match(first: Polygon, second: Polygon) -> Bool {
  any start in 0..3 {
    sides_and_angle_at(first, 0) == sides_and_angle_at(second, start)
  }
}

fn sides_and_angle_at(outline: Polygon, start: Size) -> (Int, Int, Int) {
  (a, b, c) =
    (outline.corners[start], outline.corners[(start + 1) % 3], outline.corners[(start + 2) % 3])
  (ux, uy, vx, vy) = (b.x - a.x, b.y - a.y, c.x - a.x, c.y - a.y)
  (ux * ux + uy * uy, ux * vx + uy * vy, ux * vy - uy * vx)
}

test "every two small triangles have the same shape just if a turn makes them match" {
  points = List.filled_by(16, i => Point { x: i % 4, y: i / 4 })
  var triangles = List<Polygon>()
  for i in 0..16 {
    for j in 0..i {
      for k in 0..j {
        if Polygon.around([points[i], points[j], points[k]]) is some(found) {
          triangles.push(found)
        }
      }
    }
  }

  for first in triangles {
    expect triangles.all(
      second => (Shape.of(first) == Shape.of(second)) == can_be_turned_to_match(first, second)
    )
  }
}

test "a turn needn't be by a right angle" {
  expect Shape.of(polygon([(0, 0), (5, 0), (5, 10), (0, 10)]))
    == Shape.of(polygon([(8, 0), (11, 4), (3, 10), (0, 6)]))
  expect Shape.of(polygon([(0, 0), (5, 0), (0, 10)]))
    == Shape.of(polygon([(8, 0), (11, 4), (0, 6)]))
}
