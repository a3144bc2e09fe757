import ./block { Grid }
import ./design { BlockSize }
import ./geometry { Point, Polygon, box, polygon }

// On a grid of one-inch squares.
fn cut(outline: Polygon) -> (Text, Method) {
  found = Blank.for_shape(Shape.of(outline), Scale { block_size: 12 * 8, grid: 12 }, 40 * 8)
  (inches.dimensions(found.long, found.short), found.method)
}

test "the sizes are the ones that quilters know: add ½, ⅞ or 1¼" {
  expect cut(box(0, 0, 2, 6)).0 == `6½" × 2½"`
  expect cut(polygon([(0, 0), (3, 0), (0, 3)])) == (`3⅞" × 3⅞"`, :halved)
  expect cut(polygon([(0, 0), (4, 0), (2, 2)])) == (`5¼" × 5¼"`, :quartered)
  expect cut(polygon([(3, 0), (6, 3), (3, 6), (0, 3)])).0 == `4¾" × 4¾"`
  peaked = Template { base: 32.0, height: 32.0, peak: 16.0, has_legs_on_bias: false }
  expect cut(polygon([(0, 0), (4, 0), (2, 4)])) == (`4½" × 4½"`, :template(peaked))
}

test "half rectangles are cut on the diagonal that they have in the block" {
  falling = each(polygon([(0, 0), (6, 0), (6, 3)]), polygon([(0, 0), (6, 3), (0, 3)]))
  expect cut(falling) == (`7⅜" × 3¾"`, :falling_diagonal)
  expect cut(polygon([(0, 0), (6, 0), (0, 3)])) == (`7⅜" × 3¾"`, :rising_diagonal)
}

test "a triangle is a quarter of a square just if that square fits across its fabric" {
  scale = Scale { block_size: 35 * 8, grid: 7 }
  on_grain = Shape.of(polygon([(0, 0), (4, 0), (2, 2)]))
  expect Blank.for_shape(on_grain, scale, 22 * 8) is Blank { long: 170, method: :quartered, .. }
  expect Blank.for_shape(on_grain, scale, 21 * 8) is Blank { long: 120, method: :halved, .. }

  // Its long side is 45".
  tilted = Shape.of(polygon([(0, 0), (7, 1), (6, 8)]))
  largest = Scale { block_size: 36 * 8, grid: 8 }
  expect Blank.for_shape(tilted, largest, 47 * 8).method is :quartered
  expect Blank.for_shape(tilted, largest, 46 * 8).method is :halved
}

test "a narrower fabric changes how a triangle is cut only if its blank no longer fits" (
  scale: Scale,
  points: [Point; 3],
  is_right: Bool,
) {
  var corners =
    points.map(point => Point { x: point.x % (scale.grid + 1), y: point.y % (scale.grid + 1) })
  if is_right { corners[2] = Point { x: corners[0].x, y: corners[1].y } }
  triangle = Polygon.around(corners) else return
  for usable in 18..60 {
    wider = Blank.for_shape(Shape.of(triangle), scale, (usable + 1) * 8)
    if wider.short <= usable * 8 {
      expect Blank.for_shape(Shape.of(triangle), scale, usable * 8) == wider
    }
  }
}

test "a template leans the way that its patch does" {
  expect cut(polygon([(0, 2), (1, 0), (6, 2)])).1 is :template(template)
    and template.peak.round() == 8.0
}

test "a size that's on a mark isn't rounded up by an error in the arithmetic" {
  // A 10" block on a grid of 30 has squares of a third of an inch.
  squares = each(1..=10)
  expect Blank.for_shape(
    shape.rectangle(9 * squares * squares, 9),
    Scale { block_size: 80, grid: 30 },
    40 * 8,
  ).long == 8 * squares + 4
}

// Returns the sides, clockwise from the longest, of what shows of a right triangle once a quarter
// of an inch is sewn into each seam. Its inscribed circle is that much smaller.
fn after_sewing(first_leg: F64, second_leg: F64) -> List<F64> {
  slope = (first_leg * first_leg + second_leg * second_leg).sqrt()
  radius = (first_leg + second_leg - slope) / 2.0
  [slope, first_leg, second_leg].map(side => side * (radius - 2.0) / radius)
}

// Returns the sides, clockwise, of the largest patch that can be sewn from one piece of the blank.
fn finishes_at(found: Blank) -> List<F64> {
  (long, short) = (F64(found.long), F64(found.short))
  match found.method {
    :whole => [long - 4.0, short - 4.0, long - 4.0, short - 4.0]
    :halved | :falling_diagonal => after_sewing(long, short)
    :rising_diagonal => after_sewing(short, long)
    :quartered => after_sewing(long / F64(2).sqrt(), short / F64(2).sqrt())
    :template(Template { base, height, peak, .. }) => {
      expect 0.0 < peak < base
      expect max(base, height) + 4.0 <= long + 1e-6 and min(base, height) + 4.0 <= short + 1e-6
      [base, peak.hypot(height), (base - peak).hypot(height)]
    }
  }
}

fn expect_room_for_seams(outline: Polygon, scale: Scale, usable: UsableWidth = 40 * 8) {
  found = Blank.for_shape(Shape.of(outline), scale, usable)
  unit = F64(scale.block_size) / F64(scale.grid)
  wanted = outline.edges().map(edge => F64(edge.length_squared()).sqrt() * unit)
  sewn = finishes_at(found)
  expect any start in 0..wanted.size {
    every i in 0..wanted.size { sewn[i] >= wanted[(start + i) % wanted.size] - 1e-6 }
  }

  // The blank fits across its fabric, or else across 40".
  expect found.short <= max(usable, 40 * 8)
}

test "every piece has room for its seams" (
  size: BlockSize,
  grid: Grid,
  points: [Point; 3],
  is_right: Bool,
  usable: UsableWidth,
) {
  var corners = points.map(point => Point { x: point.x % (grid + 1), y: point.y % (grid + 1) })
  if is_right { corners[2] = Point { x: corners[0].x, y: corners[1].y } }
  scale = Scale { block_size: size, grid }
  if Polygon.around(corners) is some(triangle) { expect_room_for_seams(triangle, scale, usable) }
  expect_room_for_seams(box(0, 0, max(corners[0].x, 1), max(corners[0].y, 1)), scale, usable)
}

test "the largest and the thinnest pieces have room for their seams" {
  outline = each(
    box(0, 0, 32, 32),
    polygon([(0, 0), (32, 0), (0, 32)]),
    polygon([(0, 0), (32, 0), (16, 16)]),
    polygon([(0, 0), (32, 0), (0, 1)]),
    polygon([(0, 0), (32, 31), (31, 30)]),
    polygon([(0, 0), (32, 9), (9, 32)]),
    polygon([(0, 0), (28, 4), (24, 32)]),
  )
  expect_room_for_seams(outline, Scale { block_size: each(2, 36) * 8, grid: 32 })
}

test "every triangle on a small grid has room for its seams, in the largest block" {
  grid = each(1..=10)
  points =
    List.filled_by((grid + 1) * (grid + 1), i => Point { x: i % (grid + 1), y: i / (grid + 1) })

  // Any triangle can be moved and mirrored so that it has a corner at the top left.
  for done, b in points {
    for c in points[..done] {
      triangle = Polygon.around([points[0], b, c]) else continue
      expect_room_for_seams(triangle, Scale { block_size: 36 * 8, grid })
    }
  }
}
