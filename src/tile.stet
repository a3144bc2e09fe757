// Turns a block into a square of pixels, for pictures of the top. That's done for every key, so a
// patch costs only what it covers, a line at a time.
import ./block { Grid, Patch, fabric_count }
import ./design { Design }
import ./fabric { Color }
import ./geometry { Point }
import ./stamp { Stamp }

// A pixel blends this many samples each way, so that small patches still tint it.
const samples_per_pixel = 4

// Returns the colors of the stamped block, row by row.
pub fn colors(shown: Design, stamp: Stamp, side: Size) -> List<Color> {
  count = side * samples_per_pixel
  var samples = Samples { side: count, fabrics: List.filled(count * count, no_fabric) }
  for patch in shown.block.patches {
    samples.fill(stamp.place(patch, shown.block.grid), shown.block.grid)
  }

  List.filled_by(side * side, index => samples.blend(index % side, index / side, shown))
}

// Corners are rounded, which can leave a sample between two patches.
const no_fabric = u8(fabric_count)

// `fabrics` goes row by row.
type Samples { side: Size, fabrics: List<u8> }

// A sample that's on a seam goes to the patch that's filled last.
fn Samples.fill(edit self, patch: Patch, grid: Grid) {
  corners = patch.outline.corners.map(corner => @locate(corner, grid))
  (low, high) = patch.outline.bounding_box()
  ((left, top), (right, bottom)) = (@locate(low, grid), @locate(high, grid))

  // Each row starts out as wide as the patch, and each edge then moves one of its ends in.
  (first_row, end_row) = @between(top, bottom)
  var lefts = List.filled(end_row - first_row, left)
  var rights = List.filled(end_row - first_row, right)
  for i, (from_x, from_y) in corners {
    (to_x, to_y) = corners[(i + 1) % corners.size]
    if to_y == from_y { continue }

    // Corners run clockwise, so an edge that goes down is on the patch's right.
    is_on_right = to_y > from_y
    edit ends = if is_on_right { rights } else { lefts }
    var below = F64(first_row) - from_y
    for edit end in ends {
      crossing = from_x + (to_x - from_x) * below / (to_y - from_y)
      is_further_in = if is_on_right { crossing < end } else { crossing > end }
      if is_further_in { end = crossing }
      below += 1.0
    }
  }

  for row in first_row..end_row {
    (first, end) = @between(lefts[row - first_row], rights[row - first_row])
    for column in first..end { @fabrics[row * @side + column] = u8(patch.fabric) }
  }
}

fn Samples.locate(self, point: Point, grid: Grid) -> (F64, F64) {
  (@locate_line(point.x, grid), @locate_line(point.y, grid))
}

// Samples are at whole numbers, so the block begins at -½. A grid line goes to the nearest half.
fn Samples.locate_line(self, line: Int, grid: Grid) -> F64 {
  ((F64(line) * (F64(2 * @side) / F64(grid))).round() - 1.0) / 2.0
}

// Returns the first sample from `low` to `high`, and the one after the last.
fn Samples.between(self, low: F64, high: F64) -> (Int, Int) {
  (low.ceil().to_int_clamped(0, @side), (high + 1.0).floor().to_int_clamped(0, @side))
}

fn Samples.blend(self, column: Size, row: Size, shown: Design) -> Color {
  var red = 0, green = 0, blue = 0, count = 0
  for y in row * samples_per_pixel..(row + 1) * samples_per_pixel {
    start = y * @side + column * samples_per_pixel
    for id in @fabrics[start..start + samples_per_pixel] {
      if id == no_fabric { continue }
      color = shown.color(id)
      (red, green, blue) = (red + Int(color.red), green + Int(color.green), blue + Int(color.blue))
      count += 1
    }
  }

  Color { red: u8(red / count), green: u8(green / count), blue: u8(blue / count) }
}
