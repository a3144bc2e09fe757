// Moving around a block with the arrow keys.
import ./block { Block }
import ./geometry { Polygon }

pub table Direction | x: Int | y: Int {
  left              | -1     | 0
  right             | 1      | 0
  up                | 0      | -1
  down              | 0      | 1
}

// Returns the patch that's met first on a straight walk from the middle of this one, or none if the
// walk leaves the block.
pub fn neighbor(drafted: Block, from: Size, direction: Direction) -> Size? {
  // Starting a little off center keeps the walk from running along a seam or through a corner.
  (x, y) = drafted.patches[from].outline.center()
  start = (x - 0.0001, y - 0.0002)
  var reached = List<(Size, F64)>()
  for index, patch in drafted.patches {
    if index != from and distance_to(patch.outline, start, direction) is some(distance) {
      reached.push((index, distance))
    }
  }

  (try reached.min_by(((_, distance)) => distance)).0
}

fn distance_to(outline: Polygon, start: (F64, F64), direction: Direction) -> F64? {
  var enters = 0.0, leaves = F64.infinity()
  for edge in outline.edges() {
    (run, rise) = (edge.to.x - edge.from.x, edge.to.y - edge.from.y)
    depth = F64(run) * (start.1 - F64(edge.from.y)) - F64(rise) * (start.0 - F64(edge.from.x))
    approach = run * direction.y - rise * direction.x
    if approach > 0 {
      enters = max(enters, -depth / F64(approach))
    } else if approach < 0 {
      leaves = min(leaves, -depth / F64(approach))
    } else if depth < 0.0 {
      return none
    }
  }

  if enters < leaves { enters } else { none }
}
