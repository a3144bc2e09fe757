// Deals with a section that no seam runs all the way across.
import ./assembly { Assembly }
import ./geometry { Edge, Point }
import ./unit { Unit }

// Returns the pieces of each part that has to be set in.
pub fn inset_parts(work: Assembly, pieces: [Size]) -> List<List<Size>> {
  var trial = copy work
  parts = sew_in_pairs(edit trial, pieces)
  units = parts.map(part => {
    is_in_part = trial.parts_of(part)
    Unit {
      pieces: pieces.filter(piece => is_in_part[piece]),
      outline: trial.sections[part].outline,
    }
  })

  unit.merge_all(work, units).map(merged => merged.pieces.sorted()).sorted()
}

// Sews neighbors together for as long as any match, and returns the sections that are left.
fn sew_in_pairs(edit work: Assembly, pieces: [Size]) -> List<Size> {
  var parts = copy pieces
  loop {
    joins = possible_joins(work, parts)
    shortest = joins.map(join => join.run).min() else return parts

    // A short seam line belongs to a small unit. Sewing on a long one first could cut off a unit
    // that would have gone together straight.
    for join in joins {
      if join.run == shortest and parts.has(join.first) and parts.has(join.second) {
        parts.retain(part => part != join.first and part != join.second)
        parts.push(work.sew(join.first, join.second))
      }
    }
  }
}

// `run` is the squared length of the unbroken line of seams that this one is in.
type Join { first: Size, second: Size, run: Int }

fn possible_joins(work: Assembly, parts: [Size]) -> List<Join> {
  seams = seam_steps(work, parts)
  var owners = Map<Edge, Size>(), joins = List<Join>()
  for part in parts {
    for edge in work.sections[part].outline.edges() {
      owners[edge] = part
      neighbor = owners.get(edge.reversed()) else continue
      if geometry.union([copy work.sections[neighbor].outline, copy work.sections[part].outline])
          is not none {
        whole_run = Edge { from: end_of_run(edge.reversed(), seams), to: end_of_run(edge, seams) }
        joins.push(Join { first: neighbor, second: part, run: whole_run.length_squared() })
      }
    }
  }

  joins
}

// Follows the seams straight on from the end of this edge.
fn end_of_run(edge: Edge, seams: Set<Edge>) -> Point {
  (x, y) = edge.grid_step()
  var end = edge.to
  while end.moved(x, y) is some(next) and seams.has(Edge { from: end, to: next }) { end = next }
  end
}

// Returns the seams between these parts, in steps from one grid point to the next. Each step is
// there in both directions.
fn seam_steps(work: Assembly, parts: [Size]) -> Set<Edge> {
  var steps = Set<Edge>()
  for part in parts {
    for edge in work.sections[part].outline.edges() { steps.extend(edge.in_grid_steps()) }
  }

  steps.filter(step => steps.has(step.reversed()))
}

// Returns the seams of every inset in the assembly, in short steps.
pub fn inset_seams(work: Assembly) -> List<Edge> {
  var seams = List<Edge>()
  for section in work.sections {
    :inset(parts) = section.origin else continue
    seams.extend(seam_steps(work, parts).keys().filter(step => step.grid_step() > (0, 0)))
  }

  seams
}

// Returns the points where an inset's parts meet. Seams that meet on its raw edge just run off it.
pub fn inset_corners(work: Assembly) -> Set<Point> {
  var corners = Set<Point>()
  for section in work.sections {
    :inset(parts) = section.origin else continue
    raw_edges = section.outline.edges()
    for corner in parts.flat_map(part => work.sections[part].outline.corners) {
      if raw_edges.all(edge => edge.side(corner) > 0) { corners.add(corner) }
    }
  }

  corners
}
