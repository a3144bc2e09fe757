// Gathers the pieces of a stuck section into larger units, so that fewer have to be set in.
import ./assembly { Assembly }
import ./geometry { Polygon }

// Pieces that fill a convex area, and so can be finished as a section of their own.
pub data Unit { pieces: List<Size>, outline: Polygon }

// Most merges are given up, so the list has to be cheap to copy.
type Units = List<Frozen<Unit>>

fn Unit.of(work: Assembly, pieces: [Size]) -> Unit? {
  Unit { pieces, outline: try geometry.union(pieces.map(piece => work.sections[piece].outline)) }
}

fn Unit.shares_a_corner(self, other: Unit) -> Bool {
  @outline.corners.any(corner => other.outline.corners.has(corner))
}

// The units have to fill a convex section. Afterward, no choice of two or more is convex, short of
// all of them, since it would have two that share a corner, and those would have been merged.
pub fn merge_all(work: Assembly, given: [Unit]) -> List<Unit> {
  var units = given.map(unit => Frozen.of(unit))

  // Since the last merge, these outlines have each grown into the whole section.
  var dead_ends = List<Polygon>()

  // Every merge leaves fewer units, so there comes a whole round with none.
  var turn = 0, tried = 0
  while tried < units.size {
    if merge_with_a_neighbor(work, units, turn % units.size, edit dead_ends) is some(fewer) {
      (units, tried, dead_ends) = (fewer, 0, [])
    } else {
      (turn, tried) = (turn % units.size + 1, tried + 1)
    }
  }

  units.map(unit => unit.value)
}

fn merge_with_a_neighbor(
  work: Assembly,
  units: Units,
  first: Size,
  edit dead_ends: List<Polygon>,
) -> Units? {
  for second, neighbor in units {
    if second == first or not neighbor.value.shares_a_corner(units[first].value) { continue }
    both = hull([copy units[first].outline, neighbor.outline])
    if merge_around(both, work, units, dead_ends) is some(fewer) { return fewer }
    dead_ends.push_unique(both)
  }

  none
}

// Makes one unit of all that's under `start`, and of whatever else it takes to leave no notch.
// Returns none if that's the whole section.
fn merge_around(start: Polygon, work: Assembly, units: Units, dead_ends: [Polygon]) -> Units? {
  var merged = Unit { pieces: [], outline: start }, others = copy units
  while others.any(other => not other.outline.is_apart_from(merged.outline)) {
    if dead_ends.any(tried => geometry.are_within(tried.corners, merged.outline.corners)) {
      return none
    }

    for other in replace(edit others, []) {
      if other.outline.is_apart_from(merged.outline) {
        others.push(other)
      } else if merged.take_from(other.value, work) is some(rest) {
        others.push(Frozen.of(rest))
      }
    }
  }

  if others.is_empty() { none } else { others + [Frozen.of(merged)] }
}

// Takes the pieces that are in its way, and returns the rest if they're still a unit. If they
// aren't, it takes them too.
fn Unit.take_from(edit self, other: Unit, work: Assembly) -> Unit? {
  clear = other.pieces.filter(piece => work.sections[piece].outline.is_apart_from(@outline))
  rest = Unit.of(work, clear)
  taken = other.pieces.filter(piece => rest is none or not clear.has(piece))
  @outline = hull(taken.map(piece => work.sections[piece].outline) + [@outline])
  @pieces.append(taken)
  rest
}

fn hull(outlines: [Polygon]) -> Polygon {
  Polygon.around(outlines.flat_map(outline => outline.corners)) else panic("an outline has an area")
}
