// The rules of sewing. A planner says what to join, and this module refuses what can't be sewn.
import ./geometry { Edge, Polygon, is_made_of }

// The numbers are positions in the list of sections.
pub type Origin =
  | piece
  | sewn(first: Size, second: Size, seam: Edge)
  // Parts that no straight seam can join, and that have to be set in by hand.
  | inset(parts: List<Size>)

pub data Section { outline: Polygon, origin: Origin, used_in: Size? = none }

pub type Refusal = not_free | edges_differ | not_convex

// The pieces come first, and then each section in the order that it's made.
pub type Assembly { pub readonly sections: List<Section> }
  // A seam is a whole side of both of its sections, so it's straight and their lengths are equal.
  claim every index, section in @sections {
    if section.origin is :sewn(first, second, seam) {
      first < index
        and second < index
        and first != second
        and @sections[first].outline.has_edge(seam)
        and @sections[second].outline.has_edge(seam.reversed())
    }
  }
  // The section that a seam makes is its two parts together, and they lie on opposite sides of it.
  claim every section in @sections {
    if section.origin is :sewn(first, second, _) {
      is_made_of(section.outline, [@sections[first].outline, @sections[second].outline])
        and @sections[first].outline.is_apart_from(@sections[second].outline)
    }
  }
  // A section is used only after it's finished, and by just the one step that `used_in` names.
  claim every index, section in @sections {
    every part in 0..@sections.size {
      is_made_from(section.origin, part) == (@sections[part].used_in == index)
    }
  }
  claim every index, section in @sections {
    if section.used_in is some(later) { index < later < @sections.size }
  }
  claim every index, section in @sections {
    if section.origin is :inset(parts) {
      every part in parts { part < index }
    }
  }
  // An inset names no part twice.
  claim every section in @sections {
    if section.origin is :inset(parts) {
      every j in 0..parts.size {
        every i in 0..j { parts[i] != parts[j] }
      }
    }
  }
  // A section that's set in is its parts together, too.
  claim every section in @sections {
    if section.origin is :inset(parts) {
      is_made_of(section.outline, parts.map(part => @sections[part].outline))
    }
  }

// Whether the assembly has just these pieces, in this order.
pub spec fn Assembly.starts_from(self, pieces: [Polygon]) -> Bool {
  pieces.size <= @sections.size and every index, section in @sections {
    if index < pieces.size {
      section.origin is :piece and section.outline == pieces[index]
    } else {
      section.origin is not :piece
    }
  }
}

// Whether the assembly is an earlier one with more steps: no piece is lost, changed or added.
pub spec fn Assembly.continues(self, earlier: Assembly) -> Bool {
  earlier.sections.size <= @sections.size and every index, section in @sections {
    if index < earlier.sections.size {
      section.origin == earlier.sections[index].origin
        and section.outline == earlier.sections[index].outline
    } else {
      section.origin is not :piece
    }
  }
}

spec fn is_made_from(origin: Origin, part: Int) -> Bool {
  match origin {
    :piece => false
    :sewn(first, second, _) => part == first or part == second
    :inset(parts) => any listed in parts { listed == part }
  }
}

// The pieces mustn't overlap.
pub fn Assembly.of(pieces: [Polygon]) -> Assembly {
  claim result.starts_from(pieces)

  Assembly { sections: pieces.map(outline => Section { outline, origin: :piece }) }
}

fn Assembly.is_free(self, section: Size) -> Bool {
  section < @sections.size and @sections[section].used_in is none
}

// Returns the side of `first` that is also a whole side of `second`.
pub fn shared_edge(first: Polygon, second: Polygon) -> Edge? {
  claim if result is some(seam) { first.has_edge(seam) and second.has_edge(seam.reversed()) }
  claim if result is not none { first.is_apart_from(second) }
  claim if result is none {
    every corner in 0..first.corners.size { not second.has_edge(first.edge(corner).reversed()) }
  }

  for corner in 0..first.corners.size {
    seam = first.edge(corner)
    if second.has_edge(seam.reversed()) {
      proof is_left_of_its_reversed_edge(second, seam)
      return seam
    }
  }

  none
}

proof fn is_left_of_its_reversed_edge(outline: Polygon, seam: Edge) {
  require outline.has_edge(seam.reversed())
  claim outline.is_left_of(seam)
}

// Returns the position of the new section.
pub fn Assembly.sew(edit self, first: Size, second: Size) -> Size {
  claim @continues(old self)
  claim if succeeds {
    @sections[result].origin is :sewn(a, b, _) and a == first and b == second
  }

  if first == second or not @is_free(first) or not @is_free(second) { fail Refusal.not_free }
  seam =
    shared_edge(@sections[first].outline, @sections[second].outline) else fail Refusal.edges_differ
  outline = geometry.union([@sections[first].outline, @sections[second].outline])
    else fail Refusal.not_convex

  made = @sections.size
  @sections[first].used_in = made
  @sections[second].used_in = made
  @sections.push(Section { outline, origin: :sewn(first, second, seam) })
  made
}

// Returns the position of the new section.
pub fn Assembly.set_in(edit self, parts: [Size]) -> Size {
  claim @continues(old self)

  has_a_repeat = any index, part in parts { parts[..index].has(part) }
  if has_a_repeat or not parts.all(part => @is_free(part)) { fail Refusal.not_free }

  outline = geometry.union(parts.map(part => @sections[part].outline)) else fail Refusal.not_convex

  made = @sections.size
  for done, part in parts {
    invariant @sections.size == made
    invariant every index, section in @sections {
      before = (old @sections)[index]
      section.outline == before.outline
        and section.origin == before.origin
        and section.used_in == if parts[..done].has(index) { made } else { before.used_in }
    }

    @sections[part].used_in = made
  }

  @sections.push(Section { outline, origin: :inset(parts) })
  made
}

// Whether everything has gone into the last section.
pub fn Assembly.is_finished(self) -> Bool {
  every index, section in @sections { section.used_in is not none or index == @sections.size - 1 }
}

// Returns, for each section, whether it's `whole` or ends up as a part of it.
pub fn Assembly.parts_of(self, whole: Size) -> List<Bool> {
  var is_part = List.filled(@sections.size, false)
  for index, section in reverse @sections {
    is_part[index] = index == whole or (section.used_in is some(later) and is_part[later])
  }

  is_part
}
