// Finds an order for sewing, by looking for seams that run all the way across a section.
import ./assembly { Assembly }
import ./block { Block }
import ./design { Design }
import ./geometry { Edge }
import ./setting
import ./stuck

pub fn plan_block(drafted: Block) -> Assembly {
  // It starts from the block's patches, in the same order, and sews all of them in.
  claim result.starts_from(drafted.patches.map(patch => patch.outline))
  claim result.is_finished()

  var work = Assembly.of(drafted.patches.map(patch => patch.outline))
  _ = sew_together(edit work, List.filled_by(drafted.patches.size, index => index)) catch refusal {
    panic("a planned step was refused: {refusal}")
  }

  if not work.is_finished() { panic("a patch was left out") }
  work
}

// Whether the work starts from the top's pieces, sews all of them in, and ends at the top's size.
pub spec fn makes_the_top(work: Assembly, planned: Design) -> Bool {
  work.starts_from(setting.outlines(setting.pieces(planned)))
    and work.is_finished()
    and work.sections.last()?.outline == geometry.box(0, 0, planned.width(), planned.length())
}

// The pieces are sewn into rows, the rows are joined, and then the borders go on.
pub fn plan_top(planned: Design) -> Assembly {
  claim makes_the_top(result, planned)

  pieces = setting.pieces(planned)
  var work = Assembly.of(setting.outlines(pieces))
  var in_rows = List<Size>(), borders = List<Size>(), rows = List<Size>()
  for index, piece in pieces {
    if piece.place is :border(_, _) { borders.push(index) } else { in_rows.push(index) }
  }

  for row in in_rows.chunks_by(index => pieces[index].top) {
    rows.push(sew_in_line(edit work, row))
  }

  _ = sew_in_line(edit work, rows + borders)
  if not work.is_finished() { panic("a piece was left out") }
  if work.sections.last()?.outline != geometry.box(0, 0, planned.width(), planned.length()) {
    panic("the pieces don't make a top of its size")
  }

  work
}

fn sew_in_line(edit work: Assembly, parts: [Size]) -> Size {
  claim work.continues(old work)

  var whole = parts[0]
  for part in parts[1..] {
    whole = work.sew(whole, part) catch refusal { panic("a planned step was refused: {refusal}") }
  }

  whole
}

// Sews pieces that fill a convex area into one section, and returns that.
//
// There's no need to go back and try another seam. If there's any order with only straight seams,
// then its seams also split whatever is on each side of this one.
fn sew_together(edit work: Assembly, pieces: [Size]) -> Size {
  claim work.continues(old work)

  if pieces.size == 1 { return pieces[0] }
  split = best_split(work, pieces) else return sew_with_inset(edit work, pieces)
  first = sew_together(edit work, split.first)
  second = sew_together(edit work, split.second)
  work.sew(first, second)
}

// Finishes each part first, so that only the seams between them are inset.
fn sew_with_inset(edit work: Assembly, pieces: [Size]) -> Size {
  claim work.continues(old work)

  var parts = List<Size>()
  for part in stuck.inset_parts(work, pieces) { parts.push(sew_together(edit work, part)) }
  work.set_in(parts.sorted())
}

type Split { seam: Edge, first: List<Size>, second: List<Size> }

// Quilters would rather finish on the grain than on the bias, work in halves, and sew in rows.
fn Split.awkwardness(self) -> (Bool, Int, Bool) {
  (is_level, is_upright) = (@seam.from.y == @seam.to.y, @seam.from.x == @seam.to.x)
  (not is_level and not is_upright, (@first.size - @second.size).abs(), is_upright)
}

fn best_split(work: Assembly, pieces: [Size]) -> Split? {
  var tried = Set<(Int, Int, Int)>(), splits = List<Split>()
  for piece in pieces {
    for edge in work.sections[piece].outline.edges() {
      if tried.has(line_of(edge)) { continue }
      tried.add(line_of(edge))
      if split_along(work, pieces, edge) is some(split) { splits.push(split) }
    }
  }

  splits.min_by(split => split.awkwardness())
}

// This is the same for all of the edges that run the same way along one line.
fn line_of(edge: Edge) -> (Int, Int, Int) {
  (x, y) = edge.grid_step()
  (x, y, x * edge.from.y - y * edge.from.x)
}

// Returns none if the seam's line runs through a piece, or has them all on one side.
fn split_along(work: Assembly, pieces: [Size], seam: Edge) -> Split? {
  var first = List<Size>(), second = List<Size>()
  for piece in pieces {
    outline = work.sections[piece].outline
    if outline.is_left_of(seam) {
      second.push(piece)
    } else if outline.is_left_of(seam.reversed()) {
      first.push(piece)
    } else {
      return none
    }
  }

  if first.is_empty() or second.is_empty() { return none }
  if second[0] < first[0] { swap(edit first, edit second) }
  Split { seam, first, second }
}
