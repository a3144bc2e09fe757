// The sewing order in words: first the block, and then the top.
import ./assembly { Assembly }
import ./block { patch_name }
import ./design { Design }
import ./geometry { Polygon }
import ./inches

pub type Stage = block | top

// `section` is what the step makes, in its stage's assembly.
pub data Step { stage: Stage, section: Size, text: Text, is_inset: Bool = false }

// A section is called by the number of the step that made it, as in [3].
pub fn for_block(planned: Design, work: Assembly) -> List<Step> {
  patch_count = planned.block.patches.size
  var steps = List<Step>()
  for section, made in work.sections {
    match made.origin {
      :piece => {}
      :sewn(first, second, seam) => {
        length = inches.text(inches.nearest(planned.scale().length(seam.length_squared())))
        text = "Sew {name(first, patch_count)} to {name(second, patch_count)} ({length})"
        steps.push(Step { stage: :block, section, text })
      }
      :inset(parts) => {
        names = parts.map(part => name(part, patch_count)).join(", ")
        steps.push(Step {
          stage: :block,
          section,
          text: "Inset seams: set in {names}",
          is_inset: true,
        })
      }
    }
  }

  steps
}

fn name(section: Size, patch_count: Size) -> Text {
  if section < patch_count { patch_name(section) } else { "[{section - patch_count + 1}]" }
}

pub fn for_top(work: Assembly) -> List<Step> {
  var steps = List<Step>()
  for section, made in work.sections {
    :sewn(first, second, seam) = made.origin else continue
    (a, b) = (work.sections[first].outline, work.sections[second].outline)
    text = if seam.from.y == seam.to.y {
      "Sew {rows_in(a)} to {rows_in(b)}"
    } else {
      "Row {a.corners[0].y + 1}: sew {columns_in(a)} to square {columns_in(b)}"
    }

    steps.push(Step { stage: :top, section, text })
  }

  steps
}

fn rows_in(box: Polygon) -> Text {
  (first, last) = (box.corners[0].y + 1, box.corners[2].y)
  "{if first == last { "row" } else { "rows" }} {range(first, last)}"
}

fn columns_in(box: Polygon) -> Text { range(box.corners[0].x + 1, box.corners[2].x) }

fn range(first: Int, last: Int) -> Text {
  if first == last { "{first}" } else { "{first}-{last}" }
}
