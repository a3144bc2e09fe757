// The sewing order in words: first the block, and then the top.
import ./assembly { Assembly }
import ./block { patch_name }
import ./design { Design }
import ./finishing { Part }
import ./inches { Eighths }
import ./setting { Place, Side }

pub type Stage = block | top

// `section` is what the step makes, in its stage's assembly.
pub data Step { stage: Stage, section: Size, text: Text, is_inset: Bool = false }

// A section is called by the number of the step that made it, as in [3].
pub fn for_block(planned: Design, work: Assembly) -> List<Step> {
  patch_count = planned.block.patches.size
  var steps = List<Step>()
  for section, made in work.sections {
    match made.origin {
      :piece => {}
      :sewn(first, second, seam) => {
        length = inches.text(inches.nearest(planned.scale().length(seam.length_squared())))
        text = "Sew {name(first, patch_count)} to {name(second, patch_count)} ({length})"
        steps.push(Step { stage: :block, section, text })
      }
      :inset(parts) => {
        names = parts.map(part => name(part, patch_count)).join(", ")
        steps.push(Step {
          stage: :block,
          section,
          text: "Inset seams: set in {names}",
          is_inset: true,
        })
      }
    }
  }

  steps
}

fn name(section: Size, patch_count: Size) -> Text {
  if section < patch_count { patch_name(section) } else { "[{section - patch_count + 1}]" }
}

// The top's steps come in runs, each of which does one of these.
type Job = row(Size) | sashing_row(Size) | joining_rows | border(Part, Side)

// A step of the top adds the piece that's at `place`, or else the whole row that ends there.
data Addition { section: Size, job: Job, place: Place, seam_length: Eighths }

fn additions(planned: Design, work: Assembly) -> List<Addition> {
  pieces = setting.pieces(planned)
  var found = List<Addition>()
  for section, made in work.sections {
    :sewn(_, added, seam) = made.origin else continue
    place =
      pieces[if work.sections[added].origin is :sewn(_, last, _) { last } else { added }].place
    job = job_for(place, is_level: seam.from.y == seam.to.y)
    found.push(Addition { section, job, place, seam_length: seam.length_squared().isqrt() })
  }

  found
}

fn job_for(place: Place, is_level: Bool) -> Job {
  match place {
    :border(part, side) => :border(part, side)
    _ if is_level => :joining_rows
    :square(_, row) | :upright_sashing(_, row) => :row(row)
    :level_sashing(_, row) | :cornerstone(_, row) => :sashing_row(row)
  }
}

pub fn for_top(planned: Design, work: Assembly) -> List<Step> {
  has_sashing = planned.finishing.sashing.is_on
  additions(planned, work)
    .map(added => Step { stage: :top, section: added.section, text: added.text(has_sashing) })
}

fn Addition.text(self, has_sashing: Bool) -> Text {
  is_whole_row = @job is :joining_rows
  match @place {
    :square(column, row) if has_sashing => if is_whole_row {
      "Sew row {row + 1} to sashing row {row}"
    } else {
      "Row {row + 1}: sew square {column + 1} to the sashing"
    }
    :square(column, row) => if is_whole_row {
      "Sew {if row == 1 { "row" } else { "rows" }} {up_to(row)} to row {row + 1}"
    } else {
      "Row {row + 1}: sew {up_to(column)} to square {column + 1}"
    }
    :upright_sashing(column, row) => "Row {row + 1}: sew sashing to square {column + 1}"
    :level_sashing(column, row) => if is_whole_row {
      "Sew sashing row {row + 1} to row {row + 1}"
    } else {
      "Sashing row {row + 1}: sew strip {column + 1} to the cornerstone"
    }
    :cornerstone(column, row) => "Sashing row {row + 1}: sew a cornerstone to strip {column + 1}"
    :border(part, side) => border_text(part, side)
  }
}

fn border_text(part: Part, side: Side) -> Text {
  "Sew on the {side.name} {part.title.lower_ascii()}"
}

fn up_to(last: Int) -> Text {
  if last == 1 { "1" } else { "1-{last}" }
}

// Steps that share a line of the printout.
pub data Summary { step_count: Size, text: Text }

pub fn summaries_for_top(planned: Design, work: Assembly) -> List<Summary> {
  additions(planned, work).chunks_by(added => added.job).map(run => {
    task = run[0].job.text(run.size + 1, has_sashing: planned.finishing.sashing.is_on)
    Summary { step_count: run.size, text: "{task} ({inches.text(run[0].seam_length)})" }
  })
}

fn Job.text(self, count: Size, has_sashing: Bool) -> Text {
  match self {
    :row(row) => {
      parts = in_line(count, "square", "sashing strip", has_sashing)
      "Row {row + 1}: join {parts}, left to right"
    }
    :sashing_row(row) => {
      parts = in_line(count, "sashing strip", "cornerstone", has_sashing)
      "Sashing row {row + 1}: join {parts}, left to right"
    }
    :joining_rows => "Join {in_line(count, "row", "sashing row", has_sashing)}, top to bottom"
    :border(part, side) => border_text(part, side)
  }
}

// Names this many parts. With sashing, every second one is a spacer.
fn in_line(count: Size, part: Str, spacer: Str, has_sashing: Bool) -> Text {
  if not has_sashing { return count.with_noun(part) }
  "{count.ceil_div(2).with_noun(part)} and {(count / 2).with_noun(spacer)}"
}
