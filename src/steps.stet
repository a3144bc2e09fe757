// The sewing order in words: first the block, and then the top.
import ./assembly { Assembly }
import ./block { patch_name }
import ./design { Design }
import ./inches { Eighths }
import ./setting { Place }

pub type Stage = block | top

// `section` is what the step makes, in its stage's assembly.
pub data Step { stage: Stage, section: Size, text: Text, is_inset: Bool = false }

// A section is called by the number of the step that made it, as in [3].
pub fn for_block(planned: Design, work: Assembly) -> List<Step> {
  patch_count = planned.block.patches.size
  var steps = List<Step>()
  for section, made in work.sections {
    match made.origin {
      :piece => {}
      :sewn(first, second, seam) => {
        length = inches.text(inches.nearest(planned.scale().length(seam.length_squared())))
        text = "Sew {name(first, patch_count)} to {name(second, patch_count)} ({length})"
        steps.push(Step { stage: :block, section, text })
      }
      :inset(parts) => {
        names = parts.map(part => name(part, patch_count)).join(", ")
        steps.push(Step {
          stage: :block,
          section,
          text: "Inset seams: set in {names}",
          is_inset: true,
        })
      }
    }
  }

  steps
}

fn name(section: Size, patch_count: Size) -> Text {
  if section < patch_count { patch_name(section) } else { "[{section - patch_count + 1}]" }
}

// The top's steps come in runs, each of which does one of these.
type Job = row(Size) | joining_rows

// A step of the top adds the piece that's at `place`, or else the whole row that ends there.
data Addition { section: Size, job: Job, place: Place, seam_length: Eighths }

fn additions(planned: Design, work: Assembly) -> List<Addition> {
  pieces = setting.pieces(planned)
  var found = List<Addition>()
  for section, made in work.sections {
    :sewn(_, added, seam) = made.origin else continue
    place =
      pieces[if work.sections[added].origin is :sewn(_, last, _) { last } else { added }].place
    job = job_for(place, is_level: seam.from.y == seam.to.y)
    found.push(Addition { section, job, place, seam_length: seam.length_squared().isqrt() })
  }

  found
}

fn job_for(place: Place, is_level: Bool) -> Job {
  match place {
    _ if is_level => :joining_rows
    :square(_, row) => :row(row)
  }
}

pub fn for_top(planned: Design, work: Assembly) -> List<Step> {
  additions(planned, work)
    .map(added => Step { stage: :top, section: added.section, text: added.text() })
}

fn Addition.text(self) -> Text {
  :square(column, row) = @place
  match @job {
    :row(_) => "Row {row + 1}: sew {up_to(column)} to square {column + 1}"
    :joining_rows => "Sew {if row == 1 { "row" } else { "rows" }} {up_to(row)} to row {row + 1}"
  }
}

fn up_to(last: Int) -> Text {
  if last == 1 { "1" } else { "1-{last}" }
}

// Steps that share a line of the printout.
pub data Summary { step_count: Size, text: Text }

pub fn summaries_for_top(planned: Design, work: Assembly) -> List<Summary> {
  additions(planned, work).chunks_by(added => added.job).map(run => Summary {
    step_count: run.size,
    text: "{run[0].job.text(parts: run.size + 1)} ({inches.text(run[0].seam_length)})",
  })
}

fn Job.text(self, parts: Size) -> Text {
  match self {
    :row(row) => "Row {row + 1}: join {parts} squares, left to right"
    :joining_rows => "Join {parts} rows, top to bottom"
  }
}
