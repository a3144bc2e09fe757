// The screen on which the quilter adds sashing, borders, binding and backing.
import extra/term_ui as ui
import extra/tui { Frame, Run, Style }
import ./app { App }
import ./design { Design }
import ./finishing { Part }
import ./inches
import ./top_picture { Viewpoint }
import ./widgets { hints, muted_style }

pub type FinishingScreen { selected: Part = :sashing }

pub fn FinishingScreen.new() -> FinishingScreen { FinishingScreen {} }

pub fn FinishingScreen.show(edit self, edit state: App) {
  widgets.picture_with_sidebar(
    (edit frame) => draw(edit frame, state.design.value),
    () => @sidebar(state.design.value),
  )
  @handle_keys(edit state)
}

// If the top doesn't fit, its corner has some of every part.
fn draw(edit frame: Frame, shown: Design) {
  top_picture.draw(shown, frame, Viewpoint { column: 0, row: 0 }, [], _ => true).show(edit frame)
}

fn FinishingScreen.sidebar(self, shown: Design) {
  widgets.size_and_bed(shown)
  for part in Part.all { show_part(shown, part, is_selected: part == @selected) }
  ui.label("")
  widgets.palette(shown)
  ui.spacer()
  hints([("↑↓", "choose"), ("Space", "on or off")])
  hints([("1-8", "fabric"), ("+ -", "width")])
}

fn show_part(shown: Design, part: Part, is_selected: Bool) {
  chosen = shown.finishing
  marks = "{if is_selected { ">" } else { " " }} [{if chosen.is_on(part) { "x" } else { " " }}]"
  detail = if chosen.width(part) is some(width) {
    ", {inches.text(width)} wide"
  } else if part is :cornerstones and not chosen.sashing.is_on {
    " (need sashing)"
  } else {
    ""
  }

  ui.label("{marks} {part.title}{detail}", style: Style { bold: is_selected })
  cloth: List<Run> = if chosen.fabric(part) is some(id) {
    widgets.fabric_runs(id, shown.fabrics[id])
  } else {
    [Run { text: "Bought separately", style: muted_style }]
  }

  ui.styled_text([Run { text: "      " }] + cloth, wraps: false)
}

fn FinishingScreen.handle_keys(edit self, edit state: App) {
  if widgets.pressed_arrow() is some(toward) {
    @selected = Part.all[(Int(@selected) + toward.y).floor_mod(Part.all.size)]
  }

  if ui.is_pressed(:char(' ')) { state.toggle_part(@selected) }
  if widgets.pressed_fabric() is some(id) { state.choose_part_fabric(@selected, id) }
  if ui.is_pressed(:char('+')) or ui.is_pressed(:char('=')) { state.resize_part(@selected, 1) }
  if ui.is_pressed(:char('-')) { state.resize_part(@selected, -1) }
}
