// The screen that goes through the sewing order a step at a time.
import extra/term_ui as ui
import extra/tui { Frame, Style }
import ./app { App }
import ./block_picture
import ./picture { Picture }
import ./steps { Step }
import ./top_picture { Viewpoint }
import ./widgets { heading_style, highlight, hints }

pub type SewingScreen { selected: Size = 0 }

pub fn SewingScreen.new() -> SewingScreen { SewingScreen {} }

pub fn SewingScreen.show(edit self, state: App) {
  order = state.pattern.steps

  // The design may have changed on another screen.
  shown = if @selected < order.size { @selected } else { 0 }
  widgets.picture_with_sidebar(
    (edit frame) => if order.get(shown) is some(step) { draw(step, frame, state).show(edit frame) },
    () => {
      widgets.verdict(state.pattern.value)
      ui.label("Make {state.design.top.blocks_to_make()}", style: heading_style)
      ui.label("[3] is what step 3 made.", style: widgets.muted_style)
      if order.is_empty() { ui.label("There's nothing to sew.") }
      @selected = ui.list("steps", order.size, shown, index => {
        style = if order[index].is_inset { widgets.warning_style } else { Style {} }
        ui.text("{index + 1}. {order[index].text}", style: style)
      })

      hints([("↑↓ PgUp PgDn", "step through")])
    },
  )
}

// What the step joins is lit, and the rest is dimmed.
fn draw(step: Step, frame: Frame, state: App) -> Picture {
  match step.stage {
    :block => draw_block_step(step.section, frame, state)
    :top => draw_top_step(step.section, frame, state)
  }
}

fn draw_block_step(section: Size, frame: Frame, state: App) -> Picture {
  is_lit = state.pattern.block_work.parts_of(section)
  var drawing = block_picture.draw(state.design.block, frame, (index, patch) => {
    color = state.design.value.color(patch.fabric)
    if is_lit[index] { color } else { color.dimmed() }
  })

  if state.pattern.block_work.sections[section].origin is :sewn(_, _, seam) {
    drawing.stitch(seam, highlight)
  }

  drawing.mark_insets(state.pattern.value)
  drawing.add_letters(state.design.block)
  drawing.picture
}

fn draw_top_step(section: Size, frame: Frame, state: App) -> Picture {
  work = state.pattern.top_work
  is_lit = work.parts_of(section)
  :sewn(_, _, seam) = work.sections[section].origin else panic("a top has only straight seams")
  top_picture.draw(
    state.design.value,
    frame,
    Viewpoint.on(seam, state.design.value),
    [seam],
    piece => is_lit[piece],
  )
}
