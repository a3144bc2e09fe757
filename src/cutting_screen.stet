// The screen with the cutting list and the yardage.
import extra/term_ui as ui
import extra/tui { Run }
import ./app { App }
import ./backing { Backing }
import ./cutting { FabricCuts }
import ./widgets { heading_style, muted_style, warning_style }

pub fn show(state: App) {
  ui.label(
    "For a {state.design.value.finished_size()} top of {state.design.top.blocks_to_make()}",
    style: heading_style,
  )
  ui.scroll("cutting list", () => {
    for line in cutting.legend(state.design.finishing, state.pattern.cutting_list) {
      ui.text(line, style: muted_style)
    }

    for line in state.pattern.value.cautions(state.design.value) {
      ui.text(line, style: warning_style)
    }

    for entry in state.pattern.cutting_list { show_fabric(entry, state) }
    if state.pattern.backing is some(back) { show_backing(back) }
  })

  widgets.hints([("↑↓ PgUp PgDn", "scroll")])
}

fn show_fabric(entry: FabricCuts, state: App) {
  ui.label("")
  amount = Run { text: ": {entry.amount()}", style: heading_style }
  ui.styled_text(widgets.fabric_runs(entry.fabric, state.design.fabrics[entry.fabric]) + [amount])
  for (heading, directions) in entry.in_words() {
    ui.column(padding: (5, 0), () => ui.text(heading, style: heading_style))
    ui.column(padding: (7, 0), () => ui.text(directions.join(" ")))
  }
}

fn show_backing(back: Backing) {
  ui.label("")
  ui.label(back.heading(), style: heading_style)
  ui.column(padding: (5, 0), () => ui.text(back.directions().join(" ")))
}
