// The frame around the screens, and the keys that work on all of them.
import extra/term_ui as ui
import ./app { App }
import ./block_screen
import ./widgets

// This runs again after every key or timer, so change the state only inside a handler.
pub fn show(edit state: App) {
  ui.intercept_keys(_ => {
    state.notice.clear()
    false
  })

  block_screen.show(edit state)
  status_line(state)
  if ui.is_pressed(:char('u')) { state.undo() }
  if ui.is_pressed(:char('U')) { state.redo() }
  if ui.is_pressed(:char('q')) { ui.quit() }
}

fn status_line(state: App) {
  if not state.notice.is_empty() { return ui.label(state.notice, style: widgets.warning_style) }
  widgets.hints([("u", "undo"), ("U", "redo"), ("q", "quit")])
}
