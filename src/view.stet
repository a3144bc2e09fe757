// The frame around the screens, and the keys that work on all of them.
import extra/term_ui as ui
import ./app { App }
import ./block_screen { BlockScreen }
import ./design { Design }
import ./widgets

pub type View { pub app: App, block: BlockScreen }

pub fn View.new(take opened: Design) -> View {
  View { app: App.new(opened), block: BlockScreen.new() }
}

// This runs again after every key or timer, so change the state only inside a handler.
pub fn View.show(edit self) {
  ui.intercept_keys(_ => {
    @app.notice.clear()
    false
  })

  @block.show(edit @app)
  @status_line()
  if @is_busy() { return }

  if ui.is_pressed(:char('u')) { @app.undo() }
  if ui.is_pressed(:char('U')) { @app.redo() }
  if ui.is_pressed(:char('q')) { ui.quit() }
}

fn View.is_busy(self) -> Bool { @block.is_busy() }

fn View.status_line(self) {
  if not @app.notice.is_empty() { return ui.label(@app.notice, style: widgets.warning_style) }
  if @is_busy() { return ui.label("") }
  widgets.hints([("u", "undo"), ("U", "redo"), ("q", "quit")])
}
