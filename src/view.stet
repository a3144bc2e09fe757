// What the screen shows, and what each key does.
import extra/term_ui as ui
import ./app { App }
import ./block_picture

// This runs again after every key or timer, so change the state only inside a handler.
pub fn show(edit app: App) {
  ui.canvas((edit frame) => {
    var drawing = block_picture.draw(
      app.design.block,
      frame,
      (_, patch) => app.design.value.color(patch.fabric),
    )
    block_picture.add_letters(edit drawing, app.design.block)
    drawing.show(edit frame)
  })

  ui.label("{app.design.block.patches.size} patches")
  if ui.is_pressed(:char('q')) { ui.quit() }
}
