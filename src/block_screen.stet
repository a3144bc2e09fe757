// The screen on which a block is drafted.
import extra/term_ui as ui
import extra/tui { Frame }
import ./app { App }
import ./block { patch_name }
import ./block_picture
import ./widgets { heading_style, highlight, hints }

pub fn show(edit state: App) {
  widgets.picture_with_sidebar((edit frame) => draw(edit frame, state), () => sidebar(state))
  handle_keys(edit state)
}

fn draw(edit frame: Frame, state: App) {
  drafted = state.design.block
  var drawing =
    block_picture.draw(drafted, frame, (_, patch) => state.design.value.color(patch.fabric))
  selected = drafted.patches[state.selected_patch].outline
  drawing.stitch_around(selected, highlight)
  block_picture.add_letters(edit drawing, drafted)
  drawing.flag(selected.center(), patch_name(state.selected_patch), highlight)
  drawing.show(edit frame)
}

fn sidebar(state: App) {
  drafted = state.design.block
  patch = drafted.patches[state.selected_patch]
  ui.label(drafted.patches.size.with_noun("patch", "patches"), style: heading_style)
  ui.label("")
  ui.label(
    "Patch {patch_name(state.selected_patch)}: {state.design.fabrics[patch.fabric].name}",
    style: heading_style,
  )
  ui.label("")
  widgets.palette(state.design.value)
  ui.spacer()
  hints([("←↑↓→", "or"), ("[ ]", "choose a patch")])
  hints([("1-8", "color it")])
}

fn handle_keys(edit state: App) {
  if widgets.pressed_arrow() is some(toward) { state.select_neighbor(toward) }
  if ui.is_pressed(:char('[')) { state.select_by_letter(-1) }
  if ui.is_pressed(:char(']')) { state.select_by_letter(1) }
  if widgets.pressed_fabric() is some(id) { state.paint(id) }
}
