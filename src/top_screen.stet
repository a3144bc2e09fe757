// The screen on which blocks are stamped across the top.
import extra/term_ui as ui
import extra/tui { Frame }
import ./app { App }
import ./inches
import ./stamp { Stamp }
import ./top_picture { Viewpoint }
import ./widgets { heading_style, hints }

pub type TopScreen { is_zoomed: Bool = false }

pub fn TopScreen.new() -> TopScreen { TopScreen {} }

pub fn TopScreen.show(edit self, edit state: App) {
  widgets.picture_with_sidebar((edit frame) => @draw(edit frame, state), () => sidebar(state))
  handle_keys(edit state)
  if ui.is_pressed(:char('z')) { @is_zoomed = not @is_zoomed }
}

fn TopScreen.draw(self, edit frame: Frame, state: App) {
  (column, row) = state.selected_square
  viewpoint = Viewpoint { column, row, is_zoomed: @is_zoomed }
  cursor = state.design.value.spacing().square_at(column, row).outline().edges()
  top_picture.draw(state.design.value, frame, viewpoint, cursor, _ => true).show(edit frame)
}

fn sidebar(state: App) {
  top = state.design.top
  (column, row) = state.selected_square
  widgets.size_and_bed(state.design.value)
  ui.label("{top.columns} × {top.rows} blocks of {inches.text(state.design.block_size)}")
  ui.label(top.layout()?.title else "Your own layout")
  ui.label("")
  ui.label("Row {row + 1}, square {column + 1}", style: heading_style)
  ui.label("Here:  {top.at(column, row).map(stamp => stamp.description()) else "plain"}")
  ui.label("Stamp: {state.stamp_in_hand.description()}")
  ui.label("")
  ui.label("Plain squares: {state.design.fabrics[top.plain_fabric].name}")
  widgets.palette(state.design.value)
  ui.spacer()
  hints([("←↑↓→", "move"), ("Space", "stamp"), ("x", "plain")])
  hints([("r", "turn"), ("m", "mirror"), ("z", "zoom")])
  hints([("l", "next layout"), ("b", "next bed size")])
  hints([("> <", "columns"), ("+ -", "rows")])
  hints([("1-8", "fabric for plain squares")])
}

fn handle_keys(edit state: App) {
  if widgets.pressed_arrow() is some(toward) { state.move_on_top(toward) }
  if widgets.pressed_fabric() is some(id) { state.choose_plain_fabric(id) }
  if ui.is_pressed(:char(' ')) { state.stamp_square(state.stamp_in_hand) }
  if ui.is_pressed(:char('r')) { state.stamp_square(state.stamp_to_alter().turned()) }
  if ui.is_pressed(:char('m')) { state.stamp_square(state.stamp_to_alter().flipped()) }
  if ui.is_pressed(:char('x')) { state.stamp_square(none) }
  if ui.is_pressed(:char('l')) { state.next_layout() }
  if ui.is_pressed(:char('b')) { state.next_bed() }
  if ui.is_pressed(:char('>')) { state.grow_top(1, 0) }
  if ui.is_pressed(:char('<')) { state.grow_top(-1, 0) }
  if ui.is_pressed(:char('+')) or ui.is_pressed(:char('=')) { state.grow_top(0, 1) }
  if ui.is_pressed(:char('-')) { state.grow_top(0, -1) }
}
