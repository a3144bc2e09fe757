// The screen on which the quilter names her fabrics and matches their colors.
import extra/term_ui as ui
import extra/tui { Frame, Run }
import ./app { App }
import ./block { FabricId, fabric_count }
import ./block_picture
import ./fabric { Color, Fabric }
import ./widgets { heading_style, hints, muted_style }

table Field   | prompt: Str {
  name_field  | "Name"
  color_field | "Color, as in #2f4b8a"
}

pub type FabricScreen { selected: FabricId = 0, editing: Field? = none, typed: Text = "" }

pub fn FabricScreen.new() -> FabricScreen { FabricScreen {} }

pub fn FabricScreen.is_busy(self) -> Bool { @editing is not none }

pub fn FabricScreen.show(edit self, edit state: App) {
  shown = copy state.design
  widgets.picture_with_sidebar(
    (edit frame) => block_picture
      .draw(shown.block, frame, (_, patch) => shown.value.color(patch.fabric))
      .show(edit frame),
    () => {
      ui.label("Your fabrics", style: heading_style)
      for id, cloth in shown.fabrics {
        marker = Run { text: if id == @selected { "> " } else { "  " } }
        code = Run { text: " {cloth.color.code()}", style: muted_style }
        ui.styled_text([marker] + widgets.fabric_runs(id, cloth) + [code], wraps: false)
      }

      ui.spacer()
      if @editing is some(field) { @edit_field(edit state, field) } else { @browse(edit state) }
    },
  )
}

fn FabricScreen.browse(edit self, edit state: App) {
  hints([("↑↓", "choose"), ("←→", "try other colors")])
  hints([("n", "name it"), ("#", "type its color")])
  if widgets.pressed_fabric() is some(id) { @selected = id }
  if widgets.pressed_arrow() is some(toward) {
    @selected = (@selected + toward.y).floor_mod(fabric_count)
    if toward.x != 0 {
      state.set_fabric(@selected, state.design.fabrics[@selected].next_swatch(toward.x))
    }
  }

  if ui.is_pressed(:char('n')) { (@editing, @typed) = (:name_field, "") }
  if ui.is_pressed(:char('#')) { (@editing, @typed) = (:color_field, "#") }
}

fn FabricScreen.edit_field(edit self, edit state: App, field: Field) {
  ui.label(field.prompt, style: heading_style)
  if ui.text_input("field", edit @typed) {
    changed = with_field(state.design.fabrics[@selected], field, @typed.trim())
    if changed is some(cloth) {
      state.set_fabric(@selected, cloth)
      @editing = none
    } else {
      state.notice = match field {
        :name_field => "A fabric needs a name."
        :color_field => "A color is # and six hexadecimal digits."
      }
    }
  }

  hints([("Enter", "keep"), ("Esc", "cancel")])
  if ui.is_pressed(:escape) { @editing = none }
}

fn with_field(cloth: Fabric, field: Field, typed: Str) -> Fabric? {
  match field {
    :name_field => if typed.is_empty() { none } else { Fabric { ..cloth, name: typed } }
    :color_field => Fabric { ..cloth, color: try Color.from_code(typed) }
  }
}
