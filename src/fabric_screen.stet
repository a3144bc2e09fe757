// The screen on which the quilter names her fabrics, matches their colors and gives their widths.
import extra/term_ui as ui
import extra/tui { Frame, Run }
import ./app { App }
import ./block { FabricId, fabric_count }
import ./block_picture
import ./fabric { Color, Fabric, UsableWidth }
import ./inches
import ./widgets { heading_style, hints, muted_style }

table Field   | prompt: Str {
  name_field  | "Name"
  color_field | "Color, as in #2f4b8a"
  width_field | "Usable width, in inches"
}

// The widths have a column of their own, so that a long name can't push one off the screen.
const width_column = 4

pub type FabricScreen { selected: FabricId = 0, editing: Field? = none, typed: Text = "" }

pub fn FabricScreen.new() -> FabricScreen { FabricScreen {} }

pub fn FabricScreen.is_busy(self) -> Bool { @editing is not none }

pub fn FabricScreen.show(edit self, edit state: App) {
  shown = copy state.design
  widgets.picture_with_sidebar(
    (edit frame) => block_picture
      .draw(shown.block, frame, (_, patch) => shown.value.color(patch.fabric))
      .show(edit frame),
    () => {
      ui.label("Your fabrics", style: heading_style)
      for id, cloth in shown.fabrics {
        marker = Run { text: if id == @selected { "> " } else { "  " } }
        code = Run { text: " {cloth.color.code()}", style: muted_style }
        runs = [marker] + widgets.fabric_runs(id, cloth) + [code]
        ui.row(() => {
          ui.styled_text(runs, wraps: false, width: :fixed(widgets.sidebar_width))
          ui.label(inches.text(cloth.usable), align: :right, width: :fixed(width_column))
        })
      }

      ui.spacer()
      if @editing is some(field) { @edit_field(edit state, field) } else { @browse(edit state) }
    },
    width: widgets.sidebar_width + width_column,
  )
}

fn FabricScreen.browse(edit self, edit state: App) {
  hints([("↑↓", "choose"), ("←→", "try other colors")])
  hints([("n", "name it"), ("#", "type its color")])
  hints([("w", "set its usable width")])
  if widgets.pressed_fabric() is some(id) { @selected = id }
  if widgets.pressed_arrow() is some(toward) {
    @selected = (@selected + toward.y).floor_mod(fabric_count)
    if toward.x != 0 {
      state.set_fabric(@selected, state.design.fabrics[@selected].next_swatch(toward.x))
    }
  }

  if ui.is_pressed(:char('n')) { (@editing, @typed) = (:name_field, "") }
  if ui.is_pressed(:char('#')) { (@editing, @typed) = (:color_field, "#") }
  if ui.is_pressed(:char('w')) { (@editing, @typed) = (:width_field, "") }
}

fn FabricScreen.edit_field(edit self, edit state: App, field: Field) {
  ui.label(field.prompt, style: heading_style)
  if ui.text_input("field", edit @typed) {
    changed = with_field(state.design.fabrics[@selected], field, @typed.trim())
    if changed is some(cloth) {
      state.set_fabric(@selected, cloth)
      @editing = none
    } else {
      state.refuse(match field {
        :name_field => "A fabric needs a name."
        :color_field => "A color is # and six hexadecimal digits."
        :width_field => "A width is a whole number of inches, from 18 to 60."
      })
    }
  }

  hints([("Enter", "keep"), ("Esc", "cancel")])
  if ui.is_pressed(:escape) { @editing = none }
}

fn with_field(cloth: Fabric, field: Field, typed: Str) -> Fabric? {
  match field {
    :name_field => if typed.is_empty() { none } else { Fabric { ..cloth, name: typed } }
    :color_field => Fabric { ..cloth, color: try Color.from_code(typed) }
    :width_field => {
      eighths = try typed.parse_digits(10)?.checked_mul(inches.per_inch)
      Fabric { ..cloth, usable: try UsableWidth.of(eighths) }
    }
  }
}
