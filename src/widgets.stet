// Parts that several screens share.
import extra/term_ui as ui
import extra/tui { Frame, Run, Style }
import ./block { FabricId, fabric_count }
import ./design { Design }
import ./direction { Direction }
import ./fabric { Fabric, rgb }
import ./pattern { Pattern }
import ./picture

pub const highlight = rgb(0x00e5ff)
pub const heading_style = Style { bold: true }
pub const muted_style = Style { dim: true }
pub const warning_style = Style { color: :red, bold: true }

pub const sidebar_width = 36

pub fn picture_with_sidebar(draw: fn(edit Frame), sidebar: fn(), width: Size = sidebar_width) {
  ui.row(height: :fill, gap: 1, () => {
    ui.canvas(draw: draw)
    ui.column(width: :fixed(width), height: :fill, children: sidebar)
  })
}

// A row of keys, each followed by what it does.
pub fn hints(keys: [(Str, Str)]) {
  var runs = List<Run>()
  for (key, action) in keys {
    runs.push(Run {
      text: if runs.is_empty() { key } else { "  {key}" },
      style: Style { color: :cyan },
    })

    runs.push(Run { text: " {action}" })
  }

  ui.styled_text(runs, wraps: false)
}

pub fn verdict(worked_out: Pattern) {
  ui.label(
    worked_out.verdict(),
    style: if worked_out.needs_inset() { warning_style } else { Style { color: :green } },
  )
}

pub fn size_and_bed(shown: Design) {
  bed = if shown.largest_bed() is some(covered) { ", {covered.title} size" } else { "" }
  ui.label("{shown.finished_size()}{bed}", style: heading_style)
}

pub fn fabric_runs(id: FabricId, cloth: Fabric) -> List<Run> {
  [
    Run { text: "{id + 1} " },
    Run { text: "  ", style: Style { background: picture.on_terminal(cloth.color) } },
    Run { text: " {cloth.name}" },
  ]
}

// Lists the fabrics by the keys that choose them.
pub fn palette(shown: Design) {
  half = fabric_count / 2
  for row in 0..half {
    ui.row(
      () => for id in [row, row + half] {
        ui.styled_text(fabric_runs(id, shown.fabrics[id]), wraps: false, width: :percent(50))
      }
    )
  }
}

pub fn pressed_fabric() -> FabricId? {
  for id in 0..fabric_count {
    if ui.is_pressed(:char(Char(u8(Int('1') + id)))) { return id }
  }

  none
}

pub fn pressed_arrow() -> Direction? {
  if ui.is_pressed(:left) { return :left }
  if ui.is_pressed(:right) { return :right }
  if ui.is_pressed(:up) { return :up }
  if ui.is_pressed(:down) { return :down }
  none
}
