// Pictures for the terminal. Each cell shows two pixels, one above the other, so they're square.
// All positions here are in pixels.
import extra/tui { Frame, Style }
import ./fabric { Color }

pub type Pixel = blank | cloth(Color) | thread(Color)
type Label { column: Int, row: Int, text: Text, style: Style }

pub type Picture {
  pub readonly width: Size,
  pub readonly height: Size,
  pixels: List<Pixel>,
  labels: List<Label> = [],
}

pub fn Picture.new(width: Size, height: Size) -> Picture {
  Picture { width, height, pixels: List.filled(width * height, Pixel.blank) }
}

// Anything outside the picture is clipped.
fn Picture.set(edit self, x: Int, y: Int, pixel: Pixel) {
  if 0 <= x < @width and 0 <= y < @height { @pixels[y * @width + x] = pixel }
}

pub fn Picture.at(self, x: Int, y: Int) -> Pixel {
  if 0 <= x < @width and 0 <= y < @height { @pixels[y * @width + x] } else { :blank }
}

pub fn nearest(position: F64) -> Int {
  position.round().to_int() else panic("a position is finite")
}

pub fn Picture.dye(edit self, x: Int, y: Int, color: Color) { @set(x, y, :cloth(color)) }

pub fn Picture.stitch(edit self, a: (Int, Int), b: (Int, Int), color: Color) {
  // A seam is drawn for the patches on both sides, and has to get the same pixels each time.
  ((from_x, from_y), (to_x, to_y)) = if a < b { (a, b) } else { (b, a) }
  steps = max(max(to_x - from_x, (to_y - from_y).abs()), 1)
  for step in 0..=steps {
    along = F64(step) / F64(steps)
    x = from_x + nearest(F64(to_x - from_x) * along)
    y = from_y + nearest(F64(to_y - from_y) * along)
    @set(x, y, :thread(color))
  }
}

// Writes on the cloth at this position, unless that would hide a seam.
pub fn Picture.label(edit self, position: (F64, F64), text: Str) {
  (column, row) = @cell_for(position, text)
  :cloth(color) = @at(column, 2 * row) else return
  for x in column..column + text.char_count() {
    if @at(x, 2 * row) != :cloth(color) or @at(x, 2 * row + 1) != :cloth(color) { return }
  }

  ink = fabric.rgb(if color.is_light() { 0x000000 } else { 0xffffff })
  style = Style { color: on_terminal(ink), background: on_terminal(color) }
  @labels.push(Label { column, row, text, style })
}

// Writes at this position whatever is there, in a way that shows even without color.
pub fn Picture.flag(edit self, position: (F64, F64), text: Str, color: Color) {
  (column, row) = @cell_for(position, text)
  style = Style { color: on_terminal(color), background: :black, bold: true, reverse: true }
  @labels.push(Label { column, row, text, style })
}

fn Picture.cell_for(self, position: (F64, F64), text: Str) -> (Int, Int) {
  (x, y) = position
  (nearest(x) - text.char_count() / 2, nearest((y - 0.5) / 2.0))
}

pub fn on_terminal(color: Color) -> tui.Color { :rgb(color.red, color.green, color.blue) }

fn Pixel.shade(self) -> tui.Color {
  match self {
    :blank => :usual
    :cloth(color) | :thread(color) => on_terminal(color)
  }
}

// Thread is always the glyph and never its background, so seams show on a terminal without color.
fn cell(upper: Pixel, lower: Pixel) -> (Str, Style) {
  if upper == lower {
    return if upper is :thread(_) {
      ("█", Style { color: upper.shade() })
    } else {
      (" ", Style { background: upper.shade() })
    }
  }

  if upper is :blank or (lower is :thread(_) and upper is not :thread(_)) {
    return ("▄", Style { color: lower.shade(), background: upper.shade() })
  }

  ("▀", Style { color: upper.shade(), background: lower.shade() })
}

// Draws the picture in the middle of the frame.
pub fn Picture.show(self, edit frame: Frame) {
  rows = @height.ceil_div(2)
  (left, top) = ((frame.columns - @width) / 2, (frame.rows - rows) / 2)
  for row in 0..rows {
    for column in 0..@width {
      (glyph, style) = cell(@at(column, 2 * row), @at(column, 2 * row + 1))
      frame.put(left + column, top + row, glyph, style)
    }
  }

  for label in @labels {
    frame.put(left + label.column, top + label.row, label.text, label.style)
  }
}
