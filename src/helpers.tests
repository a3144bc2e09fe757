// What many tests share: the keys' names, ways to make blocks and designs, and a Desk, which runs
// the whole view with no terminal.
import extra/term_ui as ui
import extra/tui { Frame }
import ./block { Block, FabricId, Grid, Patch }
import ./design { Design }
import ./drafting
import ./fabric { Color, UsableWidth }
import ./finishing { Accent, Band }
import ./geometry { Polygon }
import ./picture
import ./printout
import ./reading
import ./samples { Sample }
import ./top { Layout, Span, Top }
import ./view { View }

// Every key that has a code is here but Enter, which nearly always ends some typing, as in "w34\r".
pub const up = "\x1b[A"
pub const down = "\x1b[B"
pub const right = "\x1b[C"
pub const left = "\x1b[D"
pub const page_down = "\x1b[6~"
pub const end_key = "\x1b[F"
pub const tab = "\t"
pub const back_tab = "\x1b[Z"
pub const escape = "\x1b"
pub const ctrl_c = "\x03"

// These start from the first screen.
pub const open_top = "\t"
pub const open_finishing = "\t\t"
pub const open_cutting = "\t\t\t"
pub const open_sewing = "\t\t\t\t"
pub const open_fabrics = back_tab

// The blocks along a side of a generated top.
pub type Few = Int where 1 <= it <= 4

pub fn patches_of(outlines: [Polygon], fabric: FabricId = 0) -> List<Patch> {
  outlines.map(outline => Patch { outline, fabric })
}

pub fn block_of(grid: Grid, outlines: [Polygon], fabric: FabricId = 0) -> Block {
  Block.of(grid, patches_of(outlines, fabric))
}

// Returns the block after that cut from the patch's menu, at each place that the cut can slide to.
pub fn cut_by_title(drafted: Block, patch: Size, title: Str) -> List<Block> {
  choice = drafting.cuts(drafted, patch).first_where(cut => cut.title == title)
    else panic("the patch has no cut called {title}")
  choice.edits.map(made => drafted.replaced(made.removed, made.added))
}

// A new design with 2" Teal sashing and Chambray cornerstones.
pub fn sashed(columns: Span, rows: Span) -> Design {
  var planned = unfinished(columns, rows)
  planned.finishing.sashing = Band { is_on: true, fabric: 4 }
  planned.finishing.cornerstones = Accent { is_on: true, fabric: 5 }
  planned
}

// The same, with a 1½" Sage inner border and a 5½" Plum outer border.
pub fn bordered(columns: Span, rows: Span) -> Design {
  var planned = sashed(columns, rows)
  planned.finishing.inner_border = Band { is_on: true, fabric: 6, width: 12 }
  planned.finishing.outer_border = Band { is_on: true, fabric: 7, width: 44 }
  planned
}

pub fn unfinished(columns: Span, rows: Span) -> Design {
  Design { ..Design.starter(), top: Design.starter().top.resized(columns, rows) }
}

pub fn three_by_two(sample: Sample, layout: Layout) -> Design {
  Design { ..Design.starter(), block: sample.drafted(), top: Top.laid_out(layout, 3, 2, 0) }
}

pub fn with_width(take planned: Design, id: FabricId, inches: Int) -> Design {
  var changed = planned
  changed.fabrics[id].usable = inches * 8
  changed
}

pub type Widths = [UsableWidth; 8]

pub fn with_widths(take planned: Design, widths: Widths) -> Design {
  var changed = planned
  for id, usable in widths { changed.fabrics[id].usable = usable }
  changed
}

// Returns the fabric's yardage in the printed list and then the lines below it, or nothing if it
// isn't listed.
pub fn listed_under(planned: Design, id: FabricId) -> List<Text> {
  list = copy reading.between(printout.text(planned), "CUTTING LIST\n", "\n\nSEWING THE BLOCK")
  (_, some(rest)) = list.cut_text("(fabric {id + 1}): ") else return []
  rest.cut_text("\n\n").0.lines().map(line => copy line.trim())
}

pub type Desk { pub view: View, pub session: ui.Session }

pub fn desk_with(sample: Sample) -> Desk {
  desk_for(Design { ..Design.starter(), block: sample.drafted() })
}

pub fn desk_for(take opened: Design) -> Desk {
  Desk { view: View.new(opened), session: ui.Session.new((80, 24)) }
}

pub fn Desk.render(edit self) -> Frame {
  @session.render((edit provider) => with ui.View = edit provider { @view.show() })
}

// Returns the text on the screen after the keys.
pub fn Desk.press(edit self, keys: Str) -> Text {
  @session.send_keys(keys, uses_alt: false)
  @render().text()
}

// Counts the pixels of one color. At 80 columns, a screen's picture has the first 43.
pub fn pixels_of(color: Color, frame: Frame, columns: Size = 43) -> Int {
  wanted = picture.on_terminal(color)
  var count = 0
  for row in frame.runs() {
    var column = 0
    for run in row {
      for glyph in run.text.chars {
        inked = match glyph {
          '█' => 2
          '▀' | '▄' => 1
          else => 0
        }

        if column < columns and run.style.color == wanted { count += inked }
        if column < columns and run.style.background == wanted { count += 2 - inked }
        column += 1
      }
    }
  }

  count
}
