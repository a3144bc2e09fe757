// Measures the printed block with a ruler, and sees if she's warned of just the sizes that don't
// suit it.
import ./block { Block, Grid }
import ./design { BlockSize, Design }
import ./helpers { Desk, back_tab, desk_for, open_cutting, right }
import ./printout
import ./random_blocks { Moves, edited_by }
import ./reading { Sheet, between, measure }
import ./samples { Sample }
import ./top { Top }

fn suits(sheet: Sheet, inches: F64) -> Bool {
  for patch in sheet.patches {
    for i, (x, y) in patch.corners {
      (next_x, next_y) = patch.corners[(i + 1) % patch.corners.size]
      eighths = F64(next_x - x).hypot(F64(next_y - y)) * inches / F64(sheet.grid) * 8.0
      if (x == next_x or y == next_y) and (eighths - eighths.round()).abs() > 1e-9 { return false }
    }
  }

  true
}

// Returns the printed warning, or "" if there's rightly none.
fn expect_the_right_warning(planned: Design) -> Text {
  sheet = Sheet.read(printout.text(planned))
  warnings = sheet.cautions.filter(line => line.contains("suit"))
  expect warnings.size == if suits(sheet, sheet.block_size) { 0 } else { 1 }
  [warning] = warnings else return ""

  half_inches = List.filled_by(69, i => 2.0 + F64(i) / 2.0)
  smaller = half_inches.last_where(size => size < sheet.block_size and suits(sheet, size))
  larger = half_inches.first_where(size => size > sheet.block_size and suits(sheet, size))
  expect measure(warning.cut_text(`" doesn't suit this block. Try `).0) == sheet.block_size
  expect between(warning, "Try ", `".`).split_text(`" or `).map(size => measure(size))
    == [smaller, larger].filter_map(size => size)
  warning
}

fn single_block(drafted: Block, block_size: BlockSize) -> Design {
  Design { ..Design.starter(), block: drafted, block_size, top: Top.laid_out(:straight, 1, 1, 0) }
}

test "the printout warns of each size that doesn't suit a sample, and offers the nearest that do" {
  _ = expect_the_right_warning(single_block(each(Sample.all).drafted(), 4 * each(4..=72)))
}

test "for any block on any grid, the printout warns just if its size doesn't suit" (
  grid: Grid,
  moves: Moves,
  block_size: BlockSize,
) {
  _ = expect_the_right_warning(single_block(edited_by(Block.plain(grid, 0), moves), block_size))
}

fn unwrapped(lines: [Str]) -> Text { lines.join(" ").words().list().join(" ") }

// The sidebar is the last 36 of the 80 columns.
fn sidebar(screen: Str) -> Text {
  rows = screen.lines().map(line => line.pad_end(80).char_list()[44..].map(c => "{c}").join(""))
  unwrapped(rows.map(row => row[..]))
}

fn expect_the_screens_to_agree(edit desk: Desk) {
  warning = expect_the_right_warning(desk.view.app.design.value)
  beside_block = sidebar(desk.press(""))
  list = unwrapped(desk.press(open_cutting).lines())
  _ = desk.press(back_tab.repeat(open_cutting.size))
  for shown in [beside_block, list] {
    expect shown.contains(warning) and shown.contains("suit") == not warning.is_empty()
  }

  expect beside_block.contains(desk.view.app.pattern.value.verdict())
  expect beside_block.contains("choose a patch") and beside_block.contains("n new block")
}

table Change | keys: Str {
  grow       | "+"
  shrink     | "-"
  cut        | "c" + right + "\r"
  join       | "j\r"
  regrid     | "g"
  restart    | "n\r"
  undo       | "u"
  redo       | "U"
}

type Changes = List<Change> where it.size <= 8

test "the screens give the printed warning in full at 80 × 24, after every change, undo and redo" (
  start: Sample,
  block_size: BlockSize,
  changes: Changes,
) {
  var desk = desk_for(single_block(start.drafted(), block_size))
  expect_the_screens_to_agree(edit desk)
  for change in changes {
    _ = desk.press(change.keys)
    expect_the_screens_to_agree(edit desk)
  }
}

test "there's room for the longest warning, with an inset and a save that failed" {
  var desk = desk_for(single_block(Sample.bright_hopes.drafted(), 35 * 8 + 1))
  desk.view.save_problem = "Not saved: the disk is full"
  expect desk.press("").contains("doesn't suit")
  expect_the_screens_to_agree(edit desk)
}
