import ./block { FabricId }
import ./design { BlockSize }
import ./fabric { UsableWidth }
import ./finishing { Finishing }
import ./helpers {
  Widths, bordered, cut_by_title, desk_with, down, listed_under, open_fabrics, right, sashed,
  unfinished, with_width, with_widths,
}
import ./random_blocks { Moves, drafted_by }
import ./reading { Sheet, bias_note, trim_note }
import ./samples { Sample }
import ./top { Top }

test "the printout has the block, the top, the cuts and the steps" {
  planned = Design {
    ..Design.starter(),
    block: Sample.bright_hopes.drafted(),
    top: Top.laid_out(:kaleidoscope, 2, 2, 0),
  }

  lines = text(planned).lines()
  expect lines.has(
    each(
      `12" square. Needs inset seams, at each ! mark.`,
      "  D   Cheddar (fabric 4): (3, 3) (9, 3) (9, 9) (3, 9)",
      "  ↑  ↑′",
      "  ↓′ ↓",
      "Cheddar (fabric 4): ¼ yd",
      "  16 rectangles for A, B, C, E",
      "Make 2 blocks and 2 mirrored. [3] is what step 3 made.",
      "  1. Inset seams: set in A, B, C, D, E",
      `  2. Row 1: join 2 squares, left to right (12")`,
      `  4. Join 2 rows, top to bottom (24")`,
    )
  )
}

fn top_steps(planned: Design) -> List<Text> {
  reading.after(text(planned), "SEWING THE TOP\n").lines().map(line => copy line)
}

test "the steps of each row share a line, and so do those that join the rows" {
  lines = top_steps(Design.starter())
  expect lines.size == 9 and lines[0] == `  10-14. Row 1: join 6 squares, left to right (12")`
  expect lines[8] == `  50-56. Join 8 rows, top to bottom (72")`
}

test "sashing has steps of its own, and fewer without cornerstones" {
  var planned = sashed(6, 8)
  expect top_steps(planned).last()
    == `  160-173. Join 8 rows and 7 sashing rows, top to bottom (82")`
  planned.finishing.toggle(:cornerstones)
  expect top_steps(planned).last()
    == `  90-103. Join 8 rows and 7 sashing rows, top to bottom (82")`
  expect top_steps(sashed(1, 3)) == [`  10-13. Join 3 rows and 2 sashing rows, top to bottom (12")`]
}

test "the borders go on last, inner first" {
  lines = top_steps(bordered(6, 6))
  expect lines[..2] == [
    `  10-19. Row 1: join 6 squares and 5 sashing strips, left to right (12")`,
    `  20-29. Sashing row 1: join 6 sashing strips and 5 cornerstones, left to right (2")`,
  ]
  expect lines[11..] == [
    `  120-129. Join 6 rows and 5 sashing rows, top to bottom (82")`,
    `  130. Sew on the left inner border (82")`,
    `  131. Sew on the right inner border (82")`,
    `  132. Sew on the top inner border (85")`,
    `  133. Sew on the bottom inner border (85")`,
    `  134. Sew on the left outer border (85")`,
    `  135. Sew on the right outer border (85")`,
    `  136. Sew on the top outer border (96")`,
    `  137. Sew on the bottom outer border (96")`,
  ]
}

test "the map names each part's width and fabric" {
  var planned = bordered(6, 6)
  planned.top.put(0, 0, none)
  expect Sheet.read(text(planned)).key == [
    "Plain squares: Cream (fabric 1)",
    `Sashing: 2" wide, Teal (fabric 5)`,
    `Cornerstones: 2" square, Chambray (fabric 6)`,
    `Inner border: 1½" wide, Sage (fabric 7)`,
    `Outer border: 5½" wide, Plum (fabric 8)`,
  ]
}

test "a part that has no pieces changes nothing" {
  var planned = Design.starter()
  planned.finishing.toggle(:cornerstones)
  expect text(planned) == text(Design.starter())
  expect text(sashed(1, 1)) == text(unfinished(1, 1))
  expect top_steps(sashed(1, 1)) == ["  There's nothing to sew."]
}

test "backing ends the list" {
  var planned = Design.starter()
  planned.finishing.toggle(:backing)
  expect reading.between(text(planned), "\n\nBacking", "\n\nSEWING THE BLOCK").lines() == [
    ": 7 yd",
    `  Cut 3 panels 80" long, and join them with ½" seams.`,
    `  Backing and batting are 80" × 104".`,
  ]
}

test "backing reaches past the borders" {
  var planned = unfinished(5, 7)
  planned.finishing.outer_border = bordered(5, 7).finishing.outer_border
  planned.finishing.toggle(:backing)
  expect text(planned).contains("Backing: 6⅛ yd\n  Cut 2 panels 103\" long")
}

test "binding and backing add no size or steps, but the list is no longer for the top alone" {
  (has_binding, has_backing) = (each(false, true), each(false, true))
  var planned = bordered(6, 6)
  (planned.finishing.binding.is_on, planned.finishing.has_backing) = (has_binding, has_backing)
  expect text(planned).contains("for the top alone") == not (has_binding or has_backing)
  expect Sheet.read(text(planned)).top_size == (96.0, 96.0)
  expect top_steps(planned) == top_steps(bordered(6, 6))
}

test "a fabric that isn't 40\" says so, and so does the list's opening" {
  printed = text(with_width(Design.starter(), 0, 34))
  expect printed.lines().has(
    each(
      `Sizes include ¼" seam allowances. Yardage is for the top alone, from fabric with 40" usable unless marked.`,
      `Cream (fabric 1): 3½ yd, with 34" usable`,
      `    Cut 144 at 4⅞" × 4⅞", from 24 strips 4⅞" wide.`,
      "Indigo (fabric 2): 3⅛ yd",
      "Turkey red (fabric 3): ⅞ yd",
      "Cheddar (fabric 4): ½ yd",
    )
  )
}

test "the width of a fabric that isn't on the list changes nothing" {
  expect text(with_width(Design.starter(), 6, 54)) == text(Design.starter())
  expect text(Design.starter()).contains("from fabric with 40\" usable.\n")
}

test "one fabric's width changes nothing but its own cutting" (
  start: Sample,
  moves: Moves,
  block_size: BlockSize,
  chosen: Finishing,
  widths: Widths,
  id: FabricId,
  usable: UsableWidth,
) {
  planned = Design {
    ..unfinished(3, 2),
    block: drafted_by(start, moves),
    block_size,
    finishing: chosen,
  }

  before = with_widths(planned, widths)
  expect apart_from_cutting(id, text(with_width(before, id, usable / 8)))
    == apart_from_cutting(id, text(before))
}

// Leaves out one fabric's part of the cutting list, and the list's opening, which speaks for all.
fn apart_from_cutting(id: FabricId, printed: Str) -> List<Text> {
  heading = "{Design.starter().fabrics[id].name} (fabric {id + 1}): "
  printed.split_text("\n\n")
    .filter(
      paragraph => not paragraph.starts_with(heading) and not paragraph.starts_with("CUTTING LIST")
    )
    .map(paragraph => copy paragraph)
}

test "binding goes by its fabric's width, and backing doesn't" {
  (inches, strips, yards) = each((54, 7, "⅝"), (18, 23, "1¾"))
  var planned = with_width(Design.starter(), 7, inches)
  planned.finishing.binding = finishing.Accent { is_on: true, fabric: 7 }
  planned.finishing.toggle(:backing)
  expect reading.after(text(planned), "\n\nPlum").lines()[..5] == [
    " (fabric 8): {yards} yd, with {inches}\" usable",
    `  Binding, 346" long`,
    "    Cut {strips} strips 2½\" wide, and join them on the diagonal.",
    "",
    "Backing: 7 yd",
  ]
}

test "a fabric that's too narrow for a patch is warned of, and listed at the least that will do" {
  var planned = Design { ..Design.starter(), block: Sample.blank.drafted(), block_size: 20 * 8 }
  planned.finishing.binding = finishing.Accent { is_on: true, fabric: 0 }
  (inches, wide_enough) = (each(18, 20), text(with_width(planned, 0, 21)))
  expect Sheet.read(wide_enough).cautions.is_empty()
  expect wide_enough.contains(`Cream (fabric 1): 31 yd, with 21" usable`)

  warning = "Cream (fabric 1) is too narrow: it has {inches}\" usable, and a patch needs 21\". It's listed as if it were that wide."
  expect text(with_width(planned, 0, inches))
    == wide_enough.replace("of patch A.\n", "of patch A.\n{warning}\n")
}

test "a patch that's cut just as wide as its fabric fits" {
  planned = Design { ..Design.starter(), block: Sample.blank.drafted(), block_size: 17 * 8 + 4 }
  printed = text(with_width(planned, 0, 18))
  expect printed.contains(`Cut 48 at 18" × 18", from 48 strips 18" wide.`)
  expect not printed.contains("too narrow")
}

// A new design whose blank block is cut once, with Cream at this width. Both sizes are in inches.
fn cut_into(title: Str, size: Int, usable: Int) -> Design {
  drafted = cut_by_title(Sample.blank.drafted(), 0, title)[0]
  with_width(Design { ..Design.starter(), block: drafted, block_size: size * 8 }, 0, usable)
}

fn cautions(planned: Design) -> List<Text> { Sheet.read(text(planned)).cautions }

test "a right triangle whose square doesn't fit gets a template, on its long side" {
  planned = cut_into("Four triangles", 30, usable: 20)
  expect cautions(planned) == []
  expect listed_under(planned, 0) == [
    `170⅞ yd, with 20" usable`,
    "192 template triangles for A, B, C, D",
    `Cut 192 at 30½" × 15½", from 192 strips 30½" wide.`,
    `Template: base 30.00", height 15.00", peak 15.00" from the left.`,
    `Add ¼" all around, and blunt the tips.`,
    bias_note,
  ]
}

test "and is half of a square wherever that fits" {
  (size, usable, yards, side) = each((30, 23, 62, `22⅛"`), (20, 21, 42, `15"`))
  lines = listed_under(cut_into("Four triangles", size, usable), 0)
  expect lines[0] == "{yards} yd, with {usable}\" usable"
  expect lines[2].starts_with("Cut 96 at {side} × {side},")
  expect not lines.any(line => line.contains("bias"))
}

test "a half-rectangle that fits its fabric neither way gets a template too" {
  var desk = desk_with(:birds)
  _ = desk.press("n\r" + "+".repeat(48) + "c" + right + right + "\rc" + down + down + "\r")
  _ = desk.press(open_fabrics + "w22\r")
  planned = desk.view.app.design.value
  expect not cautions(planned).any(line => line.contains("too narrow"))
  expect listed_under(planned, 0)[..6] == [
    `174 yd, with 22" usable`,
    "96 template triangles for A, B",
    `Cut 96 at 43⅞" × 20½", from 96 strips 43⅞" wide.`,
    `Template: base 43.27", height 19.97", peak 13.31" from the left.`,
    `Add ¼" all around, and blunt the tips.`,
    bias_note,
  ]
}

test "a fabric is too narrow for a triangle only if even its template doesn't fit" {
  birds = Design { ..Design.starter(), block_size: 36 * 8 }
  expect cautions(with_width(birds, 1, 34)) == []
  expect cautions(with_width(birds, 1, 25)) == [
    `Indigo (fabric 2) is too narrow: it has 25" usable, and a patch needs 26". It's listed as if it were that wide.`,
  ]
  for (hers, listed) in [(34, 34), (25, 26)] {
    expect listed_under(with_width(birds, 1, hers), 1)[..4] == [
      "72⅛ yd, with {listed}\" usable",
      "48 template triangles for E",
      `Cut 48 at 51½" × 26", from 48 strips 51½" wide.`,
      `Template: base 50.91", height 25.46", peak 25.46" from the left.`,
    ]
  }

  expect listed_under(with_width(birds, 1, 37), 1)[..3] == [
    `25⅞ yd, with 37" usable`,
    "48 half-square triangles for E",
    `Cut 24 at 36⅞" × 36⅞", from 24 strips 36⅞" wide.`,
  ]
}

test "a template that doesn't fit on its odd side stands on its longest" {
  planned = cut_into("Peak (flying geese)", 20, usable: 19)
  lines = listed_under(planned, 0)
  expect cautions(planned) == [trim_note] and lines[0] == `62 yd, with 19" usable`
  expect lines[2..5] == [
    `Cut 48 at 22⅞" × 18½", from 48 strips 22⅞" wide.`,
    `Template: base 22.36", height 17.89", peak 13.42" from the left.`,
    `Add ¼" all around, and blunt the tips.`,
  ]
  expect lines[5..] == listed_under(with_width(planned, 0, 21), 0)[5..]
}

test "a square that's wider than its fabric is never pieced" {
  blank = Design { ..Design.starter(), block: Sample.blank.drafted(), block_size: 20 * 8 }
  planned = with_width(blank, 0, 18)
  expect cautions(planned) is [warning] and warning.contains(`a patch needs 21"`)
  expect listed_under(planned, 0)[0] == `28¾ yd, with 21" usable`
}

test "a fabric's name can't send codes to the terminal" {
  var planned = Design.starter()
  planned.fabrics[0].name = "\x1b[2J"
  expect not text(planned).contains("\x1b")
}
