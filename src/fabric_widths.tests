// What a fabric's width does to the cutting list: its strips, how a large triangle is cut, and the
// warning that it's too narrow.
import ./block { Block, FabricId }
import ./design { BlockSize, Design }
import ./fabric { UsableWidth }
import ./finishing { Accent, Finishing }
import ./geometry { polygon }
import ./helpers {
  Widths, cut_by_title, desk_with, down, listed_under, open_fabrics, patches_of, right,
  three_by_two, unfinished, with_width, with_widths,
}
import ./printout
import ./random_blocks { Moves, drafted_by }
import ./reading { Sheet, bias_note, trim_note }
import ./samples { Sample }

test "a fabric that isn't 40\" says so, and so does the list's opening" {
  printed = printout.text(with_width(Design.starter(), 0, 34))
  expect printed.lines().has(
    each(
      `Sizes include ¼" seam allowances. Yardage is for the top alone, from fabric with 40" usable unless marked.`,
      `Cream (fabric 1): 3½ yd, with 34" usable`,
      `    Cut 144 at 4⅞" × 4⅞", from 24 strips 4⅞" wide.`,
      "Indigo (fabric 2): 3⅛ yd",
      "Turkey red (fabric 3): ⅞ yd",
      "Cheddar (fabric 4): ½ yd",
    )
  )
}

test "the width of a fabric that isn't on the list changes nothing" {
  expect printout.text(with_width(Design.starter(), 6, 54)) == printout.text(Design.starter())
  expect printout.text(Design.starter()).contains("from fabric with 40\" usable.\n")
}

test "one fabric's width changes nothing but its own cutting" (
  start: Sample,
  moves: Moves,
  block_size: BlockSize,
  chosen: Finishing,
  widths: Widths,
  id: FabricId,
  usable: UsableWidth,
) {
  planned = Design {
    ..unfinished(3, 2),
    block: drafted_by(start, moves),
    block_size,
    finishing: chosen,
  }

  before = with_widths(planned, widths)
  expect apart_from_cutting(id, printout.text(with_width(before, id, usable / 8)))
    == apart_from_cutting(id, printout.text(before))
}

// Leaves out one fabric's part of the cutting list, and the list's opening, which speaks for all.
fn apart_from_cutting(id: FabricId, printed: Str) -> List<Text> {
  heading = "{Design.starter().fabrics[id].name} (fabric {id + 1}): "
  printed.split_text("\n\n")
    .filter(
      paragraph => not paragraph.starts_with(heading) and not paragraph.starts_with("CUTTING LIST")
    )
    .map(paragraph => copy paragraph)
}

test "a wider fabric gives more to a strip, once another one fits" {
  at_51 = listed_under(with_width(Design.starter(), 1, 51), 1)
  expect at_51[2] == `Cut 24 at 12⅞" × 12⅞", from 8 strips 12⅞" wide.`
  expect at_51[0] == `3⅛ yd, with 51" usable`

  at_52 = listed_under(with_width(Design.starter(), 1, 52), 1)
  expect at_52[2] == `Cut 24 at 12⅞" × 12⅞", from 6 strips 12⅞" wide.`
  expect at_52[0] == `2⅜ yd, with 52" usable`
}

// A new design whose blank block is cut once, with Cream at this width. Both sizes are in inches.
fn cut_into(title: Str, size: Int, usable: Int) -> Design {
  drafted = cut_by_title(Sample.blank.drafted(), 0, title)[0]
  with_width(Design { ..Design.starter(), block: drafted, block_size: size * 8 }, 0, usable)
}

fn cautions(planned: Design) -> List<Text> { Sheet.read(printout.text(planned)).cautions }

test "a triangle is cut from half of a square, if one to quarter would be wider than the bolt" {
  outlines = [
    polygon([(0, 0), (7, 1), (6, 8)]),
    polygon([(0, 0), (6, 8), (0, 8)]),
    polygon([(0, 0), (8, 0), (7, 1)]),
    polygon([(8, 0), (8, 8), (7, 1)]),
    polygon([(7, 1), (8, 8), (6, 8)]),
  ]
  var patches = patches_of(outlines)
  patches[0].fabric = 1
  tilted = Design {
    ..three_by_two(:blank, :straight),
    block: Block.of(8, patches),
    block_size: 36 * 8,
  }

  expect listed_under(tilted, 1)[1..3]
    == ["6 half-square triangles for B", `Cut 3 at 32¾" × 32¾", from 3 strips 32¾" wide.`]
}

test "a right triangle gets no template wherever a square to halve fits" {
  (size, usable, yards, side) = each((30, 23, 62, `22⅛"`), (20, 21, 42, `15"`))
  lines = listed_under(cut_into("Four triangles", size, usable), 0)
  expect lines[0] == "{yards} yd, with {usable}\" usable"
  expect lines[2].starts_with("Cut 96 at {side} × {side},")
  expect not lines.any(line => line.contains("bias"))
}

test "a right triangle whose square doesn't fit gets a template, on its long side" {
  planned = cut_into("Four triangles", 30, usable: 20)
  expect cautions(planned) == []
  expect listed_under(planned, 0) == [
    `170⅞ yd, with 20" usable`,
    "192 template triangles for A, B, C, D",
    `Cut 192 at 30½" × 15½", from 192 strips 30½" wide.`,
    `Template: base 30.00", height 15.00", peak 15.00" from the left.`,
    `Add ¼" all around, and blunt the tips.`,
    bias_note,
  ]
}

test "a half-rectangle that fits its fabric neither way gets a template too" {
  var desk = desk_with(:birds)
  _ = desk.press("n\r" + "+".repeat(48) + "c" + right + right + "\rc" + down + down + "\r")
  _ = desk.press(open_fabrics + "w22\r")
  planned = desk.view.app.design.value
  expect not cautions(planned).any(line => line.contains("too narrow"))
  expect listed_under(planned, 0)[..6] == [
    `174 yd, with 22" usable`,
    "96 template triangles for A, B",
    `Cut 96 at 43⅞" × 20½", from 96 strips 43⅞" wide.`,
    `Template: base 43.27", height 19.97", peak 13.31" from the left.`,
    `Add ¼" all around, and blunt the tips.`,
    bias_note,
  ]
}

test "a template that doesn't fit on its odd side stands on its longest" {
  planned = cut_into("Peak (flying geese)", 20, usable: 19)
  lines = listed_under(planned, 0)
  expect cautions(planned) == [trim_note] and lines[0] == `62 yd, with 19" usable`
  expect lines[2..5] == [
    `Cut 48 at 22⅞" × 18½", from 48 strips 22⅞" wide.`,
    `Template: base 22.36", height 17.89", peak 13.42" from the left.`,
    `Add ¼" all around, and blunt the tips.`,
  ]
  expect lines[5..] == listed_under(with_width(planned, 0, 21), 0)[5..]
}

test "a patch that's cut just as wide as its fabric fits" {
  planned = Design { ..Design.starter(), block: Sample.blank.drafted(), block_size: 17 * 8 + 4 }
  printed = printout.text(with_width(planned, 0, 18))
  expect printed.contains(`Cut 48 at 18" × 18", from 48 strips 18" wide.`)
  expect not printed.contains("too narrow")
}

test "a fabric that's too narrow for a patch is warned of, and listed at the least that will do" {
  var planned = Design { ..Design.starter(), block: Sample.blank.drafted(), block_size: 20 * 8 }
  planned.finishing.binding = Accent { is_on: true, fabric: 0 }
  (inches, wide_enough) = (each(18, 20), printout.text(with_width(planned, 0, 21)))
  expect Sheet.read(wide_enough).cautions.is_empty()
  expect wide_enough.contains(`Cream (fabric 1): 31 yd, with 21" usable`)

  warning = "Cream (fabric 1) is too narrow: it has {inches}\" usable, and a patch needs 21\". It's listed as if it were that wide."
  expect printout.text(with_width(planned, 0, inches))
    == wide_enough.replace("of patch A.\n", "of patch A.\n{warning}\n")
}

test "a square that's wider than its fabric is never pieced" {
  blank = Design { ..Design.starter(), block: Sample.blank.drafted(), block_size: 20 * 8 }
  planned = with_width(blank, 0, 18)
  expect cautions(planned) is [warning] and warning.contains(`a patch needs 21"`)
  expect listed_under(planned, 0)[0] == `28¾ yd, with 21" usable`
}

test "a fabric is too narrow for a triangle only if even its template doesn't fit" {
  birds = Design { ..Design.starter(), block_size: 36 * 8 }
  expect cautions(with_width(birds, 1, 34)) == []
  expect cautions(with_width(birds, 1, 25)) == [
    `Indigo (fabric 2) is too narrow: it has 25" usable, and a patch needs 26". It's listed as if it were that wide.`,
  ]
  for (hers, listed) in [(34, 34), (25, 26)] {
    expect listed_under(with_width(birds, 1, hers), 1)[..4] == [
      "72⅛ yd, with {listed}\" usable",
      "48 template triangles for E",
      `Cut 48 at 51½" × 26", from 48 strips 51½" wide.`,
      `Template: base 50.91", height 25.46", peak 25.46" from the left.`,
    ]
  }

  expect listed_under(with_width(birds, 1, 37), 1)[..3] == [
    `25⅞ yd, with 37" usable`,
    "48 half-square triangles for E",
    `Cut 24 at 36⅞" × 36⅞", from 24 strips 36⅞" wide.`,
  ]
}
