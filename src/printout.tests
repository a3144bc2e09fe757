import ./helpers { bordered, sashed, unfinished }
import ./reading { Sheet }
import ./samples { Sample }
import ./top { Top }

test "the printout has the block, the top, the cuts and the steps" {
  planned = Design {
    ..Design.starter(),
    block: Sample.bright_hopes.drafted(),
    top: Top.laid_out(:kaleidoscope, 2, 2, 0),
  }

  lines = text(planned).lines()
  expect lines.has(
    each(
      `12" square. Needs inset seams, at each ! mark.`,
      "  D   Cheddar (fabric 4): (3, 3) (9, 3) (9, 9) (3, 9)",
      "  ↑  ↑′",
      "  ↓′ ↓",
      "Cheddar (fabric 4): ¼ yd",
      "  16 rectangles for A, B, C, E",
      "Make 2 blocks and 2 mirrored. [3] is what step 3 made.",
      "  1. Inset seams: set in A, B, C, D, E",
      `  2. Row 1: join 2 squares, left to right (12")`,
      `  4. Join 2 rows, top to bottom (24")`,
    )
  )
}

test "the map names each part's width and fabric" {
  var planned = bordered(6, 6)
  planned.top.put(0, 0, none)
  expect Sheet.read(text(planned)).key == [
    "Plain squares: Cream (fabric 1)",
    `Sashing: 2" wide, Teal (fabric 5)`,
    `Cornerstones: 2" square, Chambray (fabric 6)`,
    `Inner border: 1½" wide, Sage (fabric 7)`,
    `Outer border: 5½" wide, Plum (fabric 8)`,
  ]
}

test "a fabric's name can't send codes to the terminal" {
  var planned = Design.starter()
  planned.fabrics[0].name = "\x1b[2J"
  expect not text(planned).contains("\x1b")
}

fn top_steps(planned: Design) -> List<Text> {
  reading.after(text(planned), "SEWING THE TOP\n").lines().map(line => copy line)
}

test "the steps of each row share a line, and so do those that join the rows" {
  lines = top_steps(Design.starter())
  expect lines.size == 9 and lines[0] == `  10-14. Row 1: join 6 squares, left to right (12")`
  expect lines[8] == `  50-56. Join 8 rows, top to bottom (72")`
}

test "sashing has steps of its own, and fewer without cornerstones" {
  var planned = sashed(6, 8)
  expect top_steps(planned).last()
    == `  160-173. Join 8 rows and 7 sashing rows, top to bottom (82")`
  planned.finishing.toggle(:cornerstones)
  expect top_steps(planned).last()
    == `  90-103. Join 8 rows and 7 sashing rows, top to bottom (82")`
  expect top_steps(sashed(1, 3)) == [`  10-13. Join 3 rows and 2 sashing rows, top to bottom (12")`]
}

test "the borders go on last, inner first" {
  lines = top_steps(bordered(6, 6))
  expect lines[..2] == [
    `  10-19. Row 1: join 6 squares and 5 sashing strips, left to right (12")`,
    `  20-29. Sashing row 1: join 6 sashing strips and 5 cornerstones, left to right (2")`,
  ]
  expect lines[11..] == [
    `  120-129. Join 6 rows and 5 sashing rows, top to bottom (82")`,
    `  130. Sew on the left inner border (82")`,
    `  131. Sew on the right inner border (82")`,
    `  132. Sew on the top inner border (85")`,
    `  133. Sew on the bottom inner border (85")`,
    `  134. Sew on the left outer border (85")`,
    `  135. Sew on the right outer border (85")`,
    `  136. Sew on the top outer border (96")`,
    `  137. Sew on the bottom outer border (96")`,
  ]
}

test "a part that has no pieces changes nothing" {
  var planned = Design.starter()
  planned.finishing.toggle(:cornerstones)
  expect text(planned) == text(Design.starter())
  expect text(sashed(1, 1)) == text(unfinished(1, 1))
  expect top_steps(sashed(1, 1)) == ["  There's nothing to sew."]
}

test "binding and backing add no size or steps, but the list is no longer for the top alone" {
  (has_binding, has_backing) = (each(false, true), each(false, true))
  var planned = bordered(6, 6)
  (planned.finishing.binding.is_on, planned.finishing.has_backing) = (has_binding, has_backing)
  expect text(planned).contains("for the top alone") == not (has_binding or has_backing)
  expect Sheet.read(text(planned)).top_size == (96.0, 96.0)
  expect top_steps(planned) == top_steps(bordered(6, 6))
}
