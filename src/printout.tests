import ./design { BlockSize }
import ./samples { Sample }
import ./top { Top }

test "the printout has the block, the top, the cuts and the steps" {
  planned = Design {
    ..Design.starter(),
    block: Sample.bright_hopes.drafted(),
    top: Top.laid_out(:kaleidoscope, 2, 2, 0),
  }

  lines = text(planned).lines()
  expect lines.has(
    each(
      `12" square. Needs inset seams, at each ! mark.`,
      "  D   Cheddar (fabric 4): (3, 3) (9, 3) (9, 9) (3, 9)",
      "  ↑  ↑′",
      "  ↓′ ↓",
      "Cheddar (fabric 4): ¼ yd",
      "  16 rectangles for A, B, C, E",
      "Make 2 blocks and 2 mirrored. [3] is what step 3 made.",
      "  1. Inset seams: set in A, B, C, D, E",
      "  4. Sew row 1 to row 2",
    )
  )
}

test "a fabric's name can't send codes to the terminal" {
  var planned = Design.starter()
  planned.fabrics[0].name = "\x1b[2J"
  expect not text(planned).contains("\x1b")
}

fn printed(sample: Sample, block_size: BlockSize) -> Text {
  text(Design { ..Design.starter(), block: sample.drafted(), block_size })
}

const trim_note = `Trim each piece that's rounded up to its true size, with ¼" seam allowances, or its edges won't match.`

test "a 10-inch Log Cabin has rounded strips, and the list says to trim them" {
  lines = printed(:log_cabin, 10 * 8).lines()
  expect lines.has(`    That's rounded up from 10.50" × 2.17".`) and lines.has(trim_note)
}

test "a triangle that's rounded up says so" {
  expect printed(:birds, 12 * 8 + 4)
      .count(`That's rounded up. Its finished legs are 4.17" × 4.17".`)
    == 3
}
