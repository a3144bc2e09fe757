import ./helpers { bordered }
import ./samples { Sample }
import ./sewing
import ./top { Top }

fn block_steps(sample: Sample) -> List<Text> {
  planned = Design { ..Design.starter(), block: sample.drafted() }
  for_block(planned, sewing.plan_block(planned.block)).map(step => step.text)
}

test "a log cabin is sewn from its center outward" {
  expect block_steps(:log_cabin) == [
    `Sew E to G (4")`,
    `Sew D to [1] (6")`,
    `Sew [2] to H (6")`,
    `Sew [3] to F (8")`,
    `Sew B to [4] (8")`,
    `Sew A to [5] (10")`,
    `Sew [6] to I (10")`,
    `Sew [7] to C (12")`,
  ]
}

test "an inset names its parts" {
  expect block_steps(:bright_hopes) == ["Inset seams: set in A, B, C, D, E"]
}

test "a top's steps name its rows and squares" {
  planned = Design { ..Design.starter(), top: Top.laid_out(:straight, 3, 2, 0) }
  expect for_top(planned, sewing.plan_top(planned)).map(step => step.text) == [
    "Row 1: sew 1 to square 2",
    "Row 1: sew 1-2 to square 3",
    "Row 2: sew 1 to square 2",
    "Row 2: sew 1-2 to square 3",
    "Sew row 1 to row 2",
  ]
}

test "rows and sashing rows are made from the top down and joined, and then the borders go on" {
  planned = bordered(2, 2)
  expect for_top(planned, sewing.plan_top(planned)).map(step => step.text) == [
    "Row 1: sew sashing to square 1",
    "Row 1: sew square 2 to the sashing",
    "Sashing row 1: sew a cornerstone to strip 1",
    "Sashing row 1: sew strip 2 to the cornerstone",
    "Row 2: sew sashing to square 1",
    "Row 2: sew square 2 to the sashing",
    "Sew sashing row 1 to row 1",
    "Sew row 2 to sashing row 1",
    "Sew on the left inner border",
    "Sew on the right inner border",
    "Sew on the top inner border",
    "Sew on the bottom inner border",
    "Sew on the left outer border",
    "Sew on the right outer border",
    "Sew on the top outer border",
    "Sew on the bottom outer border",
  ]
}
