import ./design { BlockSize }
import ./helpers { Few, bordered, sashed, unfinished }
import ./sewing

test "the top's size includes its sashing and borders" {
  expect sashed(6, 8).finished_size() == `82" × 110"`
  expect bordered(6, 8).finished_size() == `96" × 124"`
  expect sashed(1, 3).finished_size() == `12" × 40"`
  expect sashed(1, 1).finished_size() == `12" × 12"`
}

test "the pieces cover the top with no gaps or overlaps, and each is sewn in" (
  columns: Few,
  rows: Few,
  block_size: BlockSize,
  chosen: Finishing,
) {
  planned = Design { ..unfinished(columns, rows), block_size, finishing: chosen }
  laid = pieces(planned)
  for done, piece in laid {
    expect piece.left + piece.width <= planned.width()
      and piece.top + piece.height <= planned.length()
    expect laid[..done].all(earlier => earlier.outline().is_apart_from(piece.outline()))
  }

  expect laid.sum(piece => piece.width * piece.height) == planned.width() * planned.length()
  expect sewing.plan_top(planned).sections.size == 2 * laid.size - 1
}
