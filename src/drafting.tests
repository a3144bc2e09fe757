import ./geometry { box, polygon }
import ./helpers { block_of }
import ./random_blocks { Moves, drafted_by }
import ./samples { Sample }

fn menu(choices: [Choice]) -> List<Text> {
  choices.map(choice => "{choice.title}: {choice.edits.size}")
}

test "a square can be cut wherever the grid has a point" {
  expect menu(cuts(Block.plain(4, 0), 0)) == [
    "Side by side: 3",
    "One above the other: 3",
    "Corner to corner: 2",
    "Four triangles: 1",
    "Checkerboard: 2",
    "Peak (flying geese): 4",
    "Square in a square: 1",
  ]
  expect menu(cuts(Block.plain(1, 0), 0)) == ["Corner to corner: 2"]
}

test "a triangle can be cut wherever the grid has a point" {
  halves = block_of(4, [polygon([(0, 0), (4, 0), (0, 4)]), polygon([(4, 0), (4, 4), (0, 4)])])
  expect menu(cuts(halves, 0)) == [
    "From the first corner: 3",
    "From the second corner: 3",
    "From the third corner: 3",
    "A rectangle and two triangles: 3",
    "Four triangles: 1",
  ]
}

test "patches join only into a rectangle or a triangle" {
  corner = polygon([(1, 0), (2, 0), (2, 2)])
  drafted = block_of(2, [box(0, 0, 1, 2), polygon([(1, 0), (2, 2), (1, 2)]), corner])
  expect menu(joins(drafted, 0)) == []
  expect menu(joins(drafted, 1)) == ["With patch C: 1"]
  expect joins(drafted, 1)[0].edits[0].added[0].outline == box(1, 0, 2, 2)
}

test "the block accepts every edit that's offered" (start: Sample, moves: Moves, pick: u16) {
  drafted = drafted_by(start, moves)
  index = Int(pick) % drafted.patches.size
  for choice in cuts(drafted, index) + joins(drafted, index) {
    for offered in choice.edits {
      expect drafted.replaced(offered.removed, offered.added) succeeds
    }
  }
}

// Counts crossings of a ray, which shares nothing with the block's own check.
fn covers(outline: Polygon, x: F64, y: F64) -> Bool {
  var is_inside = false
  for i, a in outline.corners {
    b = outline.corners[(i + 1) % outline.corners.size]
    if (F64(a.y) > y) != (F64(b.y) > y)
        and x < F64(a.x) + (y - F64(a.y)) * F64(b.x - a.x) / F64(b.y - a.y) {
      is_inside = not is_inside
    }
  }

  is_inside
}

test "each spot of a drafted block is under exactly one patch" (start: Sample, moves: Moves) {
  drafted = drafted_by(start, moves)
  for row in 0..2 * drafted.grid {
    for column in 0..2 * drafted.grid {
      (x, y) = (F64(column) / 2.0 + 0.314159, F64(row) / 2.0 + 0.141421)
      expect drafted.patches.count(patch => covers(patch.outline, x, y)) == 1
    }
  }
}
