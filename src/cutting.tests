import ./design { BlockSize }
import ./geometry { polygon }
import ./helpers { listed_under, three_by_two }
import ./random_blocks { Moves, drafted_by }
import ./reading { join_note }
import ./samples { Sample }
import ./top { Layout }

test "three Ohio Stars between plain squares, as worked out by hand" {
  stars = three_by_two(:ohio_star, :alternating)
  expect listed_under(stars, 0) == [
    "⅞ yd",
    "3 squares for the plain squares",
    `Cut 3 at 12½" × 12½", from 1 strip 12½" wide.`,
    "12 quarter-square triangles for C, G, M, U",
    `Cut 3 at 5¼" × 5¼", from 1 strip 5¼" wide.`,
    "Cut each on both diagonals.",
    "12 squares for A, E, P, T",
    `Cut 12 at 4½" × 4½", from 2 strips 4½" wide.`,
  ]
  expect listed_under(stars, 7) == []
}

test "mirror images get a line each" {
  expect listed_under(three_by_two(:windmill, :kaleidoscope), 1)
      .filter(line => line.contains("half-rect"))
    == ["12 half-rectangles ◢ for B, F, M, O", "12 half-rectangles ◣ for B′, F′, M′, O′"]
}

test "a half-rectangle's picture has the diagonal that she's told to cut" {
  listed = listed_under(three_by_two(:windmill, :kaleidoscope), 1)
  expect listed[1].contains("◢") and listed[3].ends_with("from bottom left to top right.")
  expect listed[5].contains("◣") and listed[7].ends_with("from top left to bottom right.")
}

test "a patch that's longer than 40\" is still cut in one piece" {
  diagonal = Shape.of(polygon([(1, 0), (12, 11), (11, 12), (0, 1)]))
  cut = Cut.of(diagonal, 2, ["A"], Scale { block_size: 36 * 8, grid: 12 }, 40 * 8, has_patch: true)
  expect cut.directions()[0] == `Cut 2 at 47¼" × 4¾", from 1 strip 47¼" wide.`
  expect not cut.directions().has(join_note)
}

test "the list has every piece, and the fabric has room for them" (
  start: Sample,
  moves: Moves,
  layout: Layout,
  block_size: BlockSize,
) {
  planned = Design { ..three_by_two(start, layout), block: drafted_by(start, moves), block_size }
  list = list_for(planned)
  per_square =
    planned.top.cells.map(cell => if cell is none { 1 } else { planned.block.patches.size })
  expect list.sum(each => each.cuts.sum(cut => cut.pieces)) == per_square.sum()

  for each in list {
    // This cuts the blanks one at a time from the fabric that's bought.
    var left_on_bolt = each.to_buy * 36
    for cut in each.cuts {
      expect cut.strips.width == cut.blank.long or cut.strips.width == cut.blank.short
      along = cut.blank.long + cut.blank.short - cut.strips.width
      var left_in_strip = 0, made = 0
      while made < cut.pieces {
        if left_in_strip < along {
          (left_on_bolt, left_in_strip) = (left_on_bolt - cut.strips.width, 40 * 8)
        }

        left_in_strip -= along
        made += cut.blank.pieces_each()
        expect left_in_strip >= 0 and left_on_bolt >= 0
      }
    }
  }
}
