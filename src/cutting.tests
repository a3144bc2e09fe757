import ./random_blocks { Moves, drafted_by }
import ./block { Block, Patch }
import ./design { BlockSize }
import ./geometry { polygon }
import ./samples { Sample }
import ./top { Layout, Top }

fn design_of(sample: Sample, layout: Layout) -> Design {
  Design { ..Design.starter(), block: sample.drafted(), top: Top.laid_out(layout, 3, 2, 0) }
}

fn lines(planned: Design, fabric: FabricId) -> List<Text> {
  found = list_for(planned).first_where(each => each.fabric == fabric) else return []
  found.cuts.flat_map(cut => [cut.heading()] + cut.directions()) + [yardage.text(found.to_buy)]
}

test "three Ohio Stars between plain squares, as worked out by hand" {
  stars = design_of(:ohio_star, :alternating)
  expect lines(stars, 0) == [
    "3 squares for the plain squares",
    `Cut 3 at 12½" × 12½", from 1 strip 12½" wide.`,
    "12 quarter-square triangles for C, G, M, U",
    `Cut 3 at 5¼" × 5¼", from 1 strip 5¼" wide.`,
    "Cut each on both diagonals.",
    "12 squares for A, E, P, T",
    `Cut 12 at 4½" × 4½", from 2 strips 4½" wide.`,
    "⅞ yd",
  ]
  expect lines(stars, 7) == []
}

test "mirror images get a line each" {
  expect lines(design_of(:windmill, :kaleidoscope), 1).filter(line => line.contains("half-rect"))
    == ["12 half-rectangles ◢ for B, F, M, O", "12 half-rectangles ◣ for B′, F′, M′, O′"]
}

test "a half-rectangle's picture has the diagonal that she's told to cut" {
  listed = lines(design_of(:windmill, :kaleidoscope), 1)
  expect listed[0].contains("◢") and listed[2].ends_with("from bottom left to top right.")
  expect listed[4].contains("◣") and listed[6].ends_with("from top left to bottom right.")
}

test "a size that isn't on the ruler says so" {
  cabin = Design { ..design_of(:log_cabin, :straight), block_size: 10 * 8 }
  expect lines(cabin, 2)[1..3]
    == [`Cut 6 at 3⅞" × 3⅞", from 1 strip 3⅞" wide.`, `That's rounded up from 3.83" × 3.83".`]
}

test "a triangle is cut from half of a square, if one to quarter would be wider than the bolt" {
  outlines = [
    polygon([(0, 0), (7, 1), (6, 8)]),
    polygon([(0, 0), (6, 8), (0, 8)]),
    polygon([(0, 0), (8, 0), (7, 1)]),
    polygon([(8, 0), (8, 8), (7, 1)]),
    polygon([(7, 1), (8, 8), (6, 8)]),
  ]
  var patches = outlines.map(outline => Patch { outline, fabric: 0 })
  patches[0].fabric = 1
  tilted = Design {
    ..design_of(:blank, :straight),
    block: Block.of(8, patches),
    block_size: 36 * 8,
  }

  expect lines(tilted, 1)[..2]
    == ["6 half-square triangles for B", `Cut 3 at 32¾" × 32¾", from 3 strips 32¾" wide.`]
}

test "the list has every piece, and the fabric has room for them" (
  start: Sample,
  moves: Moves,
  layout: Layout,
  block_size: BlockSize,
) {
  planned = Design { ..design_of(start, layout), block: drafted_by(start, moves), block_size }
  list = list_for(planned)
  per_square =
    planned.top.cells.map(cell => if cell is none { 1 } else { planned.block.patches.size })
  expect list.sum(each => each.cuts.sum(cut => cut.pieces)) == per_square.sum()

  for each in list {
    // This cuts the blanks one at a time from the fabric that's bought.
    var left_on_bolt = each.to_buy * 36
    for cut in each.cuts {
      expect cut.strips.width == cut.blank.long or cut.strips.width == cut.blank.short
      along = cut.blank.long + cut.blank.short - cut.strips.width
      var left_in_strip = 0, made = 0
      while made < cut.pieces {
        if left_in_strip < along {
          (left_on_bolt, left_in_strip) = (left_on_bolt - cut.strips.width, 40 * 8)
        }

        left_in_strip -= along
        made += cut.blank.pieces_each()
        expect left_in_strip >= 0 and left_on_bolt >= 0
      }
    }
  }
}
