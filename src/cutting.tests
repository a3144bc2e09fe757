import ./block { Block, Patch }
import ./design { BlockSize }
import ./finishing { Accent, Band, Width }
import ./geometry { box, polygon }
import ./helpers { bordered, listed_under, sashed, three_by_two, unfinished, with_width }
import ./random_blocks { Moves, drafted_by }
import ./reading { join_note }
import ./samples { Sample }
import ./top { Layout, Span, Top }

test "three Ohio Stars between plain squares, as worked out by hand" {
  stars = three_by_two(:ohio_star, :alternating)
  expect listed_under(stars, 0) == [
    "⅞ yd",
    "3 squares for the plain squares",
    `Cut 3 at 12½" × 12½", from 1 strip 12½" wide.`,
    "12 quarter-square triangles for C, G, M, U",
    `Cut 3 at 5¼" × 5¼", from 1 strip 5¼" wide.`,
    "Cut each on both diagonals.",
    "12 squares for A, E, P, T",
    `Cut 12 at 4½" × 4½", from 2 strips 4½" wide.`,
  ]
  expect listed_under(stars, 7) == []
}

test "mirror images get a line each" {
  expect listed_under(three_by_two(:windmill, :kaleidoscope), 1)
      .filter(line => line.contains("half-rect"))
    == ["12 half-rectangles ◢ for B, F, M, O", "12 half-rectangles ◣ for B′, F′, M′, O′"]
}

test "a half-rectangle's picture has the diagonal that she's told to cut" {
  listed = listed_under(three_by_two(:windmill, :kaleidoscope), 1)
  expect listed[1].contains("◢") and listed[3].ends_with("from bottom left to top right.")
  expect listed[5].contains("◣") and listed[7].ends_with("from top left to bottom right.")
}

test "the list has every piece, and the fabric has room for them" (
  start: Sample,
  moves: Moves,
  layout: Layout,
  block_size: BlockSize,
) {
  planned = Design { ..three_by_two(start, layout), block: drafted_by(start, moves), block_size }
  list = list_for(planned)
  per_square =
    planned.top.cells.map(cell => if cell is none { 1 } else { planned.block.patches.size })
  expect list.sum(each => each.cuts.sum(cut => cut.pieces)) == per_square.sum()

  for each in list {
    // This cuts the blanks one at a time from the fabric that's bought.
    var left_on_bolt = each.to_buy * 36
    for cut in each.cuts {
      expect cut.strips.width == cut.blank.long or cut.strips.width == cut.blank.short
      along = cut.blank.long + cut.blank.short - cut.strips.width
      var left_in_strip = 0, made = 0
      while made < cut.pieces {
        if left_in_strip < along {
          (left_on_bolt, left_in_strip) = (left_on_bolt - cut.strips.width, 40 * 8)
        }

        left_in_strip -= along
        made += cut.blank.pieces_each()
        expect left_in_strip >= 0 and left_on_bolt >= 0
      }
    }
  }
}

test "sashing and cornerstones are listed under their fabrics, and the rest is as it was" {
  planned = sashed(6, 8)
  expect listed_under(planned, 4)
    == ["2⅛ yd", "82 rectangles for the sashing", `Cut 82 at 12½" × 2½", from 28 strips 2½" wide.`]
  expect listed_under(planned, 5)
    == ["¼ yd", "35 squares for the cornerstones", `Cut 35 at 2½" × 2½", from 3 strips 2½" wide.`]
  expect list_for(planned)[..4] == list_for(Design.starter())
}

test "without cornerstones, the sashing between rows is cut from joined strips" {
  var planned = sashed(6, 8)
  planned.finishing.toggle(:cornerstones)
  expect listed_under(planned, 4) == [
    "2⅛ yd",
    "7 rectangles for the sashing",
    `Cut 7 at 82½" × 2½", from 15 strips 2½" wide.`,
    join_note,
    "40 rectangles for the sashing",
    `Cut 40 at 12½" × 2½", from 14 strips 2½" wide.`,
  ]
  expect listed_under(planned, 5) == []
}

test "each pair of borders has its own joined strips" {
  expect listed_under(bordered(6, 6), 6) == [
    "⅝ yd",
    "2 rectangles for the inner border",
    `Cut 2 at 85½" × 2", from 5 strips 2" wide.`,
    join_note,
    "2 rectangles for the inner border",
    `Cut 2 at 82½" × 2", from 5 strips 2" wide.`,
    join_note,
  ]
  expect listed_under(bordered(6, 6), 7) == [
    "1¾ yd",
    "2 rectangles for the outer border",
    `Cut 2 at 96½" × 6", from 5 strips 6" wide.`,
    join_note,
    "2 rectangles for the outer border",
    `Cut 2 at 85½" × 6", from 5 strips 6" wide.`,
    join_note,
  ]
}

fn outer_border_alone(span: Span, width: Width) -> List<Text> {
  var planned = unfinished(span, span)
  planned.finishing.outer_border = Band { is_on: true, fabric: 7, width }
  listed_under(planned, 7)
}

test "strips are joined only past 40\", and each join takes ½\"" {
  just_fits = outer_border_alone(3, 14)
  expect just_fits[2] == `Cut 2 at 40" × 2¼", from 2 strips 2¼" wide.`
    and not just_fits.has(join_note)
  expect outer_border_alone(3, 16)[2..4]
    == [`Cut 2 at 40½" × 2½", from 3 strips 2½" wide.`, join_note]
  expect outer_border_alone(6, 30)[2..4]
    == [`Cut 2 at 80" × 4¼", from 5 strips 4¼" wide.`, join_note]
}

test "cornerstones share an entry with a patch of their fabric and finished size" {
  var cabin = Design { ..sashed(6, 8), block: Sample.log_cabin.drafted() }
  cabin.finishing.sashing = Band { is_on: true, fabric: 7, width: 4 * 8 }
  cabin.finishing.cornerstones.fabric = 2
  expect listed_under(cabin, 2) == [
    "1½ yd",
    "83 squares for G, the cornerstones",
    `Cut 83 at 4½" × 4½", from 11 strips 4½" wide.`,
  ]

  // This patch is rounded up to the same 4½", but has to be trimmed.
  cabin.block_size = 12 * 8 - 1
  expect listed_under(cabin, 2).filter(line => line.contains(" for "))
    == ["48 squares for G", "35 squares for the cornerstones"]
}

test "long sashing shares an entry with a border of its size" {
  var planned = unfinished(6, 6)
  planned.finishing.sashing = Band { is_on: true, fabric: 4 }
  planned.finishing.inner_border = planned.finishing.sashing
  expect listed_under(planned, 4).has("7 rectangles for the sashing, the inner border")
}

test "one column has no cornerstones, and one block has no sashing" {
  expect listed_under(sashed(1, 3), 4)[1..3]
    == ["2 rectangles for the sashing", `Cut 2 at 12½" × 2½", from 1 strip 2½" wide.`]
  expect listed_under(sashed(1, 3), 5) == []
  expect list_for(sashed(1, 1)) == list_for(unfinished(1, 1))
}

test "a patch that's longer than 40\" is still cut in one piece" {
  diagonal = Shape.of(polygon([(1, 0), (12, 11), (11, 12), (0, 1)]))
  cut = Cut.of(diagonal, 2, ["A"], Scale { block_size: 36 * 8, grid: 12 }, 40 * 8, has_patch: true)
  expect cut.directions()[0] == `Cut 2 at 47¼" × 4¾", from 1 strip 47¼" wide.`
  expect not cut.directions().has(join_note)
}

test "binding comes last under its fabric, and counts in its yardage" {
  var planned = bordered(6, 6)
  planned.finishing.binding = Accent { is_on: true, fabric: 7 }
  listed = listed_under(planned, 7)
  expect listed[0] == "2⅝ yd"
  expect listed[7..]
    == [`Binding, 394" long`, `Cut 11 strips 2½" wide, and join them on the diagonal.`]
}

test "a fabric is listed even if it's only for the binding" {
  var planned = Design.starter()
  planned.finishing.binding = Accent { is_on: true, fabric: 7 }
  expect listed_under(planned, 7)
    == ["¾ yd", `Binding, 346" long`, `Cut 10 strips 2½" wide, and join them on the diagonal.`]
}

test "on a narrower fabric, sashing lies the other way, or takes more joined strips" {
  var planned = with_width(sashed(6, 8), 4, 36)
  planned.finishing.toggle(:cornerstones)
  expect listed_under(planned, 4) == [
    `2⅜ yd, with 36" usable`,
    "7 rectangles for the sashing",
    `Cut 7 at 82½" × 2½", from 17 strips 2½" wide.`,
    join_note,
    "40 rectangles for the sashing",
    `Cut 40 at 12½" × 2½", from 3 strips 12½" wide.`,
  ]
}

test "borders are joined just if they're longer than their own fabric is wide" {
  var planned = unfinished(3, 3)
  planned.finishing.outer_border = Band { is_on: true, fabric: 7 }
  expect listed_under(with_width(planned, 7, 41), 7) == [
    `⅜ yd, with 41" usable`,
    "2 rectangles for the outer border",
    `Cut 2 at 40½" × 2½", from 2 strips 2½" wide.`,
    "2 rectangles for the outer border",
    `Cut 2 at 36½" × 2½", from 2 strips 2½" wide.`,
  ]
  expect listed_under(with_width(planned, 7, 36), 7) == [
    `½ yd, with 36" usable`,
    "2 rectangles for the outer border",
    `Cut 2 at 40½" × 2½", from 3 strips 2½" wide.`,
    join_note,
    "2 rectangles for the outer border",
    `Cut 2 at 36½" × 2½", from 3 strips 2½" wide.`,
    join_note,
  ]
}

test "long sashing is cut whole if it shares an entry with a patch, and is joined if it doesn't" {
  edged = [
    Patch { outline: box(0, 0, 12, 1), fabric: 4 },
    Patch { outline: box(0, 1, 12, 12), fabric: 0 },
  ]
  var planned = Design {
    ..with_width(sashed(2, 2), 4, 18),
    block: Block.of(12, edged),
    block_size: 24 * 8,
  }

  expect listed_under(planned, 4)[..3] == [
    `1½ yd, with 18" usable`,
    "8 rectangles for A, the sashing",
    `Cut 8 at 24½" × 2½", from 2 strips 24½" wide.`,
  ]

  // The block still has that patch, but the top has none of it, or has it in another fabric.
  if each(false, true) {
    planned.top = Top.laid_out(:empty, 2, 2, 0)
  } else {
    planned.block = planned.block.painted(0, 1)
  }

  expect listed_under(planned, 4)[1..4]
    == ["4 rectangles for the sashing", `Cut 4 at 24½" × 2½", from 6 strips 2½" wide.`, join_note]
}
