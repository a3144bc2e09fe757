// How sashing, cornerstones and borders are cut.
import ./block { Block, Patch }
import ./cutting { list_for }
import ./design { Design }
import ./finishing { Band, Width }
import ./geometry { box }
import ./helpers { bordered, listed_under, sashed, unfinished, with_width }
import ./reading { join_note }
import ./samples { Sample }
import ./top { Span, Top }

test "sashing and cornerstones are listed under their fabrics, and the rest is as it was" {
  planned = sashed(6, 8)
  expect listed_under(planned, 4)
    == ["2⅛ yd", "82 rectangles for the sashing", `Cut 82 at 12½" × 2½", from 28 strips 2½" wide.`]
  expect listed_under(planned, 5)
    == ["¼ yd", "35 squares for the cornerstones", `Cut 35 at 2½" × 2½", from 3 strips 2½" wide.`]
  expect list_for(planned)[..4] == list_for(Design.starter())
}

test "one column has no cornerstones, and one block has no sashing" {
  expect listed_under(sashed(1, 3), 4)[1..3]
    == ["2 rectangles for the sashing", `Cut 2 at 12½" × 2½", from 1 strip 2½" wide.`]
  expect listed_under(sashed(1, 3), 5) == []
  expect list_for(sashed(1, 1)) == list_for(unfinished(1, 1))
}

test "without cornerstones, the sashing between rows is cut from joined strips" {
  var planned = sashed(6, 8)
  planned.finishing.toggle(:cornerstones)
  expect listed_under(planned, 4) == [
    "2⅛ yd",
    "7 rectangles for the sashing",
    `Cut 7 at 82½" × 2½", from 15 strips 2½" wide.`,
    join_note,
    "40 rectangles for the sashing",
    `Cut 40 at 12½" × 2½", from 14 strips 2½" wide.`,
  ]
  expect listed_under(planned, 5) == []
}

test "each pair of borders has its own joined strips" {
  expect listed_under(bordered(6, 6), 6) == [
    "⅝ yd",
    "2 rectangles for the inner border",
    `Cut 2 at 85½" × 2", from 5 strips 2" wide.`,
    join_note,
    "2 rectangles for the inner border",
    `Cut 2 at 82½" × 2", from 5 strips 2" wide.`,
    join_note,
  ]
  expect listed_under(bordered(6, 6), 7) == [
    "1¾ yd",
    "2 rectangles for the outer border",
    `Cut 2 at 96½" × 6", from 5 strips 6" wide.`,
    join_note,
    "2 rectangles for the outer border",
    `Cut 2 at 85½" × 6", from 5 strips 6" wide.`,
    join_note,
  ]
}

fn outer_border_alone(span: Span, width: Width) -> List<Text> {
  var planned = unfinished(span, span)
  planned.finishing.outer_border = Band { is_on: true, fabric: 7, width }
  listed_under(planned, 7)
}

test "strips are joined only past 40\", and each join takes ½\"" {
  just_fits = outer_border_alone(3, 14)
  expect just_fits[2] == `Cut 2 at 40" × 2¼", from 2 strips 2¼" wide.`
    and not just_fits.has(join_note)
  expect outer_border_alone(3, 16)[2..4]
    == [`Cut 2 at 40½" × 2½", from 3 strips 2½" wide.`, join_note]
  expect outer_border_alone(6, 30)[2..4]
    == [`Cut 2 at 80" × 4¼", from 5 strips 4¼" wide.`, join_note]
}

test "on a narrower fabric, sashing lies the other way, or takes more joined strips" {
  var planned = with_width(sashed(6, 8), 4, 36)
  planned.finishing.toggle(:cornerstones)
  expect listed_under(planned, 4) == [
    `2⅜ yd, with 36" usable`,
    "7 rectangles for the sashing",
    `Cut 7 at 82½" × 2½", from 17 strips 2½" wide.`,
    join_note,
    "40 rectangles for the sashing",
    `Cut 40 at 12½" × 2½", from 3 strips 12½" wide.`,
  ]
}

test "borders are joined just if they're longer than their own fabric is wide" {
  var planned = unfinished(3, 3)
  planned.finishing.outer_border = Band { is_on: true, fabric: 7 }
  expect listed_under(with_width(planned, 7, 41), 7) == [
    `⅜ yd, with 41" usable`,
    "2 rectangles for the outer border",
    `Cut 2 at 40½" × 2½", from 2 strips 2½" wide.`,
    "2 rectangles for the outer border",
    `Cut 2 at 36½" × 2½", from 2 strips 2½" wide.`,
  ]
  expect listed_under(with_width(planned, 7, 36), 7) == [
    `½ yd, with 36" usable`,
    "2 rectangles for the outer border",
    `Cut 2 at 40½" × 2½", from 3 strips 2½" wide.`,
    join_note,
    "2 rectangles for the outer border",
    `Cut 2 at 36½" × 2½", from 3 strips 2½" wide.`,
    join_note,
  ]
}

test "cornerstones share an entry with a patch of their fabric and finished size" {
  var cabin = Design { ..sashed(6, 8), block: Sample.log_cabin.drafted() }
  cabin.finishing.sashing = Band { is_on: true, fabric: 7, width: 4 * 8 }
  cabin.finishing.cornerstones.fabric = 2
  expect listed_under(cabin, 2) == [
    "1½ yd",
    "83 squares for G, the cornerstones",
    `Cut 83 at 4½" × 4½", from 11 strips 4½" wide.`,
  ]

  // This patch is rounded up to the same 4½", but has to be trimmed.
  cabin.block_size = 12 * 8 - 1
  expect listed_under(cabin, 2).filter(line => line.contains(" for "))
    == ["48 squares for G", "35 squares for the cornerstones"]
}

test "long sashing shares an entry with a border of its size" {
  var planned = unfinished(6, 6)
  planned.finishing.sashing = Band { is_on: true, fabric: 4 }
  planned.finishing.inner_border = planned.finishing.sashing
  expect listed_under(planned, 4).has("7 rectangles for the sashing, the inner border")
}

test "long sashing is cut whole if it shares an entry with a patch, and is joined if it doesn't" {
  edged = [
    Patch { outline: box(0, 0, 12, 1), fabric: 4 },
    Patch { outline: box(0, 1, 12, 12), fabric: 0 },
  ]
  var planned = Design {
    ..with_width(sashed(2, 2), 4, 18),
    block: Block.of(12, edged),
    block_size: 24 * 8,
  }

  expect listed_under(planned, 4)[..3] == [
    `1½ yd, with 18" usable`,
    "8 rectangles for A, the sashing",
    `Cut 8 at 24½" × 2½", from 2 strips 24½" wide.`,
  ]

  // The block still has that patch, but the top has none of it, or has it in another fabric.
  if each(false, true) {
    planned.top = Top.laid_out(:empty, 2, 2, 0)
  } else {
    planned.block = planned.block.painted(0, 1)
  }

  expect listed_under(planned, 4)[1..4]
    == ["4 rectangles for the sashing", `Cut 4 at 24½" × 2½", from 6 strips 2½" wide.`, join_note]
}
