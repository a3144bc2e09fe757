// What the cutting list says of pieces that are rounded up to the next ⅛".
import ./block { Block }
import ./design { BlockSize, Design }
import ./geometry { Polygon, box, polygon }
import ./helpers { block_of, cut_by_title, listed_under, three_by_two }
import ./printout
import ./reading { Sheet, trim_note }
import ./samples { Sample }

fn sheet_for(drafted: Block, block_size: BlockSize) -> Sheet {
  Sheet.read(printout.text(Design { ..Design.starter(), block: drafted, block_size }))
}

// The last line of each entry that's cut at this size.
fn endings(sheet: Sheet, size: Str) -> List<Text> {
  entries = sheet.fabrics.flat_map(bought => bought.cuts.map(cut => cut.directions))
  entries.filter(lines => lines[0].contains(" at {size},")).map(lines => lines[lines.size - 1])
}

test "a block whose pieces are all true gets no warning and no word of rounding" {
  expect not printout.text(Design.starter()).contains(each("suit", "Trim", "rounded"))
}

test "a size that isn't on the ruler says so" {
  cabin = Design { ..three_by_two(:log_cabin, :straight), block_size: 10 * 8 }
  expect listed_under(cabin, 2)[2..4]
    == [`Cut 6 at 3⅞" × 3⅞", from 1 strip 3⅞" wide.`, `That's rounded up from 3.83" × 3.83".`]
}

test "a 10-inch Log Cabin has rounded strips, and the list says to trim them" {
  cabin = sheet_for(Sample.log_cabin.drafted(), 10 * 8)
  expect endings(cabin, `10½" × 2¼"`) == [`That's rounded up from 10.50" × 2.17".`]
  expect cabin.cautions.has(trim_note)
}

test "a half-square triangle gives its legs if it's rounded up, and only then" {
  birds = sheet_for(Sample.birds.drafted(), 12 * 8 + 4)
  note = `That's rounded up. Its finished legs are 4.17" × 4.17".`
  expect endings(birds, `5⅛" × 5⅛"`) == [note, note, note]
  expect endings(birds, `13⅜" × 13⅜"`) == ["Cut each in half diagonally."]
}

test "a quarter-square triangle gives its long side" {
  note = `That's rounded up. Its finished long side is 3.33".`
  expect endings(sheet_for(Sample.ohio_star.drafted(), 10 * 8), `4⅝" × 4⅝"`) == [note, note, note]
}

test "a half-rectangle is always rounded up, and gives its longer leg first" {
  windmill = sheet_for(Sample.windmill.drafted(), 12 * 8)
  note = `That's rounded up. Its finished legs are 6.00" × 3.00".`
  expect endings(windmill, `7⅜" × 3¾"`) == [note, note, note]
  expect windmill.cautions == [trim_note]
}

test "a square on point is rounded up, though the triangles around it aren't" {
  framed = sheet_for(cut_by_title(Sample.blank.drafted(), 0, "Square in a square")[0], 12 * 8)
  expect endings(framed, `9" × 9"`) == [`That's rounded up from 8.99" × 8.99".`]
  expect endings(framed, `6⅞" × 6⅞"`) == ["Cut each in half diagonally."]
  expect framed.cautions == [trim_note]
}

test "triangles can be true when a grid square isn't a whole number of eighths" {
  var outlines = List<Polygon>()
  for x in 0..8 by 2 {
    for y in 0..8 by 2 {
      for side in box(x, y, x + 2, y + 2).edges() {
        outlines.push(polygon([(side.from.x, side.from.y), (side.to.x, side.to.y), (x + 1, y + 1)]))
      }
    }
  }

  hourglasses = sheet_for(block_of(8, outlines), 10 * 8 + 4)
  expect endings(hourglasses, `3⅞" × 3⅞"`) == ["Cut each on both diagonals."]
  expect hourglasses.cautions.is_empty()
}

test "a template needs no trimming, even if its rectangle is a little large" {
  outlines = [
    polygon([(0, 0), (3, 0), (1, 1)]),
    polygon([(3, 0), (3, 3), (1, 1)]),
    polygon([(3, 3), (0, 3), (1, 1)]),
    polygon([(0, 3), (0, 0), (1, 1)]),
  ]
  leaning = sheet_for(block_of(3, outlines), 10 * 8)
  expect endings(leaning, `10½" × 3⅞"`).size == 2 and leaning.cautions.is_empty()
}
