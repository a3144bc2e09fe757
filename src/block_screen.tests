import ./design { Design }
import ./geometry { Polygon, box }
import ./helpers { Desk, desk_for, desk_with, down, escape, right }

test "a patch is chosen with the arrows or by letter, and colored with a digit" {
  var desk = desk_with(:bright_hopes)
  expect desk.press("").contains("Patch A: Teal")
  expect desk.press(down).contains("Patch D: Cheddar")
  expect desk.press("8").contains("Patch D: Plum")
  expect desk.press(right + right).contains("Patch B: Teal")
  expect desk.press("[[").contains("Patch E: Teal")
  expect desk.press("]").contains("Patch A: Teal")
}

fn outlines(desk: Desk) -> List<Polygon> {
  desk.view.app.design.block.patches.map(patch => patch.outline)
}

test "a cut starts in the middle, slides, and is made by Enter" {
  var desk = desk_with(:blank)
  expect desk.press("c").contains("Side by side 6/11")
  expect desk.press(down + right + right).contains("One above the other 8/11")
  expect desk.press("\r").contains("2 patches")
  expect outlines(desk) == [box(0, 0, 12, 8), box(0, 8, 12, 12)]
}

test "Esc leaves the block as it was, and undo waits until the menu is closed" {
  var desk = desk_with(:blank)
  _ = desk.press("c\rcu" + escape)
  expect outlines(desk) == [box(0, 0, 6, 12), box(6, 0, 12, 12)]
}

test "a joined patch has the fabric of the one that was selected" {
  var desk = desk_with(:blank)
  expect desk.press("c\r" + right + "3j").contains("With patch A")
  expect desk.press("\r").contains("Patch A: Turkey red")
  expect desk.press("j").contains("No neighbor makes a rectangle or a triangle")
}

test "a new block is chosen from the samples, and that can be undone" {
  var desk = desk_with(:blank)
  expect desk.press("n" + down + escape).contains("1 patch")
  expect desk.press("n" + down.repeat(3) + "\r").contains("21 patches")
  expect desk.press("u").contains("block, 1 patch")
}

test "the size goes by half inches, within its limits" {
  var desk = desk_with(:blank)
  expect desk.press("+").contains(`12½" block`)
  smallest = desk.press("-".repeat(22))
  expect smallest.contains(` 2" block`) and smallest.contains(`A block is from 2" to 36" square.`)
}

test "from between half inches, the size goes to the next whole one" {
  (block_size, key, size) = each(
    (82, "+", `10½"`),
    (82, "-", `10"`),
    (287, "+", `36"`),
    (17, "-", `2"`),
    (96, "+", `12½"`),
    (96, "-", `11½"`),
  )
  var desk = desk_for(Design { ..Design.starter(), block_size })
  expect desk.press(key).contains(" {size} block")
}

test "the grid skips to the next one that fits the patches" {
  var desk = desk_with(:bright_hopes)
  expect desk.press("g").contains("16 × 16")
  expect desk.press("GGG").contains("4 × 4")
  expect desk.press("G").contains("No coarser grid")
}

test "a triangle can't be cut on a grid of 1, and no grid is finer than 32" {
  var desk = desk_with(:birds)
  coarsest = desk.press("n\rc" + down + down + "\r" + "G".repeat(11))
  expect coarsest.contains("2 patches") and coarsest.contains("grid of 1 × 1")
  expect desk.press("c").contains("This patch is too small to cut on this grid.")
  expect desk.press("g".repeat(31)).contains("grid of 32 × 32")
  expect desk.press("g").contains("No finer grid, from 1 to 32, fits these patches.")
}
