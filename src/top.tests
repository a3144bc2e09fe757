fn turns(top: Top) -> List<Int> { top.cells.map(cell => cell?.turns else -1) }

test "barn raising turns each quarter around the center" {
  expect turns(Top.laid_out(:barn_raising, 4, 2, 0)) == [0, 0, 1, 1, 3, 3, 2, 2]
}

test "a zigzag carries on from one row into the next" {
  expect turns(Top.laid_out(:zigzag, 4, 2, 0)) == [0, 1, 0, 1, 2, 3, 2, 3]
}

test "in a kaleidoscope, each block is the mirror image of the one beside it" {
  top = Top.laid_out(:kaleidoscope, 2, 2, 0)
  row = each(0..2)
  expect top.at(1, row) == top.at(0, row).map(stamp => stamp.flipped())
}

test "a ready-made layout follows the top's size" {
  layout = each(Layout.all)
  expect Top.laid_out(layout, 6, 8, 3).resized(9, 5) == Top.laid_out(layout, 9, 5, 3)
}

test "her own stamps stay where they are when the top is resized" {
  var top = Top.laid_out(:straight, 2, 2, 0)
  top.put(1, 0, Stamp { turns: 3 })
  expect top.layout() is none
  expect turns(top.resized(3, 1)) == [0, 3, -1]
}
