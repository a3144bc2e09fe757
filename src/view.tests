import ./helpers { desk_with }

test "changes are undone and redone in order, and a new one drops what was undone" {
  var desk = desk_with(:blank)
  expect desk.press("233u").contains("Patch A: Indigo")
  expect desk.press("u").contains("Patch A: Cream")
  expect desk.press("u").contains("There's nothing to undo.")
  expect desk.press("U").contains("Patch A: Indigo")
  expect not desk.press("").contains("nothing to")
  expect desk.press("5U").contains("There's nothing to redo.")
}
