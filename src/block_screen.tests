import ./helpers { desk_with, down, right }

test "a patch is chosen with the arrows or by letter, and colored with a digit" {
  var desk = desk_with(:bright_hopes)
  expect desk.press("").contains("Patch A: Teal")
  expect desk.press(down).contains("Patch D: Cheddar")
  expect desk.press("8").contains("Patch D: Plum")
  expect desk.press(right + right).contains("Patch B: Teal")
  expect desk.press("[[").contains("Patch E: Teal")
  expect desk.press("]").contains("Patch A: Teal")
}
