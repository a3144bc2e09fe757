import ./helpers { desk_with, down, open_finishing, up }

test "all six parts, the fabrics and the keys fit 80 × 24, even with a save that failed" {
  var desk = desk_with(:birds)
  desk.view.save_problem = "Not saved: the disk is full"
  screen = desk.press(open_finishing)
  expect screen.count("2    Indigo") == 5 + 1 and not screen.contains("…")
  for words in [
    "Quilt top  Finishing  Cutting list  Sewing order  Fabrics",
    `> [ ] Sashing, 2" wide`,
    "[ ] Cornerstones (need sashing)",
    `[ ] Inner border, 2" wide`,
    `[ ] Outer border, 2" wide`,
    "[ ] Binding",
    "[ ] Backing",
    "8    Plum",
    "1-8 fabric  + - width",
    "q quit",
  ] {
    expect screen.contains(words)
  }
}

test "the keys change the chosen part and no other, and each can be undone" {
  var desk = desk_with(:birds)
  (part, start) = (each(Part.all), Design.starter())
  expect desk.press(open_finishing + down.repeat(Int(part)) + " 5++-")
    .contains("> [x] {part.title}")

  chosen = desk.view.app.design.finishing
  expect desk.view.app.design.value == Design { ..start, finishing: chosen }
  for other in Part.all {
    expect chosen.is_on(other) == (other == part)
    expect (chosen.fabric(other) == 4) == (other == part and part != :backing)
    expect chosen.width(other)
      == start.finishing.width(other).map(_ => if other == part { 18 } else { 16 })
  }

  expect desk.press(" ").contains("> [ ] {part.title}")
  _ = desk.press("u")
  expect desk.view.app.design.finishing == chosen
  _ = desk.press("uuuuu")
  expect desk.view.app.design.value == start
}

test "a width goes from ½\" to 12\"" {
  var desk = desk_with(:birds)
  expect desk.press(open_finishing + "-".repeat(6)).contains(`Sashing, ½" wide`)
  expect desk.press("-").contains(`from ½" to 12" wide`)
  expect desk.press("+".repeat(46)).contains(`Sashing, 12" wide`)
  expect desk.press("+").contains(`from ½" to 12" wide`)
}

test "a key that doesn't apply to a part says why" {
  var desk = desk_with(:birds)
  expect desk.press(open_finishing + up + "3").contains("Backing is bought separately.")
  expect desk.press(up + "+").contains("Only sashing and borders have a width to set.")
  expect desk.press("u").contains("There's nothing to undo.")
}
