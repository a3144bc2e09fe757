import ./helpers { desk_with, open_cutting }

test "the list follows the design" {
  var desk = desk_with(:blank)

  // Three fit across the bolt, so that's 16 strips of 12½", or 200", and 5% more.
  screen = desk.press(open_cutting)
  expect screen.contains("Cream: 5⅞ yd") and screen.contains("48 squares for A")
  expect screen.contains(`Cut 48 at 12½" × 12½", from 16 strips 12½" wide.`)

  recolored = desk.press(helpers.back_tab.repeat(open_cutting.size) + "2" + open_cutting)
  expect recolored.contains("Indigo: 5⅞ yd") and not recolored.contains("Cream")
}

test "a long list scrolls" {
  var desk = desk_with(:log_cabin)
  expect not desk.press(open_cutting).contains("Teal")
  expect desk.press("\x1b[6~\x1b[6~").contains("Teal")
}
