import ./design { Design }
import ./helpers { desk_with, down, escape, left, open_fabrics, right, tab, with_width }
import ./reading

test "a digit chooses a fabric" {
  var desk = desk_with(:birds)
  expect desk.press(open_fabrics + "5").contains("> 5    Teal")
}

test "a name may hold letters that are keys elsewhere" {
  var desk = desk_with(:birds)
  expect desk.press(open_fabrics + down + "nquilt U 8{tab}\r").contains("> 2    quilt U 8 #2f4b8a")
  expect not desk.session.has_quit()
  expect desk.press("u").contains("> 2    Indigo")
}

test "a swatch brings its name, unless she has given one" {
  var desk = desk_with(:birds)
  expect desk.press(open_fabrics + right).contains("> 1    Indigo #2f4b8a")
  expect desk.press("nShirt\r" + left).contains("> 1    Shirt #f3e9d2")
}

test "a color or a name that won't do is refused" {
  var desk = desk_with(:birds)
  expect desk.press(open_fabrics + "#12345\r").contains("six hexadecimal digits")
  expect desk.press("F\r").contains("Cream #12345f")
  expect desk.press("n \r").contains("A fabric needs a name.")
  expect desk.press(escape).contains("Cream #12345f")
}

// What follows the marker on the chosen fabric's line, with single spaces.
fn chosen_line(screen: Str) -> Text { reading.between(screen, "> ", "\n").words().list().join(" ") }

test "every width and every key fits 80 × 24, even with a long name and a save that failed" {
  var desk = desk_with(:birds)
  desk.view.save_problem = "Not saved: the disk is full"
  screen = desk.press(open_fabrics + "nGrandmother's calicos\r")
  expect screen.count(` 40"`) == 8 and not screen.contains("…")
  expect screen.contains(each("#f3e9d2", "w set its usable width", "q quit"))
  expect chosen_line(desk.press("n{"calico ".repeat(12)}\rw34\r")).ends_with(`… 34"`)
}

test "a width from 18 to 60 is taken, for the chosen fabric alone" {
  var desk = desk_with(:birds)
  inches = each(18, 34, 60)
  screen = desk.press(open_fabrics + down + "w{inches}\r")
  expect chosen_line(screen) == "2 Indigo #2f4b8a {inches}\"" and screen.count(` 40"`) == 7
  expect desk.view.app.design.value == with_width(Design.starter(), 1, inches)
}

test "any other width is refused, and Esc cancels" {
  var desk = desk_with(:birds)

  // Eight times the last would wrap around to 34".
  typed = each("17", "61", "34.5", "wide", "", "-34", "3 4", "9".repeat(30), "2305843009213693986")
  expect desk.press(open_fabrics + "w{typed}\r")
    .contains("A width is a whole number of inches, from 18 to 60.")
  expect chosen_line(desk.press(escape)) == `1 Cream #f3e9d2 40"`

  _ = desk.press("w34" + escape)
  expect desk.press("u").contains("There's nothing to undo.")
}

test "a width stays through other colors and a new name" {
  var desk = desk_with(:birds)
  expect chosen_line(desk.press(open_fabrics + "w34\r" + right)) == `1 Indigo #2f4b8a 34"`
  expect chosen_line(desk.press("nFeed sack\r")) == `1 Feed sack #2f4b8a 34"`
  expect chosen_line(desk.press("#123456\r")) == `1 Feed sack #123456 34"`
  expect chosen_line(desk.press(left)) == `1 Feed sack #f3e9d2 34"`
}
