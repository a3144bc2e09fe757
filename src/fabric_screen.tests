import ./helpers { desk_with, down, escape, left, open_fabrics, right }

test "a name may hold letters that are keys elsewhere" {
  var desk = desk_with(:birds)
  expect desk.press(open_fabrics + down + "nquilt U 8\t\r").contains("> 2    quilt U 8 #2f4b8a")
  expect not desk.session.has_quit()
  expect desk.press("u").contains("> 2    Indigo")
}

test "a swatch brings its name, unless she has given one" {
  var desk = desk_with(:birds)
  expect desk.press(open_fabrics + right).contains("> 1    Indigo #2f4b8a")
  expect desk.press("nShirt\r" + left).contains("> 1    Shirt #f3e9d2")
}

test "a color or a name that won't do is refused" {
  var desk = desk_with(:birds)
  expect desk.press(open_fabrics + "#12345\r").contains("six hexadecimal digits")
  expect desk.press("F\r").contains("Cream #12345f")
  expect desk.press("n \r").contains("A fabric needs a name.")
  expect desk.press(escape).contains("Cream #12345f")
}
