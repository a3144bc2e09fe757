import ./helpers { desk_with, down, left, open_sewing }

const end_key = "\x1b[F"

test "the steps go from the block's first seam to the top's last" {
  var desk = desk_with(:log_cabin)
  first = desk.press(open_sewing)
  expect first.contains("Straight seams all the way") and first.contains("Make 48 blocks")
  expect first.contains("1. Sew") and not first.contains("!")
  expect desk.press(end_key).contains("55. Sew rows 1-7 to row 8")
}

test "an inset is marked at its four inside corners, on both screens" {
  var desk = desk_with(:bright_hopes)
  screen = desk.press(each("", open_sewing))
  expect screen.contains("Needs inset seams, at each ! mark") and screen.count("!") == 1 + 4
}

test "the warning goes when a cut lets a seam run across, and comes back with undo" {
  var desk = desk_with(:bright_hopes)
  expect desk.press("]c" + down + left + "\r").contains("Straight seams")
  expect desk.press("u").contains("Needs inset seams")
}

test "a top of one plain block has nothing to sew" {
  var desk = desk_with(:blank)
  _ = desk.press(open_sewing + end_key + "\t\t\t" + "<".repeat(5) + "-".repeat(7))
  expect desk.press("\t\t\t").contains("There's nothing to sew.")
}
