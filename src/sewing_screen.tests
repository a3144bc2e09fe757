import ./helpers { bordered, desk_for, desk_with, down, end_key, left, open_sewing, pixels_of, tab }

test "the steps go from the block's first seam to the top's last" {
  var desk = desk_with(:log_cabin)
  first = desk.press(open_sewing)
  expect first.contains("Straight seams all the way") and first.contains("Make 48 blocks")
  expect first.contains("1. Sew") and not first.contains("!")
  expect desk.press(end_key).contains("55. Sew rows 1-7 to row 8")
}

test "an inset is marked at its four inside corners, on both screens" {
  var desk = desk_with(:bright_hopes)
  screen = desk.press(each("", open_sewing))
  expect screen.contains("Needs inset seams, at each ! mark") and screen.count("!") == 1 + 4
}

test "the warning goes when a cut lets a seam run across, and comes back with undo" {
  var desk = desk_with(:bright_hopes)
  expect desk.press("]c" + down + left + "\r").contains("Straight seams")
  expect desk.press("u").contains("Needs inset seams")
}

test "a top of one plain block has nothing to sew" {
  var desk = desk_with(:blank)
  _ = desk.press(open_sewing + end_key + tab.repeat(3) + "<".repeat(5) + "-".repeat(7))
  expect desk.press(tab.repeat(3)).contains("There's nothing to sew.")
}

test "each step of the top lights what it joins, and marks its seam" {
  planned = bordered(2, 2)
  var desk = desk_for(planned), lit = List<Text>()
  _ = desk.press(open_sewing + down.repeat(8))
  for _ in 0..16 {
    _ = desk.press(down)
    frame = desk.render()
    expect pixels_of(highlight, frame) > 0

    // Indigo is in the blocks, Teal in the sashing and Chambray in the cornerstone.
    shown = [1, 4, 5, 6, 7].filter(id => pixels_of(planned.color(id), frame) > 0)
    lit.push(shown.map(id => planned.fabrics[id].name[..1]).join(""))
  }

  expect lit.join(" ") == "IT IT TC TC IT IT ITC ITC ITCS ITCS ITCS ITCS ITCSP ITCSP ITCSP ITCSP"
}
