test "sixteen 2½\" squares come from one strip, and seventeen from two" {
  expect strips_for(16, 20, 20, 40 * 8) == Strips { count: 1, width: 20, usage: :cut_apart(16) }
  expect strips_for(17, 20, 20, 40 * 8).count == 2
}

test "rectangles lie whichever way wastes less" {
  expect strips_for(3, 100, 20, 40 * 8) == Strips { count: 1, width: 20, usage: :cut_apart(3) }
  expect strips_for(16, 100, 20, 40 * 8) == Strips { count: 1, width: 100, usage: :cut_apart(16) }
}

test "a blank that's longer than the bolt is wide lies along it" {
  expect strips_for(1, 400, 20, 40 * 8) == Strips { count: 1, width: 400, usage: :cut_apart(16) }
}

test "a yard of strips takes a little more than a yard" {
  expect text(to_buy([Strips { count: 8, width: 36, usage: :cut_apart(8) }])) == "1⅛ yd"
}
