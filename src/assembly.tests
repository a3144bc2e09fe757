import ./geometry { box, polygon }

// Two squares above a strip that's as long as both.
fn brick() -> Assembly {
  Assembly.of([box(0, 0, 1, 1), box(1, 0, 2, 1), box(0, 1, 2, 2)])
}

test "sections are sewn along a side that they share" {
  var work = brick()
  row = work.sew(0, 1)
  expect not work.is_finished() and work.parts_of(row) == [true, true, false, true]

  whole = work.sew(row, 2)
  expect work.is_finished() and work.sections[whole].outline == box(0, 0, 2, 2)
  expect work.parts_of(whole).all(is_part => is_part)
}

test "a short side can't be sewn to a long one" {
  var work = brick()
  expect work.sew(0, 2) fails Refusal.edges_differ
}

test "a section can't be used twice, or before it's made" {
  var work = brick()
  expect work.sew(0, 0) fails Refusal.not_free
  expect work.sew(3, 2) fails Refusal.not_free
  expect work.set_in([0, 0, 2]) fails Refusal.not_free
  _ = work.sew(0, 1)
  expect work.sew(1, 0) fails Refusal.not_free
}

test "a step can't leave an inside corner" {
  var work = Assembly.of([box(0, 1, 1, 2), polygon([(1, 1), (2, 0), (1, 2)]), box(5, 5, 6, 6)])
  expect work.sew(0, 1) fails Refusal.not_convex
  expect work.set_in([0, 1, 2]) fails Refusal.not_convex
}
