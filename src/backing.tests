import ./design { Design }
import ./helpers { bordered, unfinished }
import ./printout
import ./reading

// For a top of this many inches.
fn lines(width: Size, length: Size) -> List<Text> {
  back = Backing.behind(8 * width, 8 * length)
  [back.heading()] + back.directions()
}

test "panels run whichever way takes less fabric" {
  expect lines(72, 96)[..2]
    == ["Backing: 7 yd", `Cut 3 panels 80" long, and join them with ½" seams.`]
  expect lines(96, 96)[..2]
    == ["Backing: 9⅛ yd", `Cut 3 panels 104" long, and join them with ½" seams.`]
  expect lines(71, 95) == [
    "Backing: 6⅛ yd",
    `Cut 2 panels 103" long, and join them with ½" seams.`,
    `Backing and batting are 79" × 103".`,
  ]
}

test "on a tie they run lengthwise" {
  expect lines(52, 82)[1].starts_with(`Cut 2 panels 90" long`)
  expect lines(82, 52)[1].starts_with(`Cut 3 panels 60" long`)
}

test "one panel needs no joining" {
  expect lines(12, 12)
    == ["Backing: ⅝ yd", `Cut 1 panel 20" long.`, `Backing and batting are 20" × 20".`]
}

test "backing ends the list" {
  var planned = Design.starter()
  planned.finishing.toggle(:backing)
  expect reading.between(printout.text(planned), "\n\nBacking", "\n\nSEWING THE BLOCK").lines() == [
    ": 7 yd",
    `  Cut 3 panels 80" long, and join them with ½" seams.`,
    `  Backing and batting are 80" × 104".`,
  ]
}

test "backing reaches past the borders" {
  var planned = unfinished(5, 7)
  planned.finishing.outer_border = bordered(5, 7).finishing.outer_border
  planned.finishing.toggle(:backing)
  expect printout.text(planned).contains("Backing: 6⅛ yd\n  Cut 2 panels 103\" long")
}
