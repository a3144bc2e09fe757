import ./design { Design }
import ./finishing { Accent }
import ./helpers { bordered, listed_under, with_width }
import ./printout
import ./reading

test "binding comes last under its fabric, and counts in its yardage" {
  var planned = bordered(6, 6)
  planned.finishing.binding = Accent { is_on: true, fabric: 7 }
  listed = listed_under(planned, 7)
  expect listed[0] == "2⅝ yd"
  expect listed[7..]
    == [`Binding, 394" long`, `Cut 11 strips 2½" wide, and join them on the diagonal.`]
}

test "a fabric is listed even if it's only for the binding" {
  var planned = Design.starter()
  planned.finishing.binding = Accent { is_on: true, fabric: 7 }
  expect listed_under(planned, 7)
    == ["¾ yd", `Binding, 346" long`, `Cut 10 strips 2½" wide, and join them on the diagonal.`]
}

test "binding goes by its fabric's width, and backing doesn't" {
  (inches, strips, yards) = each((54, 7, "⅝"), (18, 23, "1¾"))
  var planned = with_width(Design.starter(), 7, inches)
  planned.finishing.binding = Accent { is_on: true, fabric: 7 }
  planned.finishing.toggle(:backing)
  expect reading.after(printout.text(planned), "\n\nPlum").lines()[..5] == [
    " (fabric 8): {yards} yd, with {inches}\" usable",
    `  Binding, 346" long`,
    "    Cut {strips} strips 2½\" wide, and join them on the diagonal.",
    "",
    "Backing: 7 yd",
  ]
}

test "one strip needs no joining" {
  expect Binding.around(55, 55, 40 * 8).directions() == [`Cut 1 strip 2½" wide.`]
  expect Binding.around(55, 56, 40 * 8).directions()
    == [`Cut 2 strips 2½" wide, and join them on the diagonal.`]
}
