import ./design
import ./helpers {
  back_tab, bordered, desk_for, desk_with, open_cutting, open_top, page_down, right, tab,
  unfinished, with_width,
}
import ./printout
import ./reading
import ./samples { Sample }

test "the list follows the design" {
  var desk = desk_with(:blank)

  // Three fit across the bolt, so that's 16 strips of 12½", or 200", and 5% more.
  screen = desk.press(open_cutting)
  expect screen.contains("Cream: 5⅞ yd") and screen.contains("48 squares for A")
  expect screen.contains(`Cut 48 at 12½" × 12½", from 16 strips 12½" wide.`)

  recolored = desk.press(back_tab.repeat(open_cutting.size) + "2" + open_cutting)
  expect recolored.contains("Indigo: 5⅞ yd") and not recolored.contains("Cream")
}

test "a long list scrolls" {
  var desk = desk_with(:log_cabin)
  expect not desk.press(open_cutting).contains("Teal")
  expect desk.press(page_down.repeat(2)).contains("Teal")
}

test "the screen says all that the printed list does, in the same order" {
  var planned = if each(false, true) { bordered(6, 8) } else { unfinished(6, 8) }
  planned.block = each(Sample.all).drafted()
  if each(false, true) {
    (planned.finishing.binding.is_on, planned.finishing.has_backing) = (true, true)
  }

  var desk = desk_for(with_width(planned, 0, each(40, 34)))
  desk.session.resize((200, 100))

  // The top gets a mirrored block and a plain square.
  screen = desk.press(open_top + "m" + right + "x" + tab.repeat(2)).words().list().join(" ")
  printed = printout.text(desk.view.app.design.value)
  var list = copy reading.between(printed, "CUTTING LIST\n", "SEWING THE BLOCK")
  for id, cloth in desk.view.app.design.fabrics {
    list = list.replace("{cloth.name} (fabric {id + 1})", "{id + 1} {cloth.name}")
  }

  expect screen.contains(list.words().list().join(" "))
}

test "a fabric that's too narrow for a patch is warned of without scrolling" {
  var desk = desk_for(with_width(design.Design { ..unfinished(6, 8), block_size: 36 * 8 }, 1, 25))
  expect desk.press(open_cutting)
    .contains(`Indigo (fabric 2) is too narrow: it has 25" usable, and a patch needs 26".`)
}
