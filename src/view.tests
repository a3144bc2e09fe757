// A Session runs the view with no terminal.
import ./design { Design }

test "the screen shows the starting block" {
  var app = App.new(Design.starter()), session = ui.Session.new((80, 24))
  frame = session.render((edit provider) => with ui.View = edit provider { show(edit app) })
  expect frame.text().contains("10 patches") and frame.text().contains("█ ")
}
