import ./finishing { Finishing }
import ./helpers {
  back_tab, desk_for, desk_with, down, end_key, escape, left, open_cutting, right, tab, up,
}
import ./pattern { Pattern }
import ./printout
import ./samples { Sample }

test "a size that doesn't suit is warned of in three places, until it's changed" {
  var desk = desk_with(:log_cabin)
  for (keys, is_warned) in [("----", true), ("+", false), ("u", true), ("U", false)] {
    block_screen = desk.press(keys)
    lists = [desk.press(open_cutting), printout.text(desk.view.app.design.value)]
    _ = desk.press(back_tab.repeat(open_cutting.size))
    expect block_screen.contains(`10" doesn't suit this block.`) == is_warned
    for list in lists {
      expect list.contains(`10" doesn't suit this block. Try 9" or 10½".`) == is_warned
      for words in ["suit", "Trim each piece", "That's rounded"] {
        expect list.contains(words) == is_warned
      }
    }
  }
}

test "= acts as + on each screen that has one" {
  var desk = desk_with(:birds)
  expect desk.press("=").contains(`12½" block`)
  expect desk.press(tab + "=").contains("6 × 9 blocks")
  expect desk.press(tab + "=").contains(`Sashing, 2¼" wide`)
}

const special_keys = [
  tab,
  tab,
  back_tab,
  up,
  down,
  left,
  right,
  escape,
  end_key,
  "c\r",
  "j\r",
  "w20\r",
]

const plain_keys = "\r\rcjngG+-<>[]28 rmxlbz#wuU"

fn key_for(choice: Size) -> Text {
  index = choice % (special_keys.size + plain_keys.size)
  special_keys.get(index) else "{Char(plain_keys[index - special_keys.size])}"
}

type Presses = List<u8> where it.size <= 30

test "no keys break the program on any screen size, and undo leads back to the start" (
  start: Sample,
  chosen: Finishing,
  screen: Screen,
  presses: Presses,
  columns: u8,
  rows: u8,
) {
  var desk = desk_for(Design { ..Design.starter(), block: start.drafted(), finishing: chosen })
  desk.view.screen = each(Screen.block, screen)
  opened = copy desk.view.app.design
  desk.session.resize((Int(columns) / 2, Int(rows) / 6))
  for press in presses {
    _ = desk.press(key_for(press))
    expect desk.view.app.pattern.value == Pattern.of(desk.view.app.design.value)
  }

  _ = desk.press(escape + "u".repeat(presses.size))
  expect desk.view.app.design == opened
}
