import ./helpers { back_tab, bordered, desk_for, desk_with, down, open_top, right, tab }
import ./printout
import ./top { Top }
import ./top_keys { Action, desk_for_many_keys, dropped, message_on, replaced }

test "a square is turned and mirrored, and that stamp can be used again" {
  var desk = desk_with(:birds)
  expect desk.press(open_top).contains("Barn raising")
  expect desk.press("r").contains("Here:  turned right")
  expect desk.press("m").contains("Here:  mirrored, turned left")
  expect desk.press(down + " " + right + "x").contains("Your own layout")

  top = desk.view.app.design.top
  expect top.at(0, 1) == Stamp { turns: 3, is_mirrored: true } and top.at(1, 1) is none
}

test "on a plain square, r turns the stamp in hand and stamps that" {
  var desk = desk_with(:birds)
  expect desk.press(open_top + "r" + right + "x").contains("Here:  plain")
  screen = desk.press("r")
  expect screen.contains("Here:  turned halfway") and screen.contains("Stamp: turned halfway")
}

test "a digit chooses the fabric that plain squares are cut from" {
  var desk = desk_with(:birds)
  _ = desk.press(open_top + "x7")
  expect printout.text(desk.view.app.design.value).contains("""
    Sage (fabric 7): ⅜ yd
      1 square for the plain squares
        Cut 1 at 12½" × 12½", from 1 strip 12½" wide.
    """)
}

test "l goes through the layouts, and b through the beds" {
  var desk = desk_with(:birds)
  expect desk.press(open_top + "l").contains("Furrows")
  expect desk.press("b").contains(`84" × 96", full size`)
  expect desk.press("b").contains(`96" × 96", queen size`)
  expect desk.press("b").contains(`108" × 96", king size`)
  expect desk.press("b").contains(`36" × 48", crib size`)
}

test "l skips the layouts that look the same on a single block" {
  var desk = desk_with(:birds)
  expect desk.press(open_top + "<".repeat(5) + "-".repeat(7)).contains("1 × 1 blocks")
  for title in ["Pinwheels", "All plain", "Straight set", "Barn raising"] {
    expect desk.press("l").contains(title)
  }
}

test "b counts the sashing and the borders" {
  var desk = desk_for(bordered(6, 8))
  expect desk.press(open_top).contains(`96" × 124", queen size`)
  expect desk.press("b").contains(`40" × 54", crib size`)
  queen = desk.press("bbbb")
  expect queen.contains(`96" × 96", queen size`) and queen.contains("6 × 6 blocks")
}

test "a top keeps one block, even if its borders alone would cover the bed" {
  var wide = bordered(6, 8)
  (wide.finishing.inner_border.width, wide.finishing.outer_border.width) = (12 * 8, 12 * 8)
  var desk = desk_for(wide)
  expect desk.press(open_top + "b").contains("1 × 1 blocks")
}

test "the cursor stays on the top as that shrinks" {
  var desk = desk_with(:birds)
  expect desk.press(open_top + right.repeat(9) + down.repeat(9)).contains("Row 8, square 6")
  expect desk.press("<--").contains("Row 6, square 5")
  expect desk.press("<<<<<").contains("from 1 to 60 blocks")
}

test "the cursor is in view on a top that's larger than the screen" {
  var desk = desk_with(:blank)
  _ = desk.press(open_top + ">".repeat(30) + "+".repeat(30) + each("", "z"))
  expect desk.press(right.repeat(35) + down.repeat(37)).contains("█")
}

test "b goes round the beds and back to her own layout, and says which of them drop blocks" {
  var desk = desk_with(:birds)
  _ = desk.press(open_top + "r")
  hers = copy desk.view.app.design.top
  for (columns, rows, plain) in [(7, 8, 8), (8, 8, 16), (9, 8, 24), (3, 4, 0), (5, 6, 0)] {
    expect message_on(desk.press("b")) == if plain == 0 { dropped } else { none }
    top = desk.view.app.design.top
    expect (top.columns, top.rows, top.plain_count()) == (columns, rows, plain)
  }

  expect message_on(desk.press("b")) is none and desk.view.app.design.top == hers
}

test "after any other key, b resizes what's left" {
  var desk = desk_with(:birds)
  other = each(right, "z", "uU", "?", tab + back_tab, back_tab + tab)
  expect message_on(desk.press(open_top + "rbbbb" + other + "b")) is none
  expect desk.view.app.design.top.plain_count() == 5 * 6 - 3 * 4
}

test "l says that it replaced her own layout, and undo brings that back" {
  var desk = desk_with(:birds)
  _ = desk.press(open_top + "r")
  hers = copy desk.view.app.design.top
  screen = desk.press("l")
  expect screen.contains("Straight set") and message_on(screen) == replaced
  expect message_on(desk.press("u")) is none and desk.view.app.design.top == hers
}

test "< and - say that they dropped her blocks, until her next key" {
  var desk = desk_with(:birds)
  expect message_on(desk.press(open_top + "r" + each("<", "-"))) == dropped
  desk.session.advance(1m)
  expect message_on(desk.press("")) == dropped
  expect message_on(desk.press(right)) is none
}

test "nothing is said of plain squares, or of a ready-made layout" {
  var desk = desk_with(:birds)
  expect message_on(desk.press(open_top + each("r><", "r+-", "l", "b", "bbbb", "<", "-"))) is none
}

type Repeats = Int where 1 <= it <= 7
type Actions = List<(Action, Repeats)> where it.size <= 6

fn blocks(top: Top) -> List<(Int, Int, Stamp)> {
  var found = List<(Int, Int, Stamp)>()
  for index, cell in top.cells {
    if cell is some(stamp) {
      found.push((index % top.columns, index / top.columns, stamp))
    }
  }

  found
}

fn has_all(top: Top, hers: Top) -> Bool { Set.of(blocks(top)).has_all(Set.of(blocks(hers))) }

test "whatever she presses, she's told just when her own layout loses blocks, and one undo mends it" (
  cells: [Stamp?; 12],
  actions: Actions,
) {
  var hers = Top.filled(3, 4, 0, (column, row) => cells[3 * row + column])
  var desk = desk_for_many_keys(hers), last: Action? = none
  for action in actions.flat_map(((repeated, count)) => List.filled(count, repeated)) {
    if not (action is :bed and last == :bed) { hers = desk.view.app.design.top }
    last = action
    message = message_on(desk.press(action.keys))
    top = copy desk.view.app.design.top
    is_her_own = hers.layout() is none
    is_resized = action is :bed or (top.columns, top.rows) != (hers.columns, hers.rows)
    if is_her_own and is_resized {
      fitting = blocks(hers).filter(((column, row, _)) => column < top.columns and row < top.rows)
      if action is not :undo { expect blocks(top) == fitting }
      expect message == if has_all(top, hers) { none } else { dropped }
    } else if action is not :redo {
      expect message == if is_her_own and action is :layout { replaced } else { none }
    }

    if message is some(told) {
      var trial = copy desk.view.app
      trial.undo()
      expect has_all(trial.design.top, hers)
      trial.begin_key()
      trial.redo()
      expect trial.design.top == top and trial.notice == told
    }
  }
}
