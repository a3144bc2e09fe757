// Undo and redo, by the keys.
import ./helpers { Desk, desk_with, open_top, unfinished }
import ./top_keys { Action, desk_for_many_keys, dropped, message_on, replaced }

test "changes are undone and redone in order, and a new one drops what was undone" {
  var desk = desk_with(:blank)
  expect desk.press("233u").contains("Patch A: Indigo")
  expect desk.press("u").contains("Patch A: Cream")
  expect desk.press("u").contains("There's nothing to undo.")
  expect desk.press("U").contains("Patch A: Indigo")
  expect not desk.press("").contains("nothing to")
  expect desk.press("5U").contains("There's nothing to redo.")
}

test "redo says again that a change dropped or replaced her blocks, and undo still mends it" {
  var desk = desk_with(:birds)
  (keys, told) = each(("bbbbb", dropped), ("<", dropped), ("l", replaced))
  made = desk.press(open_top + "r" + keys)
  undone = desk.press("u")
  expect message_on(made) == told and message_on(undone) is none
  expect desk.press("U") == made and desk.press("u") == undone
}

test "one undo brings back what two beds in a row dropped" {
  var desk = desk_with(:birds)
  expect desk.press(open_top + "rbbbbbu").contains("king size")
  expect desk.view.app.design.top.plain_count() == 24
}

test "redo says nothing of a bed that dropped no blocks, though the one before it did" {
  var desk = desk_with(:birds)
  expect desk.press(open_top + "<<----r").contains("4 × 4 blocks")
  hers = copy desk.view.app.design
  crib = desk.press("b")
  expect crib.contains("3 × 4 blocks") and message_on(crib) == dropped
  throw = desk.press("b")
  expect throw.contains("5 × 6 blocks") and message_on(throw) is none
  expect desk.view.app.design.top.plain_count() == 14

  expect message_on(desk.press("u")) is none and desk.view.app.design == hers
  redone = desk.press("U")
  expect message_on(redone) is none and redone == throw
}

test "redo says nothing of going round the beds and back to twin" {
  var desk = desk_with(:birds)
  _ = desk.press(open_top + "r")
  hers = copy desk.view.app.design
  expect desk.press("bbbbbbu").contains("king size")
  expect desk.view.app.design.top.plain_count() == 24
  expect message_on(desk.press("U")) is none and desk.view.app.design == hers
}

test "going round the beds to the very same design leaves no step to undo" {
  var desk = desk_with(:birds)
  _ = desk.press(open_top + "bbbr")
  hers = copy desk.view.app.design
  expect desk.press("bbbbbb").contains("king size") and desk.view.app.design == hers

  undone = desk.press("u")
  expect undone.contains("Barn raising") and undone.contains("9 × 8 blocks")
  expect message_on(desk.press("U")) is none and desk.view.app.design == hers
  expect desk.press("U").contains("There's nothing to redo.")
}

test "going round the beds to the very same design keeps the message that it first had" {
  var desk = desk_with(:birds)
  made = desk.press(open_top + "bbb>r<")
  expect made.contains("king size") and message_on(made) == dropped
  expect message_on(desk.press("bbbbbb")) is none
  expect desk.press("u").contains("10 × 8 blocks") and desk.press("U") == made
}

test "going round the beds and on to one that drops blocks is one step" {
  var desk = desk_with(:birds)
  _ = desk.press(open_top + "bbbr")
  hers = copy desk.view.app.design
  crib = desk.press("bbbbbbb")
  expect crib.contains("crib size") and message_on(crib) == dropped
  expect desk.press("u").contains("Your own layout") and desk.view.app.design == hers

  undone = desk.press("u")
  expect undone.contains("Barn raising") and undone.contains("9 × 8 blocks")
}

// The designs that she can undo and redo to, each with the message that she got on making it.
type Diary { entries: List<(Design, Text?)>, current: Size = 0, is_on_dropping_bed: Bool = false }

// Presses the key, and holds undo and redo to the diary.
fn Diary.follow(edit self, edit desk: Desk, action: Action) {
  screen = desk.press(action.keys)
  (design, message) = (copy desk.view.app.design.value, message_on(screen))
  match action {
    :undo => {
      expect screen.contains("There's nothing to undo.") == (@current == 0)
      if @current > 0 { @current -= 1 }
      expect design == @entries[@current].0 and message is none
    }
    :redo => if @current + 1 < @entries.size {
      @current += 1
      expect (design, message) == @entries[@current]
    } else {
      expect screen.contains("There's nothing to redo.") and design == @entries[@current].0
    }
    else => if design != @entries[@current].0 {
      if action is :bed and @is_on_dropping_bed { @current -= 1 }
      @entries.truncate(@current + 1)
      if design != @entries[@current].0 {
        @entries.push((design, message))
        @current += 1
      }
    }
  }

  @is_on_dropping_bed = action is :bed and message == dropped
}

type Side = Int where 2 <= it <= 6
type Beds = Int where 0 <= it <= 7

// She presses a key once or twice, and then b some number of times.
type Rounds = List<(Action, Bool, Beds)> where it.size <= 4

test "whatever she presses, redo gives each design with just the message that it first had" (
  columns: Side,
  rows: Side,
  rounds: Rounds,
) {
  var desk = desk_for_many_keys(unfinished(columns, rows).top)
  var diary = Diary { entries: [(desk.view.app.design.value, none)] }
  diary.follow(edit desk, :turn)
  for (action, is_twice, beds) in rounds {
    for _ in 0..if is_twice { 2 } else { 1 } { diary.follow(edit desk, action) }
    for _ in 0..beds { diary.follow(edit desk, :bed) }
  }

  for _ in 0..=diary.current { diary.follow(edit desk, :undo) }
  for _ in 0..diary.entries.size { diary.follow(edit desk, :redo) }
}
