// Helpers for the tests that press keys on the Quilt top screen, and read its messages.
import ./design { Design }
import ./helpers { Desk, desk_for, down, open_top, right, tab }
import ./top { Top }

pub const dropped = "That dropped blocks from your layout. Undo brings them back."
pub const replaced = "That replaced your own layout. Undo brings it back."

pub fn message_on(screen: Str) -> Text? {
  screen.lines().first_where(line => line.contains("Undo brings")).map(line => copy line.trim())
}

pub table Action | keys: Str {
  turn           | "r"
  make_plain     | "x"
  go_right       | right
  go_down        | down
  look_round     | tab.repeat(6)
  bed            | "b"
  layout         | "l"
  narrow         | "<"
  widen          | ">"
  shorten        | "-"
  lengthen       | "+"
  undo           | "u"
  redo           | "U"
}

// Opens the Quilt top screen, set up so that each key is quick.
pub fn desk_for_many_keys(take stamped: Top) -> Desk {
  // In 24" blocks, the beds go from 2 × 2 to 5 × 4.
  var desk = desk_for(Design { ..Design.starter(), block_size: 24 * 8, top: stamped })

  // This fits a message, and leaves little room for the picture, which is slow to draw.
  desk.session.resize((62, 4))
  _ = desk.press(open_top)
  desk
}
