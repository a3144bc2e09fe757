// Estimates fabric the way a quilter cuts it: strips across the bolt, and then blanks from those.
import ./allowance
import ./fabric { UsableWidth }
import ./inches { Eighths }

pub const eighth_of_a_yard = 36

// For shrinking, and for straightening the edge.
pub const spare_percent = 5

// Each strip is cut across the bolt, and is `width` wide.
pub data Strips { count: Int, width: Eighths, usage: Usage }

pub type Usage =
  // Each strip is cut into up to this many blanks.
  | cut_apart(blanks_each: Int)
  // The strips are sewn into one piece, as for long sashing and borders, binding and backing.
  | joined

pub fn Strips.length(self) -> Int { @count * @width }

pub fn Strips.text(self) -> Text { "{@count.with_noun("strip")} {inches.text(@width)} wide" }

// Whether these are the fewest strips that hold the blanks side by side, within the usable width.
pub spec fn Strips.hold_whole(self, blanks: Int, long: Int, short: Int, usable: Int) -> Bool {
  :cut_apart(each) = @usage else return false
  (@count - 1) * each < blanks <= @count * each
    and ((@width == long and each * short <= usable) or (@width == short and each * long <= usable))
}

// Whether these are the fewest strips that hold the blanks once each join has taken ½".
pub spec fn Strips.hold_once_joined(self, blanks: Int, long: Int, short: Int, usable: Int) -> Bool {
  @usage is :joined
    and @width == short
    and (@count - 1) * usable - (@count - 2) * 4
      < blanks * long
      <= @count * usable - (@count - 1) * 4
}

// Lays the blanks whichever way takes less fabric.
pub fn strips_for(blanks: Size, long: Eighths, short: Eighths, usable: UsableWidth) -> Strips {
  require 0 < short <= long, short <= usable
  claim result.hold_whole(blanks, long, short, usable)

  wide = strips_of(blanks, usable, width: long, along: short)
  if long > usable { return wide }
  narrow = strips_of(blanks, usable, width: short, along: long)
  if narrow.length() <= wide.length() { narrow } else { wide }
}

fn strips_of(blanks: Size, usable: UsableWidth, width: Eighths, along: Eighths) -> Strips {
  blanks_each = usable / along
  Strips { count: blanks.ceil_div(blanks_each), width, usage: :cut_apart(blanks_each) }
}

// The strips are joined end to end, and all of the blanks are cut from that one length.
pub fn joined_strips_for(
  blanks: Size,
  long: Eighths,
  short: Eighths,
  usable: UsableWidth,
) -> Strips {
  claim result.hold_once_joined(blanks, long, short, usable)

  Strips {
    count: widths_to_join(blanks * long, usable, lost: 2 * allowance.seam),
    width: short,
    usage: :joined,
  }
}

// Returns the fewest widths of the bolt that make this length, if `lost` goes into each join.
pub fn widths_to_join(length: Eighths, usable: UsableWidth, lost: Eighths) -> Int {
  (length - lost).ceil_div(usable - lost)
}

// Returns eighths of a yard.
pub fn to_buy(strips: [Strips]) -> Int {
  // An eighth of a yard is 4½", or 36 eighths of an inch.
  claim result * 36 * 100 >= strips.sum(each => each.count * each.width) * 105
  claim (result - 1) * 36 * 100 < strips.sum(each => each.count * each.width) * 105

  needed = strips.sum(each => each.count * each.width)
  (needed * (100 + spare_percent)).ceil_div(100 * eighth_of_a_yard)
}

pub fn text(eighths_of_a_yard: Int) -> Text { "{inches.fraction(eighths_of_a_yard)} yd" }
