// Estimates fabric the way a quilter cuts it: strips across the bolt, and then blanks from those.
import ./inches { Eighths }

// Of a 42" bolt, this much is left between the selvages.
pub const usable_width = 40 * inches.per_inch
pub const eighth_of_a_yard = 36

// For shrinking, and for straightening the edge.
pub const spare_percent = 5

// Each strip is `width` wide, and is cut into up to `blanks_each` blanks.
pub data Strips { count: Int, width: Eighths, blanks_each: Int }

pub fn Strips.length(self) -> Int { @count * @width }

// Lays the blanks whichever way takes less fabric.
pub fn strips_for(blanks: Size, long: Eighths, short: Eighths) -> Strips {
  require 0 < short <= long, short <= usable_width
  claim result.count * result.blanks_each >= blanks
  claim (result.count - 1) * result.blanks_each < blanks
  claim (result.width == long and result.blanks_each * short <= 40 * 8)
    or (result.width == short and result.blanks_each * long <= 40 * 8)

  wide = strips_of(blanks, width: long, along: short)
  if long > usable_width { return wide }
  narrow = strips_of(blanks, width: short, along: long)
  if narrow.length() <= wide.length() { narrow } else { wide }
}

fn strips_of(blanks: Size, width: Eighths, along: Eighths) -> Strips {
  blanks_each = usable_width / along
  Strips { count: blanks.ceil_div(blanks_each), width, blanks_each }
}

// Returns eighths of a yard.
pub fn to_buy(strips: [Strips]) -> Int {
  // An eighth of a yard is 4½", or 36 eighths of an inch.
  claim result * 36 * 100 >= strips.sum(each => each.count * each.width) * 105
  claim (result - 1) * 36 * 100 < strips.sum(each => each.count * each.width) * 105

  needed = strips.sum(each => each.count * each.width)
  (needed * (100 + spare_percent)).ceil_div(100 * eighth_of_a_yard)
}

pub fn text(eighths_of_a_yard: Int) -> Text { "{inches.fraction(eighths_of_a_yard)} yd" }
