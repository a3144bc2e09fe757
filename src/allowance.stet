// Cutting sizes that leave room for seams. The arithmetic is in whole numbers, and always rounds
// up, so that can be proved. Lengths on the grid are squared, as they are in a Shape.
part allowance_spec, allowance_lemmas

import ./block { Grid }
import ./design { BlockSize }
import ./inches { Eighths }

// A quarter of an inch.
pub const seam: Eighths = 2

// A grid square is `block_size / grid` eighths of an inch across.
pub data Scale { block_size: BlockSize, grid: Grid }

// Triangles are worked out in ticks. There are `grid` times this many to an eighth of an inch, so
// that a grid square is a whole number of them. With fewer, a few sizes that are just under a mark
// on the ruler would be rounded up past it, and with many more the largest block would overflow.
const fineness = 131_072

// This is for showing, and isn't rounded up.
pub fn Scale.length(self, squared: Int) -> F64 {
  F64(squared).sqrt() * F64(@block_size) / F64(@grid)
}

// Returns the square of a length as the grid measures it, if that's a whole number.
pub fn Scale.on_grid(self, length: Eighths) -> Int? {
  (scaled, unit) = ((length * @grid) * (length * @grid), @block_size * @block_size)
  if scaled % unit == 0 { scaled / unit } else { none }
}

// Whether the length is a whole number of eighths of an inch.
pub fn Scale.is_on_a_mark(self, squared: Size) -> Bool {
  claim if result { @measures(@mark_below(squared), squared) }
  claim every eighths: Int {
    if @measures(eighths, squared) { result }
  }

  scaled = squared * @block_size * @block_size
  root = scaled.isqrt()
  prove every eighths: Int {
    if @measures(eighths, squared) { root == eighths * @grid and root % @grid == 0 }
  }

  root * root == scaled and root % @grid == 0
}

// Returns the size to cut for a straight side, whose length is the root of `squared / divisor`.
// It gains ¼" at each end, which is the trade's usual ½".
pub fn Scale.across(self, squared: Size, divisor: Size = 1) -> Eighths {
  require divisor > 0
  claim @has_room_across(result, squared, divisor)
  claim not @has_room_across(result - 1, squared, divisor)
  claim every cut: Int {
    if @has_room_across(cut, squared, divisor) { cut >= result }
  } by {
    a_wider_cut_has_room(self, cut, result - 1, squared, divisor)
  }

  claim if squared <= @grid * @grid * divisor { result <= @block_size + 4 }
  claim if divisor == 1 and @is_on_a_mark(squared) { @measures(result - 4, squared) }

  least = (squared * @block_size * @block_size).ceil_div(divisor)
  root = root_up(least)
  shows = root.ceil_div(@grid)

  proof squares_keep_order(root, shows * @grid)
  proof squares_keep_order((shows - 1) * @grid, root - 1)
  spec less = (shows - 1) * @grid
  proof scaling_keeps_order(divisor, less * less, least - 1)
  spec whole = @block_size * @grid
  proof scaling_keeps_order(@block_size * @block_size, squared, @grid * @grid * divisor)
  proof squares_keep_order(whole, less)

  shows + 2 * seam
}

// Returns the sides of a rectangle that's cut in two for right triangles with these legs.
//
// Where the legs are equal, each gains ¼" at the right angle. At its 45° tip it gains ¼" and √2
// times ¼" more. That's 0.85" in all, which rounds up to a half-square triangle's usual ⅞".
pub fn Scale.for_halves(self, first: Size, second: Size) -> (Eighths, Eighths) {
  require first > 0, second > 0
  claim @has_room_in_half(result.0, result.1, first, second)
  claim if first >= second { result.0 >= result.1 }
  claim if first <= second { result.0 <= result.1 }
  claim if min(first, second) <= @grid * @grid { min(result.0, result.1) <= @block_size + 8 }
  claim if first == second and @is_on_a_mark(first) { @measures(result.0 - 7, first) }

  eighth = @grid * fineness
  (x, y) = (@ticks(first), @ticks(second))
  slope = root_up(x * x + y * y)

  // A leg gets one seam allowance at the right angle, and more at its tip, the sharper that is.
  reach = x * y + seam * eighth * (x + y + slope)
  (across, down) = (reach.ceil_div(y * eighth), reach.ceil_div(x * eighth))

  proof tips_clear_the_diagonal(across * eighth, down * eighth, x, y, slope, 2 * eighth)
  prove if first >= second { x >= y }
  prove if first <= second { x <= y }
  proof dividing_turns_order(reach, x * eighth, y * eighth)
  proof short_leg_gains_an_inch_at_most(x, y, slope, eighth, @block_size, reach)

  // The same goes for whichever leg is the shorter.
  proof short_leg_gains_an_inch_at_most(y, x, slope, eighth, @block_size, reach)
  prove if y <= x and y <= @block_size * eighth { down <= @block_size + 8 }
  prove if x <= y and x <= @block_size * eighth { across <= @block_size + 8 }
  spec mark = @mark_below(first)
  prove if first == second and @measures(mark, first) { across == mark + 7 } by {
    a_mark_in_ticks(self, mark, first, x)
    equal_legs_gain_seven_eighths(mark, x, y, slope, eighth, reach)
  }

  (across, down)
}

// Returns the side of a square that's cut in four for triangles with this hypotenuse.
//
// That has a 45° tip at both ends, so it gains ½" and √2 times ½" more. That's 1.21" in all, which
// rounds up to a quarter-square triangle's usual 1¼".
pub fn Scale.for_quarters(self, hypotenuse: Size) -> Eighths {
  claim @has_room_in_quarter(result, hypotenuse)
  claim if @is_on_a_mark(hypotenuse) { @measures(result - 10, hypotenuse) }

  eighth = @grid * fineness
  both_ends = 2 * seam * eighth
  length = @ticks(hypotenuse)
  tips = root_up(2 * both_ends * both_ends)
  side = (length + both_ends + tips).ceil_div(eighth)

  proof squares_keep_order(tips, side * eighth - length - 4 * eighth)
  proof a_mark_in_ticks(self, @mark_below(hypotenuse), hypotenuse, length)
  proof long_side_gains_ten_eighths(@mark_below(hypotenuse), length, tips, eighth)

  side
}

fn Scale.ticks(self, squared: Size) -> Int {
  claim @is_at_least(result, squared)
  claim not @is_at_least(result - 1, squared)
  claim if squared <= @grid * @grid { result <= @block_size * @grid * fineness }

  length = root_up(squared * @block_size * @block_size * fineness * fineness)
  proof squares_keep_order(@block_size * @grid * fineness, length - 1)
  length
}

fn root_up(squared: Int) -> Int {
  require squared >= 0
  claim result >= 0 and result * result >= squared
  claim result == 0 or (result - 1) * (result - 1) < squared

  root = squared.isqrt()
  if root * root == squared { root } else { root + 1 }
}
