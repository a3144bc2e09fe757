// Cutting sizes that leave room for seams. The arithmetic is in whole numbers, and always rounds
// up, so that can be proved. Lengths on the grid are squared, as they are in a Shape.
import ./block { Grid }
import ./design { BlockSize }
import ./inches { Eighths }

// A quarter of an inch.
pub const seam: Eighths = 2

// A grid square is `block_size / grid` eighths of an inch across.
pub data Scale { block_size: BlockSize, grid: Grid }

// Triangles are worked out in ticks. There are `grid` times this many to an eighth of an inch, so
// that a grid square is a whole number of them. With fewer, a few sizes that are just under a mark
// on the ruler would be rounded up past it, and with many more the largest block would overflow.
const fineness = 131_072

// This is for showing, and isn't rounded up.
pub fn Scale.length(self, squared: Int) -> F64 {
  F64(squared).sqrt() * F64(@block_size) / F64(@grid)
}

// Whether the length is exactly this many eighths of an inch.
pub spec fn Scale.measures(self, eighths: Int, squared: Int) -> Bool {
  eighths >= 0 and (eighths * @grid) * (eighths * @grid) == squared * @block_size * @block_size
}

// Returns the square of a length as the grid measures it, if that's a whole number.
pub fn Scale.on_grid(self, length: Eighths) -> Int? {
  (scaled, unit) = ((length * @grid) * (length * @grid), @block_size * @block_size)
  if scaled % unit == 0 { scaled / unit } else { none }
}

spec fn Scale.mark_below(self, squared: Size) -> Int {
  (squared * @block_size * @block_size).isqrt() / @grid
}

// Whether the length is a whole number of eighths of an inch.
pub fn Scale.is_on_a_mark(self, squared: Size) -> Bool {
  claim if result { @measures(@mark_below(squared), squared) }
  claim every eighths: Int {
    if @measures(eighths, squared) { result }
  }

  scaled = squared * @block_size * @block_size
  root = scaled.isqrt()
  prove every eighths: Int {
    if @measures(eighths, squared) { root == eighths * @grid and root % @grid == 0 }
  }

  root * root == scaled and root % @grid == 0
}

// Whether `cut` is at least ½" more than a length whose square is `squared / divisor`.
pub spec fn Scale.has_room_across(self, cut: Int, squared: Int, divisor: Int) -> Bool {
  shows = (cut - 4) * @grid
  shows >= 0 and shows * shows * divisor >= squared * @block_size * @block_size
}

// The patch lies in the piece's right angle, ¼" from both legs. This says that its tips are at
// least ¼" from the diagonal, even if its legs were a little longer than they are.
pub spec fn Scale.has_room_in_half(
  self,
  first_cut: Int,
  second_cut: Int,
  first: Int,
  second: Int,
) -> Bool {
  eighth = @grid * fineness
  (across, down, quarter) = (first_cut * eighth, second_cut * eighth, 2 * eighth)
  any x: Int {
    any y: Int {
      @is_at_least(x, first)
        and @is_at_least(y, second)
        and clears_diagonal(across, down, quarter + x, quarter, quarter)
        and clears_diagonal(across, down, quarter, quarter + y, quarter)
    }
  }
}

// The patch's long side is centered on the square's, and ¼" inside it. This says that its corners
// are at least ¼" from the diagonals, which takes √2 times that at each end.
pub spec fn Scale.has_room_in_quarter(self, cut: Int, hypotenuse: Int) -> Bool {
  eighth = @grid * fineness
  any length: Int {
    spare = cut * eighth - length - 4 * eighth
    @is_at_least(length, hypotenuse)
      and spare >= 0
      and spare * spare >= 2 * (4 * eighth) * (4 * eighth)
  }
}

spec fn Scale.is_at_least(self, ticks: Int, squared: Int) -> Bool {
  ticks >= 0 and ticks * ticks >= squared * @block_size * @block_size * fineness * fineness
}

// Whether (x, y) is at least `distance` inside the line from (across, 0) to (0, down).
spec fn clears_diagonal(across: Int, down: Int, x: Int, y: Int, distance: Int) -> Bool {
  inside = across * down - down * x - across * y
  across > 0
    and down > 0
    and inside >= 0
    and inside * inside >= distance * distance * (across * across + down * down)
}

// Returns the size to cut for a straight side, whose length is the root of `squared / divisor`.
pub fn Scale.across(self, squared: Size, divisor: Size = 1) -> Eighths {
  require divisor > 0
  claim @has_room_across(result, squared, divisor)
  claim not @has_room_across(result - 1, squared, divisor)
  claim every cut: Int {
    if @has_room_across(cut, squared, divisor) { cut >= result }
  } by {
    a_wider_cut_has_room(self, cut, result - 1, squared, divisor)
  }

  claim if squared <= @grid * @grid * divisor { result <= @block_size + 4 }
  claim if divisor == 1 and @is_on_a_mark(squared) { @measures(result - 4, squared) }

  least = (squared * @block_size * @block_size).ceil_div(divisor)
  root = root_up(least)
  shows = root.ceil_div(@grid)
  proof squares_keep_order(root, shows * @grid)
  proof squares_keep_order((shows - 1) * @grid, root - 1)
  spec less = (shows - 1) * @grid
  proof scaling_keeps_order(divisor, less * less, least - 1)
  spec whole = @block_size * @grid
  proof scaling_keeps_order(@block_size * @block_size, squared, @grid * @grid * divisor)
  proof squares_keep_order(whole, less)
  shows + 2 * seam
}

// Returns the sides of a rectangle that's cut in two for right triangles with these legs.
pub fn Scale.for_halves(self, first: Size, second: Size) -> (Eighths, Eighths) {
  require first > 0, second > 0
  claim @has_room_in_half(result.0, result.1, first, second)
  claim if first >= second { result.0 >= result.1 }
  claim if first <= second { result.0 <= result.1 }
  claim if min(first, second) <= @grid * @grid { min(result.0, result.1) <= @block_size + 8 }
  claim if first == second and @is_on_a_mark(first) { @measures(result.0 - 7, first) }

  eighth = @grid * fineness
  (x, y) = (@ticks(first), @ticks(second))
  slope = root_up(x * x + y * y)

  // A leg gets one seam allowance at the right angle, and more at its tip, the sharper that is.
  reach = x * y + seam * eighth * (x + y + slope)
  (across, down) = (reach.ceil_div(y * eighth), reach.ceil_div(x * eighth))

  proof tips_clear_the_diagonal(across * eighth, down * eighth, x, y, slope, 2 * eighth)
  prove if first >= second { x >= y }
  prove if first <= second { x <= y }
  proof dividing_turns_order(reach, x * eighth, y * eighth)
  proof short_leg_gains_an_inch_at_most(x, y, slope, eighth, @block_size, reach)

  // The same goes for whichever leg is the shorter.
  proof short_leg_gains_an_inch_at_most(y, x, slope, eighth, @block_size, reach)
  prove if y <= x and y <= @block_size * eighth { down <= @block_size + 8 }
  prove if x <= y and x <= @block_size * eighth { across <= @block_size + 8 }
  spec mark = @mark_below(first)
  prove if first == second and @measures(mark, first) { across == mark + 7 } by {
    a_mark_in_ticks(self, mark, first, x)
    equal_legs_gain_seven_eighths(mark, x, y, slope, eighth, reach)
  }

  (across, down)
}

// Returns the side of a square that's cut in four for triangles with this hypotenuse.
pub fn Scale.for_quarters(self, hypotenuse: Size) -> Eighths {
  claim @has_room_in_quarter(result, hypotenuse)
  claim if @is_on_a_mark(hypotenuse) { @measures(result - 10, hypotenuse) }

  eighth = @grid * fineness
  both_ends = 2 * seam * eighth
  length = @ticks(hypotenuse)
  tips = root_up(2 * both_ends * both_ends)
  side = (length + both_ends + tips).ceil_div(eighth)
  proof squares_keep_order(tips, side * eighth - length - 4 * eighth)
  proof a_mark_in_ticks(self, @mark_below(hypotenuse), hypotenuse, length)
  proof long_side_gains_ten_eighths(@mark_below(hypotenuse), length, tips, eighth)
  side
}

fn Scale.ticks(self, squared: Size) -> Int {
  claim @is_at_least(result, squared)
  claim not @is_at_least(result - 1, squared)
  claim if squared <= @grid * @grid { result <= @block_size * @grid * fineness }

  length = root_up(squared * @block_size * @block_size * fineness * fineness)
  proof squares_keep_order(@block_size * @grid * fineness, length - 1)
  length
}

fn root_up(squared: Int) -> Int {
  require squared >= 0
  claim result >= 0 and result * result >= squared
  claim result == 0 or (result - 1) * (result - 1) < squared

  root = squared.isqrt()
  if root * root == squared { root } else { root + 1 }
}

pub proof fn squares_keep_order(a: Int, b: Int) {
  claim if 0 <= a <= b { a * a <= b * b }
}

pub proof fn scaling_keeps_order(factor: Int, a: Int, b: Int) {
  claim if factor >= 0 and a <= b { factor * a <= factor * b }
}

proof fn a_wider_cut_has_room(scale: Scale, cut: Int, wider: Int, squared: Int, divisor: Int) {
  require divisor > 0
  claim if cut <= wider and scale.has_room_across(cut, squared, divisor) {
    scale.has_room_across(wider, squared, divisor)
  }

  (less, more) = ((cut - 4) * scale.grid, (wider - 4) * scale.grid)
  squares_keep_order(less, more)
}

pub proof fn a_side_on_a_mark_gains_half_an_inch(scale: Scale, mark: Int) {
  claim every squared: Int {
    every cut: Int {
      if scale.measures(mark, squared) {
        scale.has_room_across(cut, squared, 1) == (cut >= mark + 4)
      }
    }
  }
}

pub proof fn a_half_has_room_across(
  scale: Scale,
  first_cut: Int,
  second_cut: Int,
  first: Int,
  second: Int,
) {
  claim if scale.has_room_in_half(first_cut, second_cut, first, second) {
    scale.has_room_across(first_cut, first, 1) and scale.has_room_across(second_cut, second, 1)
  }

  eighth = scale.grid * fineness
  (across, down, quarter) = (first_cut * eighth, second_cut * eighth, 2 * eighth)
  prove every x: Int {
    if x >= 0 and clears_diagonal(across, down, quarter + x, quarter, quarter) {
      x <= across - 2 * quarter
    }
  } by {
    clears_the_far_side(across, down, quarter + x, quarter, quarter)
  }

  prove every y: Int {
    if y >= 0 and clears_diagonal(across, down, quarter, quarter + y, quarter) {
      y <= down - 2 * quarter
    }
  } by {
    clears_the_far_side(down, across, quarter + y, quarter, quarter)
  }

  // So each leg, in ticks, is at least ½" less than its cut.
  ticks_leave_room(scale, first_cut, first)
  ticks_leave_room(scale, second_cut, second)
}

pub proof fn a_quarter_has_room_across(scale: Scale, cut: Int, hypotenuse: Int) {
  claim if scale.has_room_in_quarter(cut, hypotenuse) { scale.has_room_across(cut, hypotenuse, 1) }
}

proof fn clears_the_far_side(across: Int, down: Int, x: Int, y: Int, distance: Int) {
  require y >= 0, distance >= 0
  claim if clears_diagonal(across, down, x, y, distance) { x + distance <= across }

  if clears_diagonal(across, down, x, y, distance) {
    inside = across * down - down * x - across * y
    squares_keep_order(inside + 1, distance * down)
  }
}

proof fn ticks_leave_room(scale: Scale, cut: Int, squared: Int) {
  spec room = (cut - 4) * scale.grid * fineness
  claim every ticks: Int {
    if scale.is_at_least(ticks, squared) and ticks <= room {
      scale.has_room_across(cut, squared, 1)
    }
  }
}

proof fn a_mark_in_ticks(scale: Scale, mark: Int, squared: Int, ticks: Int) {
  require scale.is_at_least(ticks, squared), not scale.is_at_least(ticks - 1, squared)
  claim if scale.measures(mark, squared) { ticks == mark * (scale.grid * fineness) }
}

// A leg gains ½" and √2 times ¼", which is between ¾" and ⅞" in all.
proof fn equal_legs_gain_seven_eighths(
  leg: Int,
  x: Int,
  y: Int,
  slope: Int,
  eighth: Int,
  reach: Int,
) {
  require x > 0, y > 0, eighth >= 100, slope > 0, reach == x * y + 2 * eighth * (x + y + slope)
  require (slope - 1) * (slope - 1) < x * x + y * y <= slope * slope
  claim if x == y and x == leg * eighth { reach.ceil_div(y * eighth) == leg + 7 }

  if x == y and x == leg * eighth {
    // That much is known of √2, and it's enough.
    prove x < slope and 2 * slope <= 3 * x
  }
}

// The side gains ½" and √2 times ½", which is between 1⅛" and 1¼" in all.
proof fn long_side_gains_ten_eighths(side: Int, length: Int, tips: Int, eighth: Int) {
  require eighth > 0, tips > 0, (tips - 1) * (tips - 1) < 32 * eighth * eighth <= tips * tips
  claim if length == side * eighth { (length + 4 * eighth + tips).ceil_div(eighth) == side + 10 }

  // So the tips take more than ⅝", and no more than ¾".
  prove 5 * eighth < tips <= 6 * eighth
}

proof fn dividing_turns_order(total: Int, a: Int, b: Int) {
  require total >= 0, a > 0, b > 0
  claim if a <= b { total.ceil_div(a) >= total.ceil_div(b) }
}

proof fn short_leg_gains_an_inch_at_most(
  x: Int,
  y: Int,
  slope: Int,
  eighth: Int,
  limit: Int,
  reach: Int,
) {
  require x > 0, eighth > 0, slope <= x + y, reach == x * y + 2 * eighth * (x + y + slope)
  claim if y <= x and y <= limit * eighth { reach.ceil_div(x * eighth) <= limit + 8 }
}

// Rounding up changes the diagonal's slope, but only moves it away from the patch.
proof fn tips_clear_the_diagonal(across: Int, down: Int, x: Int, y: Int, slope: Int, quarter: Int) {
  spec reach = x * y + quarter * (x + y + slope)

  require x > 0, y > 0, quarter > 0, slope >= 0, slope * slope >= x * x + y * y
  require across * y >= reach, down * x >= reach

  claim clears_diagonal(across, down, quarter + x, quarter, quarter)
  claim clears_diagonal(across, down, quarter, quarter + y, quarter)

  point_clears(across, down, x, y, slope, quarter, reach, quarter + x, quarter)
  point_clears(across, down, x, y, slope, quarter, reach, quarter, quarter + y)
}

// The point (u, v) is a quarter inch inside the diagonal that has the patch's own slope.
proof fn point_clears(
  across: Int,
  down: Int,
  x: Int,
  y: Int,
  slope: Int,
  quarter: Int,
  reach: Int,
  u: Int,
  v: Int,
) {
  require x > 0, y > 0, quarter > 0, slope >= 0, slope * slope >= x * x + y * y
  require reach > 0, across * y >= reach, down * x >= reach
  require u >= 0, v >= 0, y * u + x * v + quarter * slope == reach
  claim clears_diagonal(across, down, u, v, quarter)

  area = across * down
  inside = area - down * u - across * v
  prove reach * down * u <= area * y * u
  prove reach * across * v <= area * x * v

  // So the point is at least as far inside as it would be if nothing had been rounded up.
  prove reach * inside >= area * quarter * slope

  // The rest squares both sides, and compares the two diagonals.
  squares_keep_order(area * quarter * slope, reach * inside)
  squares_keep_order(reach * down, area * y)
  squares_keep_order(reach * across, area * x)
  diagonal = across * across + down * down
  prove area * area * (x * x + y * y) <= area * area * (slope * slope)
  scaling_keeps_order(quarter * quarter, reach * reach * diagonal, area * area * slope * slope)
  prove reach * reach * (quarter * quarter * diagonal) <= reach * reach * (inside * inside)
}
