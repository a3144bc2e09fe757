// The lemmas that the claims about cutting sizes need.
part of allowance

pub proof fn squares_keep_order(a: Int, b: Int) {
  claim if 0 <= a <= b { a * a <= b * b }
}

pub proof fn scaling_keeps_order(factor: Int, a: Int, b: Int) {
  claim if factor >= 0 and a <= b { factor * a <= factor * b }
}

proof fn a_wider_cut_has_room(scale: Scale, cut: Int, wider: Int, squared: Int, divisor: Int) {
  require divisor > 0
  claim if cut <= wider and scale.has_room_across(cut, squared, divisor) {
    scale.has_room_across(wider, squared, divisor)
  }

  (less, more) = ((cut - 4) * scale.grid, (wider - 4) * scale.grid)
  squares_keep_order(less, more)
}

pub proof fn a_side_on_a_mark_gains_half_an_inch(scale: Scale, mark: Int) {
  claim every squared: Int {
    every cut: Int {
      if scale.measures(mark, squared) {
        scale.has_room_across(cut, squared, 1) == (cut >= mark + 4)
      }
    }
  }
}

pub proof fn a_half_has_room_across(
  scale: Scale,
  first_cut: Int,
  second_cut: Int,
  first: Int,
  second: Int,
) {
  claim if scale.has_room_in_half(first_cut, second_cut, first, second) {
    scale.has_room_across(first_cut, first, 1) and scale.has_room_across(second_cut, second, 1)
  }

  eighth = scale.grid * fineness
  (across, down, quarter) = (first_cut * eighth, second_cut * eighth, 2 * eighth)
  prove every x: Int {
    if x >= 0 and clears_diagonal(across, down, quarter + x, quarter, quarter) {
      x <= across - 2 * quarter
    }
  } by {
    clears_the_far_side(across, down, quarter + x, quarter, quarter)
  }

  prove every y: Int {
    if y >= 0 and clears_diagonal(across, down, quarter, quarter + y, quarter) {
      y <= down - 2 * quarter
    }
  } by {
    clears_the_far_side(down, across, quarter + y, quarter, quarter)
  }

  // So each leg, in ticks, is at least ½" less than its cut.
  ticks_leave_room(scale, first_cut, first)
  ticks_leave_room(scale, second_cut, second)
}

pub proof fn a_quarter_has_room_across(scale: Scale, cut: Int, hypotenuse: Int) {
  claim if scale.has_room_in_quarter(cut, hypotenuse) { scale.has_room_across(cut, hypotenuse, 1) }
}

proof fn clears_the_far_side(across: Int, down: Int, x: Int, y: Int, distance: Int) {
  require y >= 0, distance >= 0
  claim if clears_diagonal(across, down, x, y, distance) { x + distance <= across }

  if clears_diagonal(across, down, x, y, distance) {
    inside = across * down - down * x - across * y
    squares_keep_order(inside + 1, distance * down)
  }
}

proof fn ticks_leave_room(scale: Scale, cut: Int, squared: Int) {
  spec room = (cut - 4) * scale.grid * fineness
  claim every ticks: Int {
    if scale.is_at_least(ticks, squared) and ticks <= room {
      scale.has_room_across(cut, squared, 1)
    }
  }
}

proof fn a_mark_in_ticks(scale: Scale, mark: Int, squared: Int, ticks: Int) {
  require scale.is_at_least(ticks, squared), not scale.is_at_least(ticks - 1, squared)
  claim if scale.measures(mark, squared) { ticks == mark * (scale.grid * fineness) }
}

// A leg gains ½" and √2 times ¼", which is between ¾" and ⅞" in all.
proof fn equal_legs_gain_seven_eighths(
  leg: Int,
  x: Int,
  y: Int,
  slope: Int,
  eighth: Int,
  reach: Int,
) {
  require x > 0, y > 0, eighth >= 100, slope > 0, reach == x * y + 2 * eighth * (x + y + slope)
  require (slope - 1) * (slope - 1) < x * x + y * y <= slope * slope
  claim if x == y and x == leg * eighth { reach.ceil_div(y * eighth) == leg + 7 }

  if x == y and x == leg * eighth {
    // That much is known of √2, and it's enough.
    prove x < slope and 2 * slope <= 3 * x
  }
}

// The side gains ½" and √2 times ½", which is between 1⅛" and 1¼" in all.
proof fn long_side_gains_ten_eighths(side: Int, length: Int, tips: Int, eighth: Int) {
  require eighth > 0, tips > 0, (tips - 1) * (tips - 1) < 32 * eighth * eighth <= tips * tips
  claim if length == side * eighth { (length + 4 * eighth + tips).ceil_div(eighth) == side + 10 }

  // So the tips take more than ⅝", and no more than ¾".
  prove 5 * eighth < tips <= 6 * eighth
}

proof fn dividing_turns_order(total: Int, a: Int, b: Int) {
  require total >= 0, a > 0, b > 0
  claim if a <= b { total.ceil_div(a) >= total.ceil_div(b) }
}

proof fn short_leg_gains_an_inch_at_most(
  x: Int,
  y: Int,
  slope: Int,
  eighth: Int,
  limit: Int,
  reach: Int,
) {
  require x > 0, eighth > 0, slope <= x + y, reach == x * y + 2 * eighth * (x + y + slope)
  claim if y <= x and y <= limit * eighth { reach.ceil_div(x * eighth) <= limit + 8 }
}

// Rounding up changes the diagonal's slope, but only moves it away from the patch.
proof fn tips_clear_the_diagonal(across: Int, down: Int, x: Int, y: Int, slope: Int, quarter: Int) {
  spec reach = x * y + quarter * (x + y + slope)

  require x > 0, y > 0, quarter > 0, slope >= 0, slope * slope >= x * x + y * y
  require across * y >= reach, down * x >= reach

  claim clears_diagonal(across, down, quarter + x, quarter, quarter)
  claim clears_diagonal(across, down, quarter, quarter + y, quarter)

  point_clears(across, down, x, y, slope, quarter, reach, quarter + x, quarter)
  point_clears(across, down, x, y, slope, quarter, reach, quarter, quarter + y)
}

// The point (u, v) is a quarter inch inside the diagonal that has the patch's own slope.
proof fn point_clears(
  across: Int,
  down: Int,
  x: Int,
  y: Int,
  slope: Int,
  quarter: Int,
  reach: Int,
  u: Int,
  v: Int,
) {
  require x > 0, y > 0, quarter > 0, slope >= 0, slope * slope >= x * x + y * y
  require reach > 0, across * y >= reach, down * x >= reach
  require u >= 0, v >= 0, y * u + x * v + quarter * slope == reach
  claim clears_diagonal(across, down, u, v, quarter)

  area = across * down
  inside = area - down * u - across * v
  prove reach * down * u <= area * y * u
  prove reach * across * v <= area * x * v

  // So the point is at least as far inside as it would be if nothing had been rounded up.
  prove reach * inside >= area * quarter * slope

  // The rest squares both sides, and compares the two diagonals.
  squares_keep_order(area * quarter * slope, reach * inside)
  squares_keep_order(reach * down, area * y)
  squares_keep_order(reach * across, area * x)
  diagonal = across * across + down * down
  prove area * area * (x * x + y * y) <= area * area * (slope * slope)
  scaling_keeps_order(quarter * quarter, reach * reach * diagonal, area * area * slope * slope)
  prove reach * reach * (quarter * quarter * diagonal) <= reach * reach * (inside * inside)
}
