// What it means for a blank to be right. These terms are only for claims.
part of blank

// Whether each piece of the blank holds the shape, right side up, with ¼" to spare all around it.
pub spec fn Blank.has_room_for(self, finished: Shape, scale: Scale) -> Bool {
  match finished {
    :rectangle(a, b) => @method is :whole and @has_room_for_box(a, b, 1, scale)
    :off_grid(a, b) => @method is :whole and @long >= max(a, b) + 4 and @short >= min(a, b) + 4

    // The sides go clockwise from the longest, so the leg that follows it tells the two hands
    // apart.
    :triangle(a, b, c) => match @method {
      :whole => false
      :halved => a == b + c and @long == @short and scale.has_room_in_half(@long, @short, b, c)
      :falling_diagonal => a == b + c and scale.has_room_in_half(@long, @short, b, c)
      :rising_diagonal => a == b + c and scale.has_room_in_half(@short, @long, b, c)
      :quartered =>
        a == b + c and b == c and @long == @short and scale.has_room_in_quarter(@long, a)
      :template(_) => @has_room_on_base(a, b, c, scale) or @has_room_on_base(c, a, b, scale)
    }
  }
}

// Whether the blank is its finished size and just the trade's usual ½", ⅞" or 1¼", or has a
// template. A half-rectangle has no usual allowance.
pub spec fn Blank.cuts_true(self, finished: Shape, scale: Scale) -> Bool {
  match finished {
    :rectangle(a, b) => (scale.measures(@long - 4, a) and scale.measures(@short - 4, b))
      or (scale.measures(@short - 4, a) and scale.measures(@long - 4, b))
    :off_grid(a, b) => @long == max(a, b) + 4 and @short == min(a, b) + 4
    :triangle(a, b, _) => match @method {
      :halved => scale.measures(@long - 7, b)
      :quartered => scale.measures(@long - 10, a)
      :template(_) => true
      :whole | :falling_diagonal | :rising_diagonal => false
    }
  }
}

// The squares of the box's sides are `across` and `down / divisor`.
spec fn Blank.has_room_for_box(self, across: Int, down: Int, divisor: Int, scale: Scale) -> Bool {
  (scale.has_room_across(@long, across, 1) and scale.has_room_across(@short, down, divisor))
    or (scale.has_room_across(@short, across, 1) and scale.has_room_across(@long, down, divisor))
}

// The peak has to be above the base. The height comes from the area.
spec fn Blank.has_room_on_base(self, base: Int, left: Int, right: Int, scale: Scale) -> Bool {
  -base <= left - right <= base
    and @has_room_for_box(base, heron(base, left, right), 4 * base, scale)
}

// Heron's formula gives 16 times the square of a triangle's area, from the squares of its sides.
pub spec fn heron(a: Int, b: Int, c: Int) -> Int {
  2 * (a * b + b * c + c * a) - a * a - b * b - c * c
}

// Whether the shape at its narrowest, with ½" added, is no wider than this. A triangle is narrowest
// from its longest side to its peak.
pub spec fn fits_across(finished: Shape, scale: Scale, width: Int) -> Bool {
  match finished {
    :rectangle(a, b) => scale.has_room_across(width, min(a, b), 1)
    :off_grid(a, b) => width >= min(a, b) + 4
    :triangle(a, b, c) => scale.has_room_across(width, heron(a, b, c), 4 * a)
  }
}

// A rectangle has no more area than the block, and a triangle no more than half.
pub spec fn fits_in_a_block(finished: Shape, grid: Int) -> Bool {
  area = grid * grid
  match finished {
    :rectangle(a, b) => a * b <= area * area
    :triangle(a, b, c) => heron(a, b, c) <= 4 * area * area
    :off_grid(_, _) => false
  }
}
