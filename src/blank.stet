// What to cut for a shape. A blank is the rectangle that's cut from the fabric, and then cut again
// if the pieces are triangles.
import ./allowance { Scale }
import ./fabric { UsableWidth }
import ./inches { Eighths }
import ./shape { Shape }

// Diagonals are named for a blank that lies right side up, with its long side across.
pub type Method =
  | whole
  | halved
  | quartered
  | falling_diagonal
  | rising_diagonal
  | template(Template)

// A finished triangle with its base at the bottom, in eighths of an inch. `peak` is measured from
// the base's left end.
pub data Template { base: F64, height: F64, peak: F64, has_legs_on_bias: Bool }

// What a piece has to be trimmed to, in eighths of an inch.
pub type TrueSize =
  // A rectangle's, with its seam allowances.
  | sides(long: F64, short: F64)
  // A triangle's are finished lengths.
  | legs(long: F64, short: F64)
  | long_side(F64)

// `rounded_from` is none if the pieces need no trimming. A template's don't, since it gives their
// true size.
pub data Blank { long: Eighths, short: Eighths, method: Method, rounded_from: TrueSize? }

pub fn Blank.pieces_each(self) -> Int {
  match @method {
    :whole | :template(_) => 1
    :halved | :falling_diagonal | :rising_diagonal => 2
    :quartered => 4
  }
}

// Whether each piece of the blank holds the shape, right side up, with ¼" to spare all around it.
pub spec fn Blank.has_room_for(self, finished: Shape, scale: Scale) -> Bool {
  match finished {
    :rectangle(a, b) => @method is :whole and @has_room_for_box(a, b, 1, scale)
    :off_grid(a, b) => @method is :whole and @long >= max(a, b) + 4 and @short >= min(a, b) + 4

    // The sides go clockwise from the longest, so the leg that follows it tells the two hands
    // apart.
    :triangle(a, b, c) => match @method {
      :whole => false
      :halved => a == b + c and @long == @short and scale.has_room_in_half(@long, @short, b, c)
      :falling_diagonal => a == b + c and scale.has_room_in_half(@long, @short, b, c)
      :rising_diagonal => a == b + c and scale.has_room_in_half(@short, @long, b, c)
      :quartered =>
        a == b + c and b == c and @long == @short and scale.has_room_in_quarter(@long, a)
      :template(_) => @has_room_on_base(a, b, c, scale) or @has_room_on_base(c, a, b, scale)
    }
  }
}

// Whether the blank is its finished size and just the trade's usual ½", ⅞" or 1¼", or has a
// template. A half-rectangle has no usual allowance.
pub spec fn Blank.cuts_true(self, finished: Shape, scale: Scale) -> Bool {
  match finished {
    :rectangle(a, b) => (scale.measures(@long - 4, a) and scale.measures(@short - 4, b))
      or (scale.measures(@short - 4, a) and scale.measures(@long - 4, b))
    :off_grid(a, b) => @long == max(a, b) + 4 and @short == min(a, b) + 4
    :triangle(a, b, _) => match @method {
      :halved => scale.measures(@long - 7, b)
      :quartered => scale.measures(@long - 10, a)
      :template(_) => true
      :whole | :falling_diagonal | :rising_diagonal => false
    }
  }
}

// The squares of the box's sides are `across` and `down / divisor`.
spec fn Blank.has_room_for_box(self, across: Int, down: Int, divisor: Int, scale: Scale) -> Bool {
  (scale.has_room_across(@long, across, 1) and scale.has_room_across(@short, down, divisor))
    or (scale.has_room_across(@short, across, 1) and scale.has_room_across(@long, down, divisor))
}

// The peak has to be above the base. The height comes from the area.
spec fn Blank.has_room_on_base(self, base: Int, left: Int, right: Int, scale: Scale) -> Bool {
  -base <= left - right <= base
    and @has_room_for_box(base, heron(base, left, right), 4 * base, scale)
}

// Heron's formula gives 16 times the square of a triangle's area, from the squares of its sides.
pub spec fn heron(a: Int, b: Int, c: Int) -> Int {
  2 * (a * b + b * c + c * a) - a * a - b * b - c * c
}

// Whether the shape at its narrowest, with ½" added, is no wider than this. A triangle is narrowest
// from its longest side to its peak.
pub spec fn fits_across(finished: Shape, scale: Scale, width: Int) -> Bool {
  match finished {
    :rectangle(a, b) => scale.has_room_across(width, min(a, b), 1)
    :off_grid(a, b) => width >= min(a, b) + 4
    :triangle(a, b, c) => scale.has_room_across(width, heron(a, b, c), 4 * a)
  }
}

// A rectangle has no more area than the block, and a triangle no more than half.
pub spec fn fits_in_a_block(finished: Shape, grid: Int) -> Bool {
  area = grid * grid
  match finished {
    :rectangle(a, b) => a * b <= area * area
    :triangle(a, b, c) => heron(a, b, c) <= 4 * area * area
    :off_grid(_, _) => false
  }
}

proof fn one_side_is_short(across: Int, down: Int, divisor: Int, grid: Int) {
  claim if divisor > 0 and across * down <= grid * grid * grid * grid * divisor {
    across <= grid * grid or down <= grid * grid * divisor
  }
}

pub fn Blank.for_shape(finished: Shape, scale: Scale, usable: UsableWidth) -> Blank {
  require finished.has_longest_first()
  claim result.has_room_for(finished, scale) and result.short <= result.long
  claim (result.rounded_from is none) == result.cuts_true(finished, scale)

  // It can be cut from this fabric exactly if the shape fits that, and otherwise from one of 40".
  claim (result.short <= usable) == fits_across(finished, scale, usable)
  claim if fits_in_a_block(finished, scale.grid) { result.short <= max(usable, 40 * 8) }
  claim if result.method is :quartered { result.short <= usable }

  usual = usual_blank(finished, scale, usable)
  proof a_shape_fits_where_its_blank_does(usual, finished, scale, usable)
  if usual.short > usable and finished is :triangle(longest, b, c) {
    // Only a right triangle has no template as a rule. On its long side, its legs leave the grain.
    return for_template(longest, b, c, scale, has_legs_on_bias: usual.method is not :template(_))
  }

  usual
}

// Returns the blank that a quilter would choose, which may be too wide for the fabric.
fn usual_blank(finished: Shape, scale: Scale, usable: UsableWidth) -> Blank {
  proof if finished is :rectangle(long, short) { one_side_is_short(long, short, 1, scale.grid) }
  match finished {
    :rectangle(long, short) => {
      seams = F64(2 * allowance.seam)
      sides = TrueSize.sides(scale.length(long) + seams, scale.length(short) + seams)
      is_true = scale.is_on_a_mark(long) and scale.is_on_a_mark(short)
      lying_down(
        scale.across(long),
        scale.across(short),
        :whole,
        if is_true { none } else { sides },
      )
    }
    :off_grid(long, short) =>
      lying_down(long + 2 * allowance.seam, short + 2 * allowance.seam, :whole, none)
    :triangle(a, b, c) if a == b + c => for_right_triangle(a, b, c, scale, usable)

    // An isosceles triangle stands on its odd side, and any other on its longest.
    :triangle(a, b, c) if a == b => for_template(c, a, b, scale)
    :triangle(a, b, c) => for_template(a, b, c, scale)
  }
}

// The sides are squared, and go clockwise from the hypotenuse.
fn for_right_triangle(
  hypotenuse: Size,
  b: Size,
  c: Size,
  scale: Scale,
  usable: UsableWidth,
) -> Blank {
  (for_b, for_c) = scale.for_halves(b, c)
  legs = TrueSize.legs(scale.length(max(b, c)), scale.length(min(b, c)))
  if b != c {
    return lying_down(for_b, for_c, if b > c { :falling_diagonal } else { :rising_diagonal }, legs)
  }

  // A hypotenuse that's a whole number of grid squares nearly always runs along the grid, so it's
  // put on the grain. But its square may be wider than the fabric.
  side = scale.for_quarters(hypotenuse)
  is_whole = hypotenuse.isqrt() * hypotenuse.isqrt() == hypotenuse
  if is_whole and side <= usable {
    long_side = TrueSize.long_side(scale.length(hypotenuse))
    lying_down(
      side,
      side,
      :quartered,
      if scale.is_on_a_mark(hypotenuse) { none } else { long_side },
    )
  } else {
    lying_down(for_b, for_c, :halved, if scale.is_on_a_mark(b) { none } else { legs })
  }
}

// The sides are squared. The blank has no room for the tips of the seam allowance, which are
// blunted.
fn for_template(
  base: Size,
  left: Size,
  right: Size,
  scale: Scale,
  has_legs_on_bias: Bool = false,
) -> Blank {
  require (left - right).abs() <= base

  // Divided by 4 * base, these are the squares of the way along to the peak, and of the height.
  along = (base + left - right) * (base + left - right)
  up = 4 * base * left - along
  divisor = 2.0 * F64(base).sqrt()
  template = Template {
    base: scale.length(base),
    height: scale.length(up) / divisor,
    peak: scale.length(along) / divisor,
    has_legs_on_bias,
  }

  lying_down(scale.across(base), scale.across(up, divisor: 4 * base), :template(template), none)
}

fn lying_down(a: Eighths, b: Eighths, method: Method, rounded_from: TrueSize?) -> Blank {
  Blank { long: max(a, b), short: min(a, b), method, rounded_from }
}

proof fn a_shape_fits_where_its_blank_does(cut: Blank, finished: Shape, scale: Scale, width: Int) {
  require finished.has_longest_first(), cut.has_room_for(finished, scale)
  require if finished is :triangle(longest, _, _) { longest >= 0 }
  claim if cut.short <= width { fits_across(finished, scale, width) }

  if cut.short <= width and finished is :triangle(a, b, c) {
    allowance.a_half_has_room_across(scale, cut.long, cut.short, b, c)
    allowance.a_half_has_room_across(scale, cut.short, cut.long, b, c)
    allowance.a_quarter_has_room_across(scale, cut.short, a)
    a_triangle_is_narrowest_on_its_longest_side(a, b, c, scale, cut.short)
  }
}

// Where there's room for any side or any height, there's room for the height on the longest side.
proof fn a_triangle_is_narrowest_on_its_longest_side(
  a: Int,
  b: Int,
  c: Int,
  scale: Scale,
  width: Int,
) {
  require a >= max(b, c), a >= 0
  claim every side in [a, b, c] {
    if scale.has_room_across(width, side, 1)
        or scale.has_room_across(width, heron(a, b, c), 4 * side) {
      scale.has_room_across(width, heron(a, b, c), 4 * a)
    }
  }

  room = ((width - 4) * scale.grid) * ((width - 4) * scale.grid)
  unit = scale.block_size * scale.block_size
  least = min(b, c)

  // The height on the longest side is no more than the second side.
  no_height_is_more_than_a_side(a, b, c)

  // The same goes for the third side.
  no_height_is_more_than_a_side(a, c, b)
  allowance.scaling_keeps_order(unit, heron(a, b, c), 4 * a * least)
  allowance.scaling_keeps_order(4 * a, least * unit, room)
  allowance.scaling_keeps_order(room, 4 * b, 4 * a)
}

proof fn no_height_is_more_than_a_side(base: Int, side: Int, other: Int) {
  claim heron(base, side, other) <= 4 * base * side

  along = base + side - other
  prove heron(base, side, other) == 4 * base * side - along * along
  allowance.squares_keep_order(0, along.abs())
}
