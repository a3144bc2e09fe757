// What to cut for a shape. A blank is the rectangle that's cut from the fabric, and then cut again
// if the pieces are triangles.
part blank_spec, blank_lemmas

import ./allowance { Scale }
import ./fabric { UsableWidth }
import ./inches { Eighths }
import ./shape { Shape }

// Diagonals are named for a blank that lies right side up, with its long side across.
pub type Method =
  | whole
  | halved
  | quartered
  | falling_diagonal
  | rising_diagonal
  | template(Template)

// A finished triangle with its base at the bottom, in eighths of an inch. `peak` is measured from
// the base's left end.
pub data Template { base: F64, height: F64, peak: F64, has_legs_on_bias: Bool }

// What a piece has to be trimmed to, in eighths of an inch.
pub type TrueSize =
  // A rectangle's, with its seam allowances.
  | sides(long: F64, short: F64)
  // A triangle's are finished lengths.
  | legs(long: F64, short: F64)
  | long_side(F64)

// `rounded_from` is none if the pieces need no trimming. A template's don't, since it gives their
// true size.
pub data Blank { long: Eighths, short: Eighths, method: Method, rounded_from: TrueSize? }

pub fn Blank.pieces_each(self) -> Int {
  match @method {
    :whole | :template(_) => 1
    :halved | :falling_diagonal | :rising_diagonal => 2
    :quartered => 4
  }
}

pub fn Blank.for_shape(finished: Shape, scale: Scale, usable: UsableWidth) -> Blank {
  require finished.has_longest_first()
  claim result.has_room_for(finished, scale) and result.short <= result.long
  claim (result.rounded_from is none) == result.cuts_true(finished, scale)

  // It can be cut from this fabric exactly if the shape fits that, and otherwise from one of 40".
  claim (result.short <= usable) == fits_across(finished, scale, usable)
  claim if fits_in_a_block(finished, scale.grid) { result.short <= max(usable, 40 * 8) }
  claim if result.method is :quartered { result.short <= usable }

  usual = usual_blank(finished, scale, usable)
  proof a_shape_fits_where_its_blank_does(usual, finished, scale, usable)
  if usual.short > usable and finished is :triangle(longest, b, c) {
    // A triangle is narrowest on its longest side. If it wouldn't usually have a template, it's a
    // right triangle, and that puts its legs on the bias.
    return for_template(longest, b, c, scale, has_legs_on_bias: usual.method is not :template(_))
  }

  usual
}

// Returns the blank that a quilter would choose, which may be too wide for the fabric.
fn usual_blank(finished: Shape, scale: Scale, usable: UsableWidth) -> Blank {
  proof if finished is :rectangle(long, short) { one_side_is_short(long, short, 1, scale.grid) }
  match finished {
    :rectangle(long, short) => {
      seams = F64(2 * allowance.seam)
      sides = TrueSize.sides(scale.length(long) + seams, scale.length(short) + seams)
      is_true = scale.is_on_a_mark(long) and scale.is_on_a_mark(short)
      lying_down(
        scale.across(long),
        scale.across(short),
        :whole,
        if is_true { none } else { sides },
      )
    }
    :off_grid(long, short) =>
      lying_down(long + 2 * allowance.seam, short + 2 * allowance.seam, :whole, none)
    :triangle(a, b, c) if a == b + c => for_right_triangle(a, b, c, scale, usable)

    // An isosceles triangle stands on its odd side, and any other on its longest.
    :triangle(a, b, c) if a == b => for_template(c, a, b, scale)
    :triangle(a, b, c) => for_template(a, b, c, scale)
  }
}

// The sides are squared, and go clockwise from the hypotenuse.
fn for_right_triangle(
  hypotenuse: Size,
  b: Size,
  c: Size,
  scale: Scale,
  usable: UsableWidth,
) -> Blank {
  (for_b, for_c) = scale.for_halves(b, c)
  legs = TrueSize.legs(scale.length(max(b, c)), scale.length(min(b, c)))
  if b != c {
    return lying_down(for_b, for_c, if b > c { :falling_diagonal } else { :rising_diagonal }, legs)
  }

  // A hypotenuse that's a whole number of grid squares nearly always runs along the grid, so it's
  // put on the grain. But its square may be wider than the fabric.
  side = scale.for_quarters(hypotenuse)
  is_whole = hypotenuse.isqrt() * hypotenuse.isqrt() == hypotenuse
  if is_whole and side <= usable {
    long_side = TrueSize.long_side(scale.length(hypotenuse))
    lying_down(
      side,
      side,
      :quartered,
      if scale.is_on_a_mark(hypotenuse) { none } else { long_side },
    )
  } else {
    lying_down(for_b, for_c, :halved, if scale.is_on_a_mark(b) { none } else { legs })
  }
}

// The sides are squared. The blank has no room for the tips of the seam allowance, which are
// blunted.
fn for_template(
  base: Size,
  left: Size,
  right: Size,
  scale: Scale,
  has_legs_on_bias: Bool = false,
) -> Blank {
  require (left - right).abs() <= base

  // Divided by 4 * base, these are the squares of the way along to the peak, and of the height.
  along = (base + left - right) * (base + left - right)
  up = 4 * base * left - along
  divisor = 2.0 * F64(base).sqrt()
  template = Template {
    base: scale.length(base),
    height: scale.length(up) / divisor,
    peak: scale.length(along) / divisor,
    has_legs_on_bias,
  }

  lying_down(scale.across(base), scale.across(up, divisor: 4 * base), :template(template), none)
}

fn lying_down(a: Eighths, b: Eighths, method: Method, rounded_from: TrueSize?) -> Blank {
  Blank { long: max(a, b), short: min(a, b), method, rounded_from }
}
