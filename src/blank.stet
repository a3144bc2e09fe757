// What to cut for a shape. A blank is the rectangle that's cut from the fabric, and then cut again
// if the pieces are triangles.
import ./inches { Eighths }
import ./shape { Shape }
import ./yardage

// A quarter of an inch. Like every length here, it's in eighths.
const seam_allowance = 2.0

// Diagonals are named for a blank that lies right side up, with its long side across.
pub type Method =
  // The size is what it would be if rulers had finer marks.
  | whole(long: F64, short: F64)
  | halved
  | quartered
  | falling_diagonal
  | rising_diagonal
  // The finished triangle, with its base at the bottom. `peak` is measured from the base's left
  // end.
  | template(base: F64, height: F64, peak: F64)

pub data Blank { long: Eighths, short: Eighths, method: Method }

pub fn Blank.pieces_each(self) -> Int {
  match @method {
    :whole(_, _) | :template(_, _, _) => 1
    :halved | :falling_diagonal | :rising_diagonal => 2
    :quartered => 4
  }
}

// `unit` is the side of a grid square.
pub fn Blank.for_shape(finished: Shape, unit: F64) -> Blank {
  match finished {
    :rectangle(long, short) => {
      (across, down) =
        (length(long, unit) + 2.0 * seam_allowance, length(short, unit) + 2.0 * seam_allowance)
      rounded(across, down, :whole(across, down))
    }
    :triangle(a, b, c) if a == b + c => for_right_triangle(a, b, c, unit)

    // An isosceles triangle stands on its odd side, and any other on its longest.
    :triangle(a, b, c) if a == b => for_template(c, a, b, unit)
    :triangle(a, b, c) => for_template(a, b, c, unit)
  }
}

// The sides are squared, and go clockwise from the hypotenuse.
fn for_right_triangle(hypotenuse: Int, b: Int, c: Int, unit: F64) -> Blank {
  (slope, long, short) =
    (length(hypotenuse, unit), length(max(b, c), unit), length(min(b, c), unit))

  // A side gets one seam allowance at the right angle, and more at a tip, the sharper that is.
  across = long + seam_allowance * (1.0 + (slope + long) / short)
  down = short + seam_allowance * (1.0 + (slope + short) / long)
  if b != c {
    return rounded(across, down, if b > c { :falling_diagonal } else { :rising_diagonal })
  }

  // A hypotenuse that's a whole number of grid squares nearly always runs along the grid, so it's
  // put on the grain. But one that goes 6 across and 8 down can be longer than a bolt is wide.
  side = across * F64(2).sqrt()
  is_whole = hypotenuse.isqrt() * hypotenuse.isqrt() == hypotenuse
  if is_whole and inches.at_least(side) <= yardage.usable_width {
    rounded(side, side, :quartered)
  } else {
    rounded(across, down, :halved)
  }
}

// The sides are squared. The blank has no room for the tips of the seam allowance, which are
// blunted.
fn for_template(base: Int, left: Int, right: Int, unit: F64) -> Blank {
  peak = F64(base + left - right) / (2.0 * F64(base).sqrt()) * unit
  height = (F64(left) * unit * unit - peak * peak).sqrt()
  width = length(base, unit)
  rounded(
    width + 2.0 * seam_allowance,
    height + 2.0 * seam_allowance,
    :template(width, height, peak),
  )
}

fn length(squared: Int, unit: F64) -> F64 { F64(squared).sqrt() * unit }

// Too much fabric can be trimmed, so sizes are rounded up.
fn rounded(a: F64, b: F64, method: Method) -> Blank {
  Blank { long: inches.at_least(max(a, b)), short: inches.at_least(min(a, b)), method }
}
