// What it means for a cut to leave room for seams. These terms are only for claims.
part of allowance

// Whether the length is exactly this many eighths of an inch.
pub spec fn Scale.measures(self, eighths: Int, squared: Int) -> Bool {
  eighths >= 0 and (eighths * @grid) * (eighths * @grid) == squared * @block_size * @block_size
}

spec fn Scale.mark_below(self, squared: Size) -> Int {
  (squared * @block_size * @block_size).isqrt() / @grid
}

// Whether `cut` is at least ½" more than a length whose square is `squared / divisor`.
pub spec fn Scale.has_room_across(self, cut: Int, squared: Int, divisor: Int) -> Bool {
  shows = (cut - 4) * @grid
  shows >= 0 and shows * shows * divisor >= squared * @block_size * @block_size
}

// The patch lies in the piece's right angle, ¼" from both legs. This says that its tips are at
// least ¼" from the diagonal, even if its legs were a little longer than they are.
pub spec fn Scale.has_room_in_half(
  self,
  first_cut: Int,
  second_cut: Int,
  first: Int,
  second: Int,
) -> Bool {
  eighth = @grid * fineness
  (across, down, quarter) = (first_cut * eighth, second_cut * eighth, 2 * eighth)
  any x: Int {
    any y: Int {
      @is_at_least(x, first)
        and @is_at_least(y, second)
        and clears_diagonal(across, down, quarter + x, quarter, quarter)
        and clears_diagonal(across, down, quarter, quarter + y, quarter)
    }
  }
}

// The patch's long side is centered on the square's, and ¼" inside it. This says that its corners
// are at least ¼" from the diagonals, which takes √2 times that at each end.
pub spec fn Scale.has_room_in_quarter(self, cut: Int, hypotenuse: Int) -> Bool {
  eighth = @grid * fineness
  any length: Int {
    spare = cut * eighth - length - 4 * eighth
    @is_at_least(length, hypotenuse)
      and spare >= 0
      and spare * spare >= 2 * (4 * eighth) * (4 * eighth)
  }
}

spec fn Scale.is_at_least(self, ticks: Int, squared: Int) -> Bool {
  ticks >= 0 and ticks * ticks >= squared * @block_size * @block_size * fineness * fineness
}

// Whether (x, y) is at least `distance` inside the line from (across, 0) to (0, down).
spec fn clears_diagonal(across: Int, down: Int, x: Int, y: Int, distance: Int) -> Bool {
  inside = across * down - down * x - across * y
  across > 0
    and down > 0
    and inside >= 0
    and inside * inside >= distance * distance * (across * across + down * down)
}
