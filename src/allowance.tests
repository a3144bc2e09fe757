// The claims say that a size is enough. These tests say that it's the first mark that is.

// Adding ¼" all around a triangle adds that much to the radius of its inscribed circle.
fn growth(x: F64, y: F64) -> F64 {
  radius = (x + y - x.hypot(y)) / 2.0
  (radius + 2.0) / radius
}

fn next_mark(length: F64) -> F64 { (length - 1e-9).ceil() }

fn expect_the_next_marks(scale: Scale, first: Size, second: Size) {
  (x, y) = (scale.length(first), scale.length(second))
  (across, down) = scale.for_halves(first, second)
  expect F64(across) == next_mark(x * growth(x, y)) and F64(down) == next_mark(y * growth(x, y))
  expect F64(scale.for_quarters(2 * first)) == next_mark(x.hypot(x) * growth(x, x))
}

test "a triangle's sizes are rounded up to the next eighth" (scale: Scale, a: u8, b: u8) {
  (x, y) = (Int(a) % scale.grid + 1, Int(b) % scale.grid + 1)
  expect_the_next_marks(scale, x * x, y * y)
}

test "a triangle's size that's on a mark, or a hair under one, isn't rounded up past it" {
  expect_the_next_marks(Scale { block_size: 80, grid: 30 }, 12 * 12, 5 * 5)
  expect_the_next_marks(Scale { block_size: 277, grid: 26 }, 245, 125)
  expect_the_next_marks(Scale { block_size: 194, grid: 29 }, 545, 545)
}
