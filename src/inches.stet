// Lengths as a quilter's ruler shows them.

// A length in eighths of an inch.
pub type Eighths = Int where it >= 0

pub const per_inch = 8

pub fn nearest(length: F64) -> Eighths { length.round().to_int() else panic("a length is finite") }

// Writes a number of eighths as a mixed number, such as 3⅞.
pub fn fraction(eighths: Eighths) -> Text {
  part = ["", "⅛", "¼", "⅜", "½", "⅝", "¾", "⅞"][eighths % 8]
  if 0 < eighths < 8 { part } else { "{eighths / 8}{part}" }
}

pub fn text(length: Eighths) -> Text { "{fraction(length)}\"" }

pub fn decimal(length: F64) -> Text { "{(length / F64(per_inch)).to_fixed(2)}\"" }

pub fn dimensions(width: Eighths, height: Eighths) -> Text { "{text(width)} × {text(height)}" }

expect [0, 1, 8, 31, 100].map(length => text(length)) == [`0"`, `⅛"`, `1"`, `3⅞"`, `12½"`]
