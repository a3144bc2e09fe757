// The back of the quilt, which is bought separately and pieced from whole widths of the bolt.
import ./fabric { usual_width }
import ./inches { Eighths }
import ./yardage { Strips }

// How far the backing and the batting reach past each edge of the top.
const overhang = 4 * inches.per_inch
const lost_at_a_seam = inches.per_inch

// A panel is a strip across the bolt, so its length is that strip's width. `to_buy` is in eighths
// of a yard.
pub data Backing { width: Eighths, length: Eighths, panels: Strips, to_buy: Int }

// It reaches 4" past a top of this size, and no panels that would cover that take less fabric.
pub spec fn Backing.is_for(self, top_width: Int, top_length: Int) -> Bool {
  (count, each) = (@panels.count, @panels.width)
  @width == top_width + 64
    and @length == top_length + 64
    and ((each == @length and spans(count, @width)) or (each == @width and spans(count, @length)))
    and every other: Int {
      (if spans(other, @width) { count * each <= other * @length })
        and (if spans(other, @length) { count * each <= other * @width })
    }
    and (@to_buy - 1) * 36 * 100 < count * each * 105 <= @to_buy * 36 * 100
}

// Panels are 40" wide, and each seam between them loses 1".
spec fn spans(panels: Int, length: Int) -> Bool { panels * 40 * 8 - (panels - 1) * 8 >= length }

pub fn Backing.behind(top_width: Eighths, top_length: Eighths) -> Backing {
  claim result.is_for(top_width, top_length)

  (width, length) = (top_width + 2 * overhang, top_length + 2 * overhang)
  (lengthwise, across) = (panels_for(width, each: length), panels_for(length, each: width))
  panels = if lengthwise.length() <= across.length() { lengthwise } else { across }
  Backing { width, length, panels, to_buy: yardage.to_buy([panels]) }
}

fn panels_for(side_by_side: Eighths, each: Eighths) -> Strips {
  Strips {
    count: yardage.widths_to_join(side_by_side, usual_width, lost_at_a_seam),
    width: each,
    usage: :joined,
  }
}

pub fn Backing.heading(self) -> Text { "Backing: {yardage.text(@to_buy)}" }

pub fn Backing.directions(self) -> List<Text> {
  joining = if @panels.count > 1 { `, and join them with ½" seams` } else { "" }
  [
    "Cut {@panels.count.with_noun("panel")} {inches.text(@panels.width)} long{joining}.",
    "Backing and batting are {inches.dimensions(@width, @length)}.",
  ]
}
