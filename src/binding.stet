// The strip that's folded over the quilt's edge.
import ./fabric { UsableWidth }
import ./inches { Eighths }
import ./yardage { Strips }

// For the corners, and for joining its two ends.
const extra = 10 * inches.per_inch
const strip_width = 5 * inches.per_inch / 2

pub data Binding { length: Eighths, strips: Strips }

// It goes around a top of this size with 10" to spare, from the fewest 2½" strips. Each gives the
// usable width less 2½".
pub spec fn Binding.is_for(self, width: Int, length: Int, usable: Int) -> Bool {
  @length == width + length + width + length + 80
    and @strips.width == 20
    and (@strips.count - 1) * (usable - 20) < @length <= @strips.count * (usable - 20)
}

pub fn Binding.around(width: Eighths, length: Eighths, usable: UsableWidth) -> Binding {
  claim result.is_for(width, length, usable)

  needed = 2 * (width + length) + extra

  // A diagonal join takes as much as a strip is wide.
  count = needed.ceil_div(usable - strip_width)
  Binding { length: needed, strips: Strips { count, width: strip_width, usage: :joined } }
}

pub fn Binding.heading(self) -> Text { "Binding, {inches.text(@length)} long" }

pub fn Binding.directions(self) -> List<Text> {
  ["Cut {@strips.text()}{if @strips.count > 1 { ", and join them on the diagonal" } else { "" }}."]
}
