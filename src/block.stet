// A block: a square that's divided into patches. Every way of making or changing one goes through
// this module, which refuses anything that would leave a gap or an overlap.
import ./geometry { Point, Polygon }

pub const max_grid = 32
pub const fabric_count = 8

// The number of grid squares along each side of a block. Patches have their corners on the grid.
pub type Grid = Int where 1 <= it <= max_grid
pub type FabricId = Int where 0 <= it < fabric_count

pub data Patch { outline: Polygon, fabric: FabricId }

pub table Flaw | message: Str {
  odd_shape    | "a patch isn't a rectangle or a triangle"
  outside      | "a patch reaches outside the block"
  overlap      | "two patches overlap"
  gap          | "the patches leave a gap"
}

// Patches that stay inside the square and don't overlap leave no gap if their areas add up to its.
pub type Block { pub readonly grid: Grid, pub readonly patches: List<Patch> }
  claim every patch in @patches { has_allowed_shape(patch) and is_within(patch, @grid) }
  claim are_apart(@patches)
  claim total_double_area(@patches) == 2 * @grid * @grid

pub Block is Equal

pub fn has_allowed_shape(patch: Patch) -> Bool {
  patch.outline.is_triangle() or patch.outline.is_rectangle()
}

fn is_within(patch: Patch, grid: Grid) -> Bool {
  patch.outline.corners.all(corner => corner.x <= grid and corner.y <= grid)
}

fn are_apart(patches: [Patch]) -> Bool {
  every i in 0..patches.size {
    every j in 0..i { patches[i].outline.is_apart_from(patches[j].outline) }
  }
}

fn total_double_area(patches: [Patch]) -> Int { patches.sum(patch => patch.outline.double_area()) }

// Fails with a Flaw unless the patches cover the square exactly. It puts them in reading order.
pub fn Block.of(grid: Grid, unordered: [Patch]) -> Block {
  patches = unordered.sorted_by(patch => reading_order(patch.outline))
  if not patches.all(patch => has_allowed_shape(patch)) { fail Flaw.odd_shape }
  if not patches.all(patch => is_within(patch, grid)) { fail Flaw.outside }
  if not are_apart(patches) { fail Flaw.overlap }
  if total_double_area(patches) != 2 * grid * grid { fail Flaw.gap }
  Block { grid, patches }
}

// Patches go by their tops, and then by their middles from left to right.
fn reading_order(outline: Polygon) -> (Int, F64, F64) {
  (x, y) = outline.center()
  (outline.corners[0].y, x, y)
}

pub fn Block.plain(grid: Grid, fabric: FabricId) -> Block {
  whole = Patch { outline: geometry.box(0, 0, grid, grid), fabric }
  Block.of(grid, [whole]) catch _ { panic("one square covers a block") }
}

// Fails with a Flaw unless the new patches cover just what the removed ones did.
pub fn Block.replaced(self, removed: [Size], added: [Patch]) -> Block {
  var patches = copy added
  for index, patch in @patches {
    if not removed.has(index) { patches.push(patch) }
  }

  Block.of(@grid, patches)
}

pub fn Block.painted(self, index: Size, fabric: FabricId) -> Block {
  repainted = Patch { ..@patches[index], fabric }
  @replaced([index], [repainted]) catch _ { panic("painting moves no seam") }
}

// Returns the same design on another grid, or none if some corner would fall between its lines.
pub fn Block.on_grid(self, grid: Grid) -> Block? {
  var patches = List<Patch>()
  for patch in @patches {
    var corners = List<Point>()
    for corner in patch.outline.corners {
      if corner.x * grid % @grid != 0 or corner.y * grid % @grid != 0 { return none }
      corners.push(Point { x: corner.x * grid / @grid, y: corner.y * grid / @grid })
    }

    outline = Polygon.around(corners) else panic("scaling keeps a patch's shape")
    patches.push(Patch { outline, fabric: patch.fabric })
  }

  Block.of(grid, patches) catch _ { panic("scaling keeps a block covered") }
}

// Patches are lettered A to Z, and then AA, AB and so on.
pub fn patch_name(index: Size) -> Text {
  letter = Char(u8(Int('A') + index % 26))
  if index < 26 { "{letter}" } else { "{patch_name(index / 26 - 1)}{letter}" }
}
