// Everything that the quilter decides.
import printf
import ./allowance { Scale }
import ./block { Block, FabricId, fabric_count }
import ./fabric { Color, Fabric }
import ./finishing { Finishing }
import ./inches { Eighths }
import ./samples { Sample }
import ./setting { Spacing }
import ./top { Bed, Span, Top }

pub type Fabrics = List<Fabric> where it.size == fabric_count

// The side of a finished block, in eighths of an inch. At 36", every patch still fits across
// 40".
pub type BlockSize = Int where 2 * 8 <= it <= 36 * 8

pub data Design {
  block: Block,
  block_size: BlockSize,
  fabrics: Fabrics,
  top: Top,
  finishing: Finishing,
}

pub fn Design.starter() -> Design {
  Design {
    block: Sample.birds.drafted(),
    block_size: 12 * inches.per_inch,
    fabrics: copy fabric.swatches[..fabric_count],
    top: Top.laid_out(:barn_raising, 6, 8, plain_fabric: 0),
    finishing: Finishing {},
  }
}

pub fn Design.color(self, id: FabricId) -> Color { @fabrics[id].color }

// Two fabrics may have one name. A file that came from someone else could have escape codes in a
// name.
pub fn Design.fabric_name(self, id: FabricId) -> Text {
  "{printf.replace_control_chars(@fabrics[id].name)} (fabric {id + 1})"
}

pub fn Design.scale(self) -> Scale { Scale { block_size: @block_size, grid: @block.grid } }

pub fn Design.spacing(self) -> Spacing {
  Spacing {
    square: @block_size,
    sashing: @finishing.sashing.width_in_use(),
    inner_border: @finishing.inner_border.width_in_use(),
    outer_border: @finishing.outer_border.width_in_use(),
  }
}

pub fn Design.width(self) -> Eighths { @spacing().extent(@top.columns) }

pub fn Design.length(self) -> Eighths { @spacing().extent(@top.rows) }

pub fn Design.finished_size(self) -> Text { inches.dimensions(@width(), @length()) }

// Returns the fewest columns and rows that cover the bed, with their sashing and borders.
pub fn Design.blocks_for(self, bed: Bed) -> (Span, Span) {
  claim every count: Span {
    (@spacing().extent(count) >= 8 * bed.width) == (count >= result.0)
      and (@spacing().extent(count) >= 8 * bed.length) == (count >= result.1)
  }

  (
    @spacing().squares_for(bed.width * inches.per_inch),
    @spacing().squares_for(bed.length * inches.per_inch),
  )
}

// That's the next larger bed if the top is just the size for one, and otherwise the smallest.
pub fn Design.blocks_for_next_bed(self) -> (Span, Span) {
  sizes = Bed.all.map(bed => @blocks_for(bed))
  current = sizes.find_last_where(size => size == (@top.columns, @top.rows))
  sizes[if current is some(position) { (position + 1) % sizes.size } else { 0 }]
}

pub fn Design.largest_bed(self) -> Bed? {
  Bed.all.last_where(bed => {
    (columns, rows) = @blocks_for(bed)
    columns <= @top.columns and rows <= @top.rows
  })
}

test "a top is sized to cover its bed, with no row or column to spare" (
  block_size: BlockSize,
  bed: Bed,
) {
  (columns, rows) = Design { ..Design.starter(), block_size }.blocks_for(bed)
  expect (columns - 1) * block_size < 8 * bed.width <= columns * block_size
  expect (rows - 1) * block_size < 8 * bed.length <= rows * block_size
}

expect Design.starter().finished_size() == `72" × 96"` and Design.starter().largest_bed() == :twin
