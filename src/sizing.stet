// Which sizes suit a block, and which to offer in place of one that doesn't.
import ./allowance { Scale }
import ./block { Block }
import ./design { BlockSize }
import ./inches

// A size that doesn't suit the block, and the nearest on each side of it that do.
pub data Misfit { block_size: BlockSize, smaller: BlockSize?, larger: BlockSize? }

// From 2" to 36".
const half_inches: List<BlockSize> = List.filled_by(69, i => 16 + 4 * i)

// Whether every level or upright side of every patch is a whole number of eighths of an inch.
fn suits(block_size: BlockSize, drafted: Block) -> Bool {
  scale = Scale { block_size, grid: drafted.grid }
  drafted.patches.all(patch => patch.outline.edges().all(side => {
    side.is_slanted() or scale.is_on_a_mark(side.length_squared())
  }))
}

// Returns none if the size suits the block.
pub fn Misfit.of(drafted: Block, block_size: BlockSize) -> Misfit? {
  if suits(block_size, drafted) { return none }
  Misfit {
    block_size,
    smaller: half_inches.last_where(size => size < block_size and suits(size, drafted)),
    larger: half_inches.first_where(size => size > block_size and suits(size, drafted)),
  }
}

// There's always a size to offer, since one suits if it makes each grid square ½" or 2".
pub fn Misfit.warning(self) -> Text {
  offers = [@smaller, @larger].filter_map(size => size).map(size => inches.text(size))
  "{inches.text(@block_size)} doesn't suit this block. Try {offers.join(" or ")}."
}
