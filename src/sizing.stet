// Which sizes suit a block, and which to offer in place of one that doesn't.
import ./allowance { Scale }
import ./block { Block }
import ./design { BlockSize }
import ./geometry { Edge }
import ./inches

// A size that doesn't suit the block, and the nearest on each side of it that do.
pub data Misfit { block_size: BlockSize, smaller: BlockSize?, larger: BlockSize? }

// Whether every level or upright side of every patch is a whole number of eighths of an inch.
fn suits(block_size: BlockSize, drafted: Block) -> Bool {
  scale = Scale { block_size, grid: drafted.grid }
  drafted.patches.all(patch => {
    every corner in 0..patch.outline.corners.size { suits_side(scale, patch.outline.edge(corner)) }
  })
}

fn suits_side(scale: Scale, side: Edge) -> Bool {
  side.is_slanted() or scale.is_on_a_mark(side.length_squared())
}

// She's warned exactly if the size doesn't suit, and is offered the nearest half inches that do.
pub spec fn is_right_about(found: Misfit?, drafted: Block, block_size: BlockSize) -> Bool {
  misfit = found else return suits(block_size, drafted)
  not suits(block_size, drafted)
    and misfit.block_size == block_size
    and (if misfit.smaller is some(size) { size < block_size and can_be_offered(size, drafted) })
    and (if misfit.larger is some(size) { size > block_size and can_be_offered(size, drafted) })
    and every size: BlockSize {
      if can_be_offered(size, drafted) {
        (misfit.smaller is some(nearest) and size <= nearest)
          or (misfit.larger is some(nearest) and size >= nearest)
      }
    }
}

spec fn can_be_offered(size: BlockSize, drafted: Block) -> Bool {
  size % 4 == 0 and suits(size, drafted)
}

// Returns none if the size suits the block.
pub fn Misfit.of(drafted: Block, block_size: BlockSize) -> Misfit? {
  claim is_right_about(result, drafted, block_size)

  if suits(block_size, drafted) { return none }
  var smaller: BlockSize? = none
  for half_inches in 2 * 2..=2 * 36 {
    invariant every size: BlockSize {
      if size < 4 * half_inches and can_be_offered(size, drafted) {
        smaller is some(nearest) and size <= nearest
      }
    }

    size = 4 * half_inches
    if not suits(size, drafted) { continue }
    if size > block_size { return Misfit { block_size, smaller, larger: size } }
    smaller = size
  }

  Misfit { block_size, smaller, larger: none }
}

// There's always a size to offer, since one suits if it makes each grid square ½" or 2".
pub fn Misfit.warning(self) -> Text {
  offers = [@smaller, @larger].filter_map(size => size).map(size => inches.text(size))
  "{inches.text(@block_size)} doesn't suit this block. Try {offers.join(" or ")}."
}
