// Everything that the quilter decides.
import ./block { Block, FabricId, fabric_count }
import ./fabric { Color, Fabric }
import ./samples { Sample }

pub type Fabrics = List<Fabric> where it.size == fabric_count

// The side of a finished block, in eighths of an inch. At 36", every patch still fits across a
// bolt.
pub type BlockSize = Int where 2 * 8 <= it <= 36 * 8

pub data Design { block: Block, block_size: BlockSize, fabrics: Fabrics }

pub fn Design.starter() -> Design {
  Design {
    block: Sample.birds.drafted(),
    block_size: 12 * 8,
    fabrics: copy fabric.swatches[..fabric_count],
  }
}

pub fn Design.color(self, id: FabricId) -> Color { @fabrics[id].color }
