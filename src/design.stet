// Everything that the quilter decides.
import ./block { Block, FabricId, fabric_count }
import ./fabric { Color, Fabric }
import ./samples { Sample }

pub type Fabrics = List<Fabric> where it.size == fabric_count

pub data Design { block: Block, fabrics: Fabrics }

pub fn Design.starter() -> Design {
  Design { block: Sample.birds.drafted(), fabrics: copy fabric.swatches[..fabric_count] }
}

pub fn Design.color(self, id: FabricId) -> Color { @fabrics[id].color }
