// What the quilter adds to her blocks to make a quilt of them.
import ./block { FabricId }

pub table Part | title: Str {
  sashing      | "Sashing"
  cornerstones | "Cornerstones"
  inner_border | "Inner border"
  outer_border | "Outer border"
  binding      | "Binding"
  backing      | "Backing"
}

// A finished width in eighths of an inch, from ½" to 12" by ¼".
pub type Width = Int where 4 <= it <= 12 * 8 and it % 2 == 0

// A part keeps its fabric and its width while it's off.
pub data Band { is_on: Bool = false, fabric: FabricId = 1, width: Width = 2 * 8 }
pub data Accent { is_on: Bool = false, fabric: FabricId = 1 }

pub fn Band.width_in_use(self) -> Size {
  if @is_on { @width } else { 0 }
}

pub data Finishing {
  sashing: Band = Band {},
  cornerstones: Accent = Accent {},
  inner_border: Band = Band {},
  outer_border: Band = Band {},
  binding: Accent = Accent {},
  has_backing: Bool = false,
}

pub fn Finishing.is_on(self, part: Part) -> Bool {
  match part {
    :sashing => @sashing.is_on
    :cornerstones => @cornerstones.is_on
    :inner_border => @inner_border.is_on
    :outer_border => @outer_border.is_on
    :binding => @binding.is_on
    :backing => @has_backing
  }
}

// Backing is bought separately, so it has none of her fabrics.
pub fn Finishing.fabric(self, part: Part) -> edit FabricId? {
  match part {
    :sashing => @sashing.fabric
    :cornerstones => @cornerstones.fabric
    :inner_border => @inner_border.fabric
    :outer_border => @outer_border.fabric
    :binding => @binding.fabric
    :backing => none
  }
}

pub fn Finishing.width(self, part: Part) -> edit Width? {
  match part {
    :sashing => @sashing.width
    :inner_border => @inner_border.width
    :outer_border => @outer_border.width
    :cornerstones | :binding | :backing => none
  }
}

pub fn Finishing.toggle(edit self, part: Part) {
  is_on = not @is_on(part)
  match part {
    :sashing => @sashing.is_on = is_on
    :cornerstones => @cornerstones.is_on = is_on
    :inner_border => @inner_border.is_on = is_on
    :outer_border => @outer_border.is_on = is_on
    :binding => @binding.is_on = is_on
    :backing => @has_backing = is_on
  }
}
