// Counts the pieces of a whole top, by fabric and shape.
import ./allowance { Scale }
import ./blank { Blank }
import ./block { FabricId, Patch }
import ./design { Design }
import ./fabric { UsableWidth }
import ./inches { Eighths }
import ./setting { Piece }
import ./shape { Shape }

// Pieces of one kind can take each other's place.
pub data Kind { fabric: FabricId, shape: Shape }

pub fn Kind.of(patch: Patch) -> Kind {
  Kind { fabric: patch.fabric, shape: Shape.of(patch.outline) }
}

pub fn Kind.mirrored(self) -> Kind { Kind { ..self, shape: @shape.mirrored() } }

pub fn plain_square(planned: Design) -> Kind {
  side = planned.block.grid * planned.block.grid
  Kind { fabric: planned.top.plain_fabric, shape: shape.rectangle(side, side) }
}

// For sashing, a cornerstone or a border.
pub fn Kind.of_piece(piece: Piece, planned: Design) -> Kind {
  (long, short) = (max(piece.width, piece.height), min(piece.width, piece.height))
  Kind { fabric: piece.fabric(planned.finishing), shape: measured(long, short, planned.scale()) }
}

// A rectangle has the shape that a patch of its size would, so that they're counted together.
fn measured(long: Eighths, short: Eighths, scale: Scale) -> Shape {
  claim match result {
    :rectangle(a, b) => scale.measures(long, a) and scale.measures(short, b)
    :off_grid(a, b) => a == long and b == short
    :triangle(_, _, _) => false
  }

  if scale.on_grid(long) is some(a) and scale.on_grid(short) is some(b) { return :rectangle(a, b) }

  :off_grid(long, short)
}

// A plain square counts as a patch.
pub fn count_patches(planned: Design) -> Map<Kind, Int> {
  claim every kind: Kind { (result.get(kind) else 0) == patches_needed(planned, kind) }

  (upright, mirrored) =
    (planned.top.block_count(is_mirrored: false), planned.top.block_count(is_mirrored: true))
  var counts = Map<Kind, Int>()
  add(edit counts, plain_square(planned), planned.top.plain_count())
  for done, patch in planned.block.patches {
    invariant every kind: Kind {
      (counts.get(kind) else 0) == needed_for_patches(planned, planned.block.patches[..done], kind)
    }

    add(edit counts, Kind.of(patch), upright)
    add(edit counts, Kind.of(patch).mirrored(), mirrored)
  }

  counts
}

pub fn count_pieces(planned: Design) -> Map<Kind, Int> {
  claim every kind: Kind {
    (result.get(kind) else 0) == patches_needed(planned, kind) + finishing_needed(planned, kind)
  }

  var counts = count_patches(planned)
  pieces = setting.pieces(planned)
  for done, piece in pieces {
    invariant every kind: Kind {
      (counts.get(kind) else 0)
        == patches_needed(planned, kind) + needed_for_finishing(planned, pieces[..done], kind)
    }

    if piece.place is not :square(_, _) { add(edit counts, Kind.of_piece(piece, planned), 1) }
  }

  counts
}

fn add(edit counts: Map<Kind, Int>, kind: Kind, more: Size) {
  if more > 0 { counts.get_or_insert(kind, 0) += more }
}

// One piece for each patch in each stamped block, and one for each plain square.
pub spec fn patches_needed(planned: Design, kind: Kind) -> Int {
  needed_for_patches(planned, planned.block.patches, kind)
}

// One for each piece of the top that isn't a square.
pub spec fn finishing_needed(planned: Design, kind: Kind) -> Int {
  needed_for_finishing(planned, setting.pieces(planned), kind)
}

// This takes the patches, so that a loop's invariant can give just those that it has counted.
spec fn needed_for_patches(planned: Design, patches: [Patch], kind: Kind) -> Int {
  cells = planned.top.cells
  in_upright_blocks = patches.count(
    patch => patch.fabric == kind.fabric and Shape.of(patch.outline) == kind.shape
  ) * cells.count(cell => cell is some(stamp) and not stamp.is_mirrored)
  in_mirrored_blocks = patches.count(
    patch => patch.fabric == kind.fabric and Shape.of(patch.outline).mirrored() == kind.shape
  ) * cells.count(cell => cell is some(stamp) and stamp.is_mirrored)
  side = planned.block.grid * planned.block.grid
  is_plain = kind.fabric == planned.top.plain_fabric and kind.shape == :rectangle(side, side)
  in_upright_blocks
    + in_mirrored_blocks
    + if is_plain { cells.count(cell => cell is none) } else { 0 }
}

// This takes the pieces, so that a loop's invariant can give just those that it has counted.
spec fn needed_for_finishing(planned: Design, pieces: [Piece], kind: Kind) -> Int {
  pieces.count(piece => piece.place is not :square(_, _) and Kind.of_piece(piece, planned) == kind)
}

// Sashing, a cornerstone or a border is cut just ½" larger than its place in the top, both ways.
pub proof fn a_piece_is_cut_to_fit_its_place(piece: Piece, planned: Design, usable: UsableWidth) {
  spec long = max(piece.width, piece.height)
  spec short = min(piece.width, piece.height)
  claim if Kind.of_piece(piece, planned) returns kind
      and Blank.for_shape(kind.shape, planned.scale(), usable) returns cut {
    cut.long == long + 4 and cut.short == short + 4
  }

  allowance.a_side_on_a_mark_gains_half_an_inch(planned.scale(), long)
  allowance.a_side_on_a_mark_gains_half_an_inch(planned.scale(), short)
}
