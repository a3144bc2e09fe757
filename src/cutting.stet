// The cutting list: for each fabric, what to cut and how much to buy.
part cutting_spec, cutting_words

import ./allowance { Scale }
import ./binding { Binding }
import ./blank { Blank, Template, TrueSize, fits_across }
import ./block { FabricId, fabric_count, patch_name }
import ./design { Design }
import ./fabric { UsableWidth, usual_width }
import ./finishing { Finishing }
import ./inches
import ./setting
import ./shape { Shape }
import ./tally { Kind }
import ./yardage { Strips }

pub data Cut {
  shape: Shape,
  // The parts, and the letters of the patches, that these pieces are for. A′ is A's mirror image.
  purposes: List<Text>,
  pieces: Int,
  blank: Blank,
  blanks: Int,
  strips: Strips,
}

// `usable` is the width that the cuts and the yardage go by. It's the fabric's own, unless that's
// too narrow for a patch. `to_buy` is in eighths of a yard.
pub data FabricCuts {
  fabric: FabricId,
  usable: UsableWidth,
  cuts: List<Cut>,
  binding: Binding?,
  to_buy: Int,
}

pub fn list_for(planned: Design) -> List<FabricCuts> {
  claim is_list_for(result, planned)

  (counts, patch_counts) = (tally.count_pieces(planned), tally.count_patches(planned))
  purposes = purposes_by_kind(planned)
  var list = List<FabricCuts>()
  for fabric in 0..fabric_count {
    invariant every kind: Kind {
      listed(list, kind) == if kind.fabric < fabric { counts.get(kind) else 0 } else { 0 }
    }

    invariant every entry in list {
      entry.has_its_width(planned) and entry.has_its_binding(planned)
    }

    invariant list.count(entry => entry.binding is not none)
      == Int(planned.finishing.binding.is_on and planned.finishing.binding.fabric < fabric)

    entry = FabricCuts.of(fabric, planned, counts, patch_counts, purposes)
    if not entry.cuts.is_empty() or entry.binding is not none { list.push(entry) }
  }

  list
}

fn binding_in(fabric: FabricId, usable: UsableWidth, planned: Design) -> Binding? {
  chosen = planned.finishing.binding
  if not chosen.is_on or chosen.fabric != fabric { return none }
  Binding.around(planned.width(), planned.length(), usable)
}

// No length of a fabric is enough for a patch that's wider every way. So this is the least width,
// from the fabric's own up, that every blank fits across. Any patch fits across 40".
fn width_to_cut(fabric: FabricId, planned: Design, counts: Map<Kind, Int>) -> UsableWidth {
  spec hers = planned.fabrics[fabric].usable
  claim every kind, _ in counts {
    if kind.fabric == fabric {
      Blank.for_shape(kind.shape, planned.scale(), result).short <= result
    }
  }

  claim result == hers
    or (result > hers and any kind, _ in counts {
      kind.fabric == fabric and not fits_across(kind.shape, planned.scale(), result - 8)
    })

  var usable: UsableWidth = planned.fabrics[fabric].usable
  while counts.any(
    (kind, _) => kind.fabric == fabric
      and Blank.for_shape(kind.shape, planned.scale(), usable).short > usable
  ) {
    invariant usable == hers
      or (usable > hers and any kind, _ in counts {
        kind.fabric == fabric and not fits_across(kind.shape, planned.scale(), usable - 8)
      })

    usable += inches.per_inch
  }

  usable
}

fn FabricCuts.of(
  fabric: FabricId,
  planned: Design,
  counts: Map<Kind, Int>,
  patch_counts: Map<Kind, Int>,
  purposes: Map<Kind, List<Text>>,
) -> FabricCuts {
  proved require every kind: Kind {
    (patch_counts.get(kind) else 0) == tally.patches_needed(planned, kind)
  }

  claim result.fabric == fabric and result.has_its_width(planned)
  claim result.binding == binding_in(fabric, result.usable, planned)
  claim result.is_enough(planned) and result.has_each_shape_once()
  claim every kind: Kind {
    if kind.fabric == fabric {
      pieces_of(result.cuts, kind.shape) == (counts.get(kind) else 0)
    }
  }

  (scale, usable) = (planned.scale(), width_to_cut(fabric, planned, counts))
  var cuts = List<Cut>()
  for kind, pieces in counts {
    invariant every cut in cuts {
      cut.is_enough(scale, usable, is_a_patch(cut.shape, fabric, planned))
        and fits_across(cut.shape, scale, usable)
    }

    invariant every wanted: Shape {
      key = Kind { fabric, shape: wanted }
      pieces_of(cuts, wanted) == (if _rest.has(key) { 0 } else { counts.get(key) else 0 })
        and cuts.count(cut => cut.shape == wanted) <= if _rest.has(key) { 0 } else { 1 }
    }

    invariant every done, _ in counts {
      if done.fabric == fabric
          and not _rest.has(done)
          and not fits_across(done.shape, scale, usable - 8) {
        any cut in cuts { not fits_across(cut.shape, scale, usable - 8) }
      }
    }

    if kind.fabric != fabric { continue }
    names = purposes.get(kind) else panic("a piece is for something")
    has_patch = (patch_counts.get(kind) else 0) > 0
    cuts.push(Cut.of(kind.shape, pieces, names, scale, usable, has_patch))
  }

  // Large pieces are cut first, so that small ones can come from what's left of their strips.
  cuts.sort_by(cut => -cut.blank.long * cut.blank.short)
  var strips = cuts.map(cut => cut.strips)
  edging = binding_in(fabric, usable, planned)
  if edging is some(bound) { strips.push(bound.strips) }
  FabricCuts { fabric, usable, cuts, binding: edging, to_buy: yardage.to_buy(strips) }
}

fn Cut.of(
  finished: Shape,
  pieces: Size,
  purposes: [Text],
  scale: Scale,
  usable: UsableWidth,
  has_patch: Bool,
) -> Cut {
  proved require Blank.for_shape(finished, scale, usable).short <= usable
  claim result.blank.short == Blank.for_shape(finished, scale, usable).short
  claim result.shape == finished and result.pieces == pieces
  claim result.is_enough(scale, usable, has_patch)

  blank = Blank.for_shape(finished, scale, usable)
  blanks = pieces.ceil_div(blank.pieces_each())

  // A patch is never pieced, so a long one lies along the bolt, with any sashing of its size.
  strips = if not has_patch and blank.long > usable {
    yardage.joined_strips_for(blanks, blank.long, blank.short, usable)
  } else {
    yardage.strips_for(blanks, blank.long, blank.short, usable)
  }

  Cut { shape: finished, purposes, pieces, blank, blanks, strips }
}
