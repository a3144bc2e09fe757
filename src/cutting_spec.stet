// What a right cutting list is. It's only for claims, and shares no arithmetic with cutting.stet.
part of cutting

// What the quilter relies on when she takes the list to the shop and the cutting table.
pub spec fn is_list_for(list: [FabricCuts], planned: Design) -> Bool {
  every kind: Kind {
    listed(list, kind)
      == tally.patches_needed(planned, kind) + tally.finishing_needed(planned, kind)
  }
    and every entry in list { entry.is_enough(planned) and entry.has_each_shape_once() }
    and every entry in list {
      entry.has_its_width(planned) and entry.has_its_binding(planned)
    }
    and list.count(entry => entry.binding is not none) == Int(planned.finishing.binding.is_on)
    and every j in 0..list.size {
      every i in 0..j { list[i].fabric < list[j].fabric }
    }
}

spec fn listed(list: [FabricCuts], kind: Kind) -> Int {
  list.sum(entry => if entry.fabric == kind.fabric { pieces_of(entry.cuts, kind.shape) } else { 0 })
}

spec fn pieces_of(cuts: [Cut], wanted: Shape) -> Int {
  cuts.sum(cut => if cut.shape == wanted { cut.pieces } else { 0 })
}

spec fn FabricCuts.has_each_shape_once(self) -> Bool {
  every wanted: Shape { @cuts.count(cut => cut.shape == wanted) <= 1 }
}

// It's listed at the narrowest whole inch, from her own width up, that every shape fits across.
spec fn FabricCuts.has_its_width(self, planned: Design) -> Bool {
  (hers, scale) = (planned.fabrics[@fabric].usable, planned.scale())
  needs_it = any cut in @cuts { not fits_across(cut.shape, scale, @usable - 8) }
  every cut in @cuts { fits_across(cut.shape, scale, @usable) }
    and (@usable == hers or (@usable > hers and needs_it))
}

spec fn FabricCuts.has_its_binding(self, planned: Design) -> Bool {
  if @binding is some(bound) {
    @fabric == planned.finishing.binding.fabric
      and bound.is_for(planned.width(), planned.length(), @usable)
  }
}

// An eighth of a yard is 36 eighths of an inch. She buys the fewest that leave 5% to spare.
spec fn FabricCuts.is_enough(self, planned: Design) -> Bool {
  in_strips = @cuts.sum(cut => cut.strips.count * cut.strips.width)
    + if @binding is some(bound) { bound.strips.count * bound.strips.width } else { 0 }
  every cut in @cuts {
    cut.is_enough(planned.scale(), @usable, is_a_patch(cut.shape, @fabric, planned))
  } and (@to_buy - 1) * 36 * 100 < in_strips * 105 <= @to_buy * 36 * 100
}

spec fn is_a_patch(finished: Shape, fabric: FabricId, planned: Design) -> Bool {
  tally.patches_needed(planned, Kind { fabric, shape: finished }) > 0
}

// The strips hold the blanks, and are joined only if those are longer than the fabric is wide and
// none is for a patch. The blanks make the pieces, with room for their seams. Any that have more
// room than usual are marked as rounded up.
spec fn Cut.is_enough(self, scale: Scale, usable: Int, has_patch: Bool) -> Bool {
  from_each = match @blank.method {
    :whole | :template(_) => 1
    :halved | :falling_diagonal | :rising_diagonal => 2
    :quartered => 4
  }

  strips_hold_them = if not has_patch and @blank.long > usable {
    @strips.hold_once_joined(@blanks, @blank.long, @blank.short, usable)
  } else {
    @strips.hold_whole(@blanks, @blank.long, @blank.short, usable)
  }

  strips_hold_them
    and @blank.short <= usable
    and (@blanks - 1) * from_each < @pieces <= @blanks * from_each
    and @blank.has_room_for(@shape, scale)
    and (@blank.rounded_from is none) == @blank.cuts_true(@shape, scale)
}
