// The cutting list: for each fabric, what to cut and how much to buy.
import ./allowance { Scale }
import ./binding { Binding }
import ./blank { Blank, TrueSize, fits_across }
import ./block { FabricId, fabric_count, patch_name }
import ./design { Design }
import ./fabric { UsableWidth, usual_width }
import ./finishing { Finishing }
import ./inches
import ./setting
import ./shape { Shape }
import ./tally { Kind }
import ./yardage { Strips }

pub data Cut {
  shape: Shape,
  // The parts, and the letters of the patches, that these pieces are for. A′ is A's mirror image.
  purposes: List<Text>,
  pieces: Int,
  blank: Blank,
  blanks: Int,
  strips: Strips,
}

// `usable` is the width that the cuts and the yardage go by. It's the fabric's own, unless that's
// too narrow for a patch. `to_buy` is in eighths of a yard.
pub data FabricCuts {
  fabric: FabricId,
  usable: UsableWidth,
  cuts: List<Cut>,
  binding: Binding?,
  to_buy: Int,
}

// What the quilter relies on when she takes the list to the shop and the cutting table.
pub spec fn is_list_for(list: [FabricCuts], planned: Design) -> Bool {
  every kind: Kind {
    listed(list, kind)
      == tally.needed(planned, planned.block.patches, kind)
        + tally.for_finishing(planned, setting.pieces(planned), kind)
  }
    and every entry in list { entry.is_enough(planned) and entry.has_each_shape_once() }
    and every entry in list {
      entry.has_its_width(planned) and entry.has_its_binding(planned)
    }
    and list.count(entry => entry.binding is not none) == Int(planned.finishing.binding.is_on)
    and every j in 0..list.size {
      every i in 0..j { list[i].fabric < list[j].fabric }
    }
}

spec fn listed(list: [FabricCuts], kind: Kind) -> Int {
  list.sum(entry => if entry.fabric == kind.fabric { pieces_of(entry.cuts, kind.shape) } else { 0 })
}

spec fn pieces_of(cuts: [Cut], wanted: Shape) -> Int {
  cuts.sum(cut => if cut.shape == wanted { cut.pieces } else { 0 })
}

spec fn FabricCuts.has_each_shape_once(self) -> Bool {
  every wanted: Shape { @cuts.count(cut => cut.shape == wanted) <= 1 }
}

// It's listed at the narrowest whole inch, from her own width up, that every shape fits across.
spec fn FabricCuts.has_its_width(self, planned: Design) -> Bool {
  (hers, scale) = (planned.fabrics[@fabric].usable, planned.scale())
  needs_it = any cut in @cuts { not fits_across(cut.shape, scale, @usable - 8) }
  every cut in @cuts { fits_across(cut.shape, scale, @usable) }
    and (@usable == hers or (@usable > hers and needs_it))
}

spec fn FabricCuts.has_its_binding(self, planned: Design) -> Bool {
  if @binding is some(bound) {
    @fabric == planned.finishing.binding.fabric
      and bound.is_for(planned.width(), planned.length(), @usable)
  }
}

// An eighth of a yard is 36 eighths of an inch. She buys the fewest that leave 5% to spare.
spec fn FabricCuts.is_enough(self, planned: Design) -> Bool {
  in_strips = @cuts.sum(cut => cut.strips.count * cut.strips.width)
    + if @binding is some(bound) { bound.strips.count * bound.strips.width } else { 0 }
  every cut in @cuts {
    cut.is_enough(planned.scale(), @usable, is_a_patch(cut.shape, @fabric, planned))
  } and (@to_buy - 1) * 36 * 100 < in_strips * 105 <= @to_buy * 36 * 100
}

spec fn is_a_patch(finished: Shape, fabric: FabricId, planned: Design) -> Bool {
  tally.needed(planned, planned.block.patches, Kind { fabric, shape: finished }) > 0
}

// The strips hold the blanks, and are joined only if those are longer than the fabric is wide and
// none is for a patch. The blanks make the pieces, with room for their seams. Any that have more
// room than usual are marked as rounded up.
spec fn Cut.is_enough(self, scale: Scale, usable: Int, has_patch: Bool) -> Bool {
  from_each = match @blank.method {
    :whole | :template(_, _, _) => 1
    :halved | :falling_diagonal | :rising_diagonal => 2
    :quartered => 4
  }

  strips_hold_them = if not has_patch and @blank.long > usable {
    @strips.hold_once_joined(@blanks, @blank.long, @blank.short, usable)
  } else {
    @strips.hold_whole(@blanks, @blank.long, @blank.short, usable)
  }

  strips_hold_them
    and @blank.short <= usable
    and (@blanks - 1) * from_each < @pieces <= @blanks * from_each
    and @blank.has_room_for(@shape, scale)
    and (@blank.rounded_from is none) == @blank.cuts_true(@shape, scale)
}

pub fn list_for(planned: Design) -> List<FabricCuts> {
  claim is_list_for(result, planned)

  (counts, patch_counts) = (tally.count_pieces(planned), tally.count_patches(planned))
  purposes = purposes_by_kind(planned)
  var list = List<FabricCuts>()
  for fabric in 0..fabric_count {
    invariant every kind: Kind {
      listed(list, kind) == if kind.fabric < fabric { counts.get(kind) else 0 } else { 0 }
    }

    invariant every entry in list {
      entry.has_its_width(planned) and entry.has_its_binding(planned)
    }

    invariant list.count(entry => entry.binding is not none)
      == Int(planned.finishing.binding.is_on and planned.finishing.binding.fabric < fabric)

    entry = FabricCuts.of(fabric, planned, counts, patch_counts, purposes)
    if not entry.cuts.is_empty() or entry.binding is not none { list.push(entry) }
  }

  list
}

fn binding_in(fabric: FabricId, usable: UsableWidth, planned: Design) -> Binding? {
  chosen = planned.finishing.binding
  if not chosen.is_on or chosen.fabric != fabric { return none }
  Binding.around(planned.width(), planned.length(), usable)
}

// No length of a fabric is enough for a patch that's wider every way. So this is the least width,
// from the fabric's own up, that every blank fits across. Any patch fits across 40".
fn width_to_cut(fabric: FabricId, planned: Design, counts: Map<Kind, Int>) -> UsableWidth {
  spec hers = planned.fabrics[fabric].usable
  claim every kind, _ in counts {
    if kind.fabric == fabric {
      Blank.for_shape(kind.shape, planned.scale(), result).short <= result
    }
  }

  claim result == hers
    or (result > hers and any kind, _ in counts {
      kind.fabric == fabric and not fits_across(kind.shape, planned.scale(), result - 8)
    })

  var usable: UsableWidth = planned.fabrics[fabric].usable
  while counts.any(
    (kind, _) => kind.fabric == fabric
      and Blank.for_shape(kind.shape, planned.scale(), usable).short > usable
  ) {
    invariant usable == hers
      or (usable > hers and any kind, _ in counts {
        kind.fabric == fabric and not fits_across(kind.shape, planned.scale(), usable - 8)
      })

    usable += inches.per_inch
  }

  usable
}

fn FabricCuts.of(
  fabric: FabricId,
  planned: Design,
  counts: Map<Kind, Int>,
  patch_counts: Map<Kind, Int>,
  purposes: Map<Kind, List<Text>>,
) -> FabricCuts {
  proved require every kind: Kind {
    (patch_counts.get(kind) else 0) == tally.needed(planned, planned.block.patches, kind)
  }

  claim result.fabric == fabric and result.has_its_width(planned)
  claim result.binding == binding_in(fabric, result.usable, planned)
  claim result.is_enough(planned) and result.has_each_shape_once()
  claim every kind: Kind {
    if kind.fabric == fabric {
      pieces_of(result.cuts, kind.shape) == (counts.get(kind) else 0)
    }
  }

  (scale, usable) = (planned.scale(), width_to_cut(fabric, planned, counts))
  var cuts = List<Cut>()
  for kind, pieces in counts {
    invariant every cut in cuts {
      cut.is_enough(scale, usable, is_a_patch(cut.shape, fabric, planned))
        and fits_across(cut.shape, scale, usable)
    }

    invariant every wanted: Shape {
      key = Kind { fabric, shape: wanted }
      pieces_of(cuts, wanted) == (if _rest.has(key) { 0 } else { counts.get(key) else 0 })
        and cuts.count(cut => cut.shape == wanted) <= if _rest.has(key) { 0 } else { 1 }
    }

    invariant every done, _ in counts {
      if done.fabric == fabric
          and not _rest.has(done)
          and not fits_across(done.shape, scale, usable - 8) {
        any cut in cuts { not fits_across(cut.shape, scale, usable - 8) }
      }
    }

    if kind.fabric != fabric { continue }
    names = purposes.get(kind) else panic("a piece is for something")
    has_patch = (patch_counts.get(kind) else 0) > 0
    cuts.push(Cut.of(kind.shape, pieces, names, scale, usable, has_patch))
  }

  // Large pieces are cut first, so that small ones can come from what's left of their strips.
  cuts.sort_by(cut => -cut.blank.long * cut.blank.short)
  var strips = cuts.map(cut => cut.strips)
  edging = binding_in(fabric, usable, planned)
  if edging is some(bound) { strips.push(bound.strips) }
  FabricCuts { fabric, usable, cuts, binding: edging, to_buy: yardage.to_buy(strips) }
}

fn Cut.of(
  finished: Shape,
  pieces: Size,
  purposes: [Text],
  scale: Scale,
  usable: UsableWidth,
  has_patch: Bool,
) -> Cut {
  proved require Blank.for_shape(finished, scale, usable).short <= usable
  claim result.blank.short == Blank.for_shape(finished, scale, usable).short
  claim result.shape == finished and result.pieces == pieces
  claim result.is_enough(scale, usable, has_patch)

  blank = Blank.for_shape(finished, scale, usable)
  blanks = pieces.ceil_div(blank.pieces_each())

  // A patch is never pieced, so a long one lies along the bolt, with any sashing of its size.
  strips = if not has_patch and blank.long > usable {
    yardage.joined_strips_for(blanks, blank.long, blank.short, usable)
  } else {
    yardage.strips_for(blanks, blank.long, blank.short, usable)
  }

  Cut { shape: finished, purposes, pieces, blank, blanks, strips }
}

fn purposes_by_kind(planned: Design) -> Map<Kind, List<Text>> {
  (has_upright, has_mirrored) = (
    planned.top.block_count(is_mirrored: false) > 0,
    planned.top.block_count(is_mirrored: true) > 0,
  )
  var purposes = Map<Kind, List<Text>>()
  for index, patch in planned.block.patches {
    kind = Kind.of(patch)
    is_symmetric = kind.mirrored() == kind
    if has_upright or (has_mirrored and is_symmetric) {
      purposes.get_or_insert(kind, []).push(patch_name(index))
    }

    if has_mirrored and not is_symmetric {
      purposes.get_or_insert(kind.mirrored(), []).push("{patch_name(index)}′")
    }
  }

  if planned.top.plain_count() > 0 {
    purposes.get_or_insert(tally.plain_square(planned), []).push("the plain squares")
  }

  for piece in setting.pieces(planned) {
    part = piece.place.part() else continue
    purposes.get_or_insert(Kind.of_piece(piece, planned), [])
      .push_unique("the {part.title.lower_ascii()}")
  }

  purposes
}

table bought_for(has_binding: Bool, has_backing: Bool) -> Str {
  false | false => "the top alone"
  true  | false => "the top and binding"
  false | true  => "the top and backing"
  true  | true  => "the top, binding and backing"
}

pub fn legend(chosen: Finishing, list: [FabricCuts]) -> List<Text> {
  covered = bought_for(chosen.binding.is_on, chosen.has_backing)
  unless = if list.any(entry => entry.is_marked()) { " unless marked" } else { "" }
  [
    "Sizes include ¼\" seam allowances. Yardage is for {covered}, from fabric with 40\" usable{unless}.",
    "Cut with the right side up. A′ is the mirror image of patch A.",
  ]
}

pub const trim_note = `Trim each piece that's rounded up to its true size, with ¼" seam allowances, or its edges won't match.`

pub fn needs_trimming(list: [FabricCuts]) -> Bool {
  list.any(entry => entry.cuts.any(cut => cut.blank.rounded_from is not none))
}

pub fn FabricCuts.narrow_warning(self, planned: Design) -> Text? {
  claim (result is none) == (@usable == planned.fabrics[@fabric].usable)

  hers = planned.fabrics[@fabric].usable
  if @usable == hers { return none }
  "{planned.fabric_name(@fabric)} is too narrow: it has {inches.text(hers)} usable, and a patch needs {inches.text(@usable)}. It's listed as if it were that wide."
}

fn FabricCuts.is_marked(self) -> Bool { @usable != usual_width }

// This follows the fabric's name.
pub fn FabricCuts.amount(self) -> Text {
  mark = if @is_marked() { ", with {inches.text(@usable)} usable" } else { "" }
  "{yardage.text(@to_buy)}{mark}"
}

// The heading and the directions of everything that's listed under the fabric.
pub fn FabricCuts.in_words(self) -> List<(Text, List<Text>)> {
  var entries = @cuts.map(cut => (cut.heading(), cut.directions()))
  if @binding is some(bound) { entries.push((bound.heading(), bound.directions())) }
  entries
}

fn Cut.heading(self) -> Text {
  (one, several) = match @blank.method {
    :whole => if @shape is :rectangle(long, short) | :off_grid(long, short) and long == short {
      ("square", "squares")
    } else {
      ("rectangle", "rectangles")
    }
    :halved => ("half-square triangle", "half-square triangles")
    :quartered => ("quarter-square triangle", "quarter-square triangles")
    :falling_diagonal => ("half-rectangle ◣", "half-rectangles ◣")
    :rising_diagonal => ("half-rectangle ◢", "half-rectangles ◢")
    :template(_, _, _) => ("template triangle", "template triangles")
  }

  "{@pieces.with_noun(one, several)} for {@purposes.join(", ")}"
}

fn Cut.directions(self) -> List<Text> {
  size = inches.dimensions(@blank.long, @blank.short)
  first = "Cut {@blanks} at {size}, from {@strips.text()}."
  var lines: List<Text> = match @blank.method {
    :whole if @strips.blanks_each is none => [
      first,
      `Join the strips end to end first, with ¼" seams.`,
    ]
    :whole => [first]
    :halved => [first, "Cut each in half diagonally."]
    :quartered => [first, "Cut each on both diagonals."]
    :falling_diagonal => [
      first,
      "With a long side at the top, cut each from top left to bottom right.",
    ]
    :rising_diagonal => [
      first,
      "With a long side at the top, cut each from bottom left to top right.",
    ]
    :template(base, height, peak) => [
      first,
      "Template: base {inches.decimal(base)}, height {inches.decimal(height)}, peak {inches.decimal(peak)} from the left.",
      `Add ¼" all around, and blunt the tips.`,
    ]
  }

  if @blank.method is :template(_, _, _) and @shape is :triangle(a, b, c) and a == b + c {
    lines.push("Its legs will be on the bias.")
  }

  if @blank.rounded_from is some(true_size) { lines.push(rounding_note(true_size)) }
  lines
}

fn rounding_note(size: TrueSize) -> Text {
  match size {
    :sides(long, short) =>
      "That's rounded up from {inches.decimal(long)} × {inches.decimal(short)}."
    :legs(long, short) =>
      "That's rounded up. Its finished legs are {inches.decimal(long)} × {inches.decimal(short)}."
    :long_side(length) => "That's rounded up. Its finished long side is {inches.decimal(length)}."
  }
}
