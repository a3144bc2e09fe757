// The cutting list: for each fabric, what to cut and how much to buy.
import ./blank { Blank }
import ./block { FabricId, fabric_count, patch_name }
import ./design { Design }
import ./inches
import ./tally { Kind }
import ./yardage { Strips }

pub data Cut {
  // The letters of the patches that these pieces are for. A′ is the mirror image of A.
  purposes: List<Text>,
  pieces: Int,
  blank: Blank,
  blanks: Int,
  strips: Strips,
}

// `to_buy` is in eighths of a yard.
pub data FabricCuts { fabric: FabricId, cuts: List<Cut>, to_buy: Int }

pub fn list_for(planned: Design) -> List<FabricCuts> {
  purposes = purposes_by_kind(planned)
  var cuts = List.filled(fabric_count, List<Cut>())
  for kind, pieces in tally.count_pieces(planned) {
    blank = Blank.for_shape(kind.shape, planned.scale())
    blanks = pieces.ceil_div(blank.pieces_each())
    cuts[kind.fabric].push(Cut {
      purposes: purposes.get(kind) else panic("a piece is for something"),
      pieces,
      blank,
      blanks,
      strips: yardage.strips_for(blanks, blank.long, blank.short),
    })
  }

  var list = List<FabricCuts>()
  for fabric, unordered in cuts {
    if unordered.is_empty() { continue }

    // Large pieces are cut first, so that small ones can come from what's left of their strips.
    largest_first = unordered.sorted_by(cut => -cut.blank.long * cut.blank.short)
    list.push(FabricCuts {
      fabric,
      cuts: largest_first,
      to_buy: yardage.to_buy(unordered.map(cut => cut.strips)),
    })
  }

  list
}

fn purposes_by_kind(planned: Design) -> Map<Kind, List<Text>> {
  (has_upright, has_mirrored) = (
    planned.top.block_count(is_mirrored: false) > 0,
    planned.top.block_count(is_mirrored: true) > 0,
  )
  var purposes = Map<Kind, List<Text>>()
  for index, patch in planned.block.patches {
    kind = Kind.of(patch)
    is_symmetric = kind.mirrored() == kind
    if has_upright or (has_mirrored and is_symmetric) {
      purposes.get_or_insert(kind, []).push(patch_name(index))
    }

    if has_mirrored and not is_symmetric {
      purposes.get_or_insert(kind.mirrored(), []).push("{patch_name(index)}′")
    }
  }

  if planned.top.plain_count() > 0 {
    purposes.get_or_insert(tally.plain_square(planned), []).push("the plain squares")
  }

  purposes
}

pub const legend = [
  `Sizes include ¼" seam allowances. Yardage is for the top alone, from fabric with 40" usable.`,
  "Cut with the right side up. A′ is the mirror image of patch A.",
]

pub fn Cut.heading(self) -> Text {
  (one, several) = match @blank.method {
    :whole(long, short) => if long == short {
      ("square", "squares")
    } else {
      ("rectangle", "rectangles")
    }
    :halved => ("half-square triangle", "half-square triangles")
    :quartered => ("quarter-square triangle", "quarter-square triangles")
    :falling_diagonal => ("half-rectangle ◣", "half-rectangles ◣")
    :rising_diagonal => ("half-rectangle ◢", "half-rectangles ◢")
    :template(_, _, _) => ("template triangle", "template triangles")
  }

  "{@pieces.with_noun(one, several)} for {@purposes.join(", ")}"
}

pub fn Cut.directions(self) -> List<Text> {
  strips = "{@strips.count.with_noun("strip", "strips")} {inches.text(@strips.width)} wide"
  size = inches.dimensions(@blank.long, @blank.short)
  first = "Cut {@blanks} at {size}, from {strips}."
  match @blank.method {
    :whole(long, short) if inches.is_on_a_mark(long) and inches.is_on_a_mark(short) => [first]
    :whole(long, short) => [
      first,
      "That's rounded up from {inches.decimal(long)} × {inches.decimal(short)}.",
    ]
    :halved => [first, "Cut each in half diagonally."]
    :quartered => [first, "Cut each on both diagonals."]
    :falling_diagonal => [
      first,
      "With a long side at the top, cut each from top left to bottom right.",
    ]
    :rising_diagonal => [
      first,
      "With a long side at the top, cut each from bottom left to top right.",
    ]
    :template(base, height, peak) => [
      first,
      "Template: base {inches.decimal(base)}, height {inches.decimal(height)}, peak {inches.decimal(peak)} from the left.",
      `Add ¼" all around, and blunt the tips.`,
    ]
  }
}
