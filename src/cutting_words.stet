// The words of the cutting list, which its screen and the printout share.
part of cutting

fn purposes_by_kind(planned: Design) -> Map<Kind, List<Text>> {
  (has_upright, has_mirrored) = (
    planned.top.block_count(is_mirrored: false) > 0,
    planned.top.block_count(is_mirrored: true) > 0,
  )
  var purposes = Map<Kind, List<Text>>()
  for index, patch in planned.block.patches {
    kind = Kind.of(patch)
    is_symmetric = kind.mirrored() == kind
    if has_upright or (has_mirrored and is_symmetric) {
      purposes.get_or_insert(kind, []).push(patch_name(index))
    }

    if has_mirrored and not is_symmetric {
      purposes.get_or_insert(kind.mirrored(), []).push("{patch_name(index)}′")
    }
  }

  if planned.top.plain_count() > 0 {
    purposes.get_or_insert(tally.plain_square(planned), []).push("the plain squares")
  }

  for piece in setting.pieces(planned) {
    part = piece.place.part() else continue
    purposes.get_or_insert(Kind.of_piece(piece, planned), [])
      .push_unique("the {part.title.lower_ascii()}")
  }

  purposes
}

table bought_for(has_binding: Bool, has_backing: Bool) -> Str {
  false | false => "the top alone"
  true  | false => "the top and binding"
  false | true  => "the top and backing"
  true  | true  => "the top, binding and backing"
}

pub fn legend(chosen: Finishing, list: [FabricCuts]) -> List<Text> {
  covered = bought_for(chosen.binding.is_on, chosen.has_backing)
  unless = if list.any(entry => entry.is_marked()) { " unless marked" } else { "" }
  [
    "Sizes include ¼\" seam allowances. Yardage is for {covered}, from fabric with 40\" usable{unless}.",
    "Cut with the right side up. A′ is the mirror image of patch A.",
  ]
}

pub const trim_note = `Trim each piece that's rounded up to its true size, with ¼" seam allowances, or its edges won't match.`

pub fn needs_trimming(list: [FabricCuts]) -> Bool {
  list.any(entry => entry.cuts.any(cut => cut.blank.rounded_from is not none))
}

pub fn FabricCuts.narrow_warning(self, planned: Design) -> Text? {
  claim (result is none) == (@usable == planned.fabrics[@fabric].usable)

  hers = planned.fabrics[@fabric].usable
  if @usable == hers { return none }
  "{planned.fabric_name(@fabric)} is too narrow: it has {inches.text(hers)} usable, and a patch needs {inches.text(@usable)}. It's listed as if it were that wide."
}

fn FabricCuts.is_marked(self) -> Bool { @usable != usual_width }

// This follows the fabric's name.
pub fn FabricCuts.amount(self) -> Text {
  mark = if @is_marked() { ", with {inches.text(@usable)} usable" } else { "" }
  "{yardage.text(@to_buy)}{mark}"
}

// The heading and the directions of everything that's listed under the fabric.
pub fn FabricCuts.in_words(self) -> List<(Text, List<Text>)> {
  var entries = @cuts.map(cut => (cut.heading(), cut.directions()))
  if @binding is some(bound) { entries.push((bound.heading(), bound.directions())) }
  entries
}

fn Cut.heading(self) -> Text {
  (one, several) = match @blank.method {
    :whole => if @shape is :rectangle(long, short) | :off_grid(long, short) and long == short {
      ("square", "squares")
    } else {
      ("rectangle", "rectangles")
    }
    :halved => ("half-square triangle", "half-square triangles")
    :quartered => ("quarter-square triangle", "quarter-square triangles")
    :falling_diagonal => ("half-rectangle ◣", "half-rectangles ◣")
    :rising_diagonal => ("half-rectangle ◢", "half-rectangles ◢")
    :template(_) => ("template triangle", "template triangles")
  }

  "{@pieces.with_noun(one, several)} for {@purposes.join(", ")}"
}

fn Cut.directions(self) -> List<Text> {
  size = inches.dimensions(@blank.long, @blank.short)
  var lines: List<Text> = ["Cut {@blanks} at {size}, from {@strips.text()}."]
  match @blank.method {
    :whole => if @strips.usage is :joined {
      lines.push(`Join the strips end to end first, with ¼" seams.`)
    }
    :halved => lines.push("Cut each in half diagonally.")
    :quartered => lines.push("Cut each on both diagonals.")
    :falling_diagonal =>
      lines.push("With a long side at the top, cut each from top left to bottom right.")
    :rising_diagonal =>
      lines.push("With a long side at the top, cut each from bottom left to top right.")
    :template(template) => lines.append(template_directions(template))
  }

  if @blank.rounded_from is some(true_size) { lines.push(rounding_note(true_size)) }
  lines
}

fn template_directions(template: Template) -> List<Text> {
  var lines: List<Text> = [
    "Template: base {inches.decimal(template.base)}, height {inches.decimal(template.height)}, peak {inches.decimal(template.peak)} from the left.",
    `Add ¼" all around, and blunt the tips.`,
  ]
  if template.has_legs_on_bias { lines.push("Its legs will be on the bias.") }
  lines
}

fn rounding_note(size: TrueSize) -> Text {
  match size {
    :sides(long, short) =>
      "That's rounded up from {inches.decimal(long)} × {inches.decimal(short)}."
    :legs(long, short) =>
      "That's rounded up. Its finished legs are {inches.decimal(long)} × {inches.decimal(short)}."
    :long_side(length) => "That's rounded up. Its finished long side is {inches.decimal(length)}."
  }
}
