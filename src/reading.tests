// Reads a printout as a quilter would. It knows only the words, and shares no code with what wrote
// them. Lengths are in inches.
import ./geometry { Coordinate }

pub const trim_note = `Trim each piece that's rounded up to its true size, with ¼" seam allowances, or its edges won't match.`
pub const join_note = `Join the strips end to end first, with ¼" seams.`
pub const bias_note = "Its legs will be on the bias."

pub data DrawnPatch { name: Text, fabric: Int, corners: List<(Coordinate, Coordinate)> }

// `arrow` is "·" for a plain square.
pub data Square { arrow: Text, is_mirrored: Bool }

pub data ListedCut { heading: Text, directions: List<Text> }

pub data ListedFabric {
  number: Int,
  yards: F64,
  usable: F64,
  cuts: List<ListedCut>,
  binding: ListedCut?,
}

pub data Sheet {
  block_size: F64,
  grid: Int,
  patches: List<DrawnPatch>,
  top_size: (F64, F64),
  rows: List<List<Square>>,
  // The lines below the map.
  key: List<Text>,
  // What the cutting list says between its legend and its first fabric.
  cautions: List<Text>,
  fabrics: List<ListedFabric>,
}

pub fn Sheet.read(printed: Str) -> Sheet {
  patch_lines = between(printed, "squares.\n", "\n\nTHE TOP").lines()
  map_lines = between(printed, "is plain.\n", "\n\nCUTTING LIST").lines()
  list = between(printed, "patch A.", "\n\nSEWING THE BLOCK")
  Sheet {
    block_size: measure(between(printed, "THE BLOCK\n", `" square`)),
    grid: number(between(printed, "on a grid of ", " ")),
    patches: patch_lines.map(line => read_patch(line)),
    top_size: (
      measure(between(printed, "THE TOP\n", `"`)),
      measure(between(after(printed, "THE TOP\n"), "× ", `"`)),
    ),
    key: map_lines.filter(line => not line.starts_with(" ")).map(line => copy line),
    rows: map_lines
      .filter(line => line.starts_with(" "))
      .map(line => line.words()
        .map(word => Square { arrow: word.trim_suffix("′"), is_mirrored: word.ends_with("′") })),
    cautions: list.cut_text("\n\n").0.trim().lines().map(line => copy line),
    fabrics: after(list, "\n\n")
      .split_text("\n\n")
      .filter(paragraph => not paragraph.starts_with("Backing: "))
      .map(paragraph => read_fabric(paragraph.lines())),
  }
}

fn read_patch(line: Str) -> DrawnPatch {
  corners = after(line, "): ").split(')').filter(part => not part.is_empty())
  DrawnPatch {
    name: between(line, "  ", " "),
    fabric: number(between(line, "(fabric ", ")")),
    corners: corners.map(part => (number(between(part, "(", ",")), number(after(part, ", ")))),
  }
}

fn read_fabric(lines: [Str]) -> ListedFabric {
  var cuts = List<ListedCut>()
  for line in lines[1..] {
    if line.starts_with("    ") {
      cuts[cuts.size - 1].directions.push(line.trim())
    } else {
      cuts.push(ListedCut { heading: line.trim(), directions: [] })
    }
  }

  binding = if cuts[cuts.size - 1].heading.starts_with("Binding") { cuts.pop() } else { none }
  ListedFabric {
    number: number(between(lines[0], "(fabric ", ")")),
    yards: measure(between(lines[0], "): ", " yd")),
    usable: if lines[0].ends_with(" yd") {
      40.0
    } else {
      measure(between(lines[0], " yd, with ", `" usable`))
    },
    cuts,
    binding,
  }
}

pub fn after(text: Str, start: Str) -> Str {
  text.cut_text(start).1 else panic("there's no {start} in {text}")
}

pub fn between(text: Str, start: Str, end: Str) -> Str { after(text, start).cut_text(end).0 }

pub fn number(digits: Str) -> Int {
  digits.replace(",", "").to_int() else panic("{digits} isn't a number")
}

// Reads 3, ⅞, 3⅞ or 3.83.
pub fn measure(text: Str) -> F64 {
  for index, fraction in ["⅛", "¼", "⅜", "½", "⅝", "¾", "⅞"] {
    whole = text.strip_suffix(fraction) else continue
    return F64(number("0{whole}")) + F64(index + 1) / 8.0
  }

  text.to_float() else panic("{text} isn't a length")
}

// The lengths of a patch's sides, in the order of its corners.
pub fn Sheet.sides(self, patch: DrawnPatch) -> List<F64> {
  List.filled_by(patch.corners.size, i => {
    (from, to) = (patch.corners[i], patch.corners[(i + 1) % patch.corners.size])
    F64(to.0 - from.0).hypot(F64(to.1 - from.1)) * @block_size / F64(@grid)
  })
}

// Returns the number of the fabric that the map gives for a part, if it names that part.
pub fn Sheet.fabric_of(self, part: Str) -> Int? {
  number(
    between(
      try @key.first_where(line => line.lower_ascii().starts_with("{part}: ")),
      "(fabric ",
      ")",
    )
  )
}

pub fn Sheet.width_of(self, part: Str) -> F64? {
  measure(
    between(try @key.first_where(line => line.lower_ascii().starts_with("{part}: ")), ": ", `"`)
  )
}
