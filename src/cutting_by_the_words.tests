// Follows the printed cutting list to the letter, and sees if the pieces make the printed top.
import ./block { Block, FabricId, Grid }
import ./design { BlockSize, Design }
import ./finishing { Finishing }
import ./geometry { Coordinate, Polygon, polygon }
import ./helpers { Few, Widths, block_of, sashed, three_by_two, with_widths }
import ./printout
import ./random_blocks { Move, Moves, drafted_by, edited_by }
import ./reading { ListedCut, ListedFabric, Sheet, after, between, bias_note, measure, number }
import ./samples { Sample }
import ./stamp { Stamp }
import ./top { Layout, Top }

// The lengths of a piece's sides, clockwise, with the right side of the fabric up.
type Sides = List<F64>

// A template's lengths are printed to a hundredth of an inch.
const leeway = 0.01

fn blank_size(cut: ListedCut) -> (F64, F64) {
  (measure(between(cut.directions[0], " at ", `"`)), measure(between(cut.directions[0], "× ", `"`)))
}

fn blank_count(cut: ListedCut) -> Int { number(between(cut.directions[0], "Cut ", " at")) }

// Taking ¼" off each side of a triangle takes that much off the radius of its inscribed circle.
fn after_sewing(a: F64, b: F64, c: F64) -> Sides {
  half = (a + b + c) / 2.0
  radius = ((half - a) * (half - b) * (half - c) / half).sqrt()
  [a, b, c].map(side => side * (radius - 0.25) / radius)
}

// Returns how many pieces she gets from one blank, and what shows of each once it's sewn in.
fn follow(cut: ListedCut) -> (Int, Sides) {
  (long, short) = blank_size(cut)
  diagonal = long.hypot(short)
  rest = cut.directions[1..].filter(line => not line.starts_with("That's rounded up")).join(" ")
  match rest {
    "" | `Join the strips end to end first, with ¼" seams.` =>
      (1, [long - 0.5, short - 0.5, long - 0.5, short - 0.5])
    "With a long side at the top, cut each from top left to bottom right." => {
      (2, after_sewing(long, short, diagonal))
    }
    "With a long side at the top, cut each from bottom left to top right." => {
      (2, after_sewing(long, diagonal, short))
    }
    "Cut each in half diagonally." if long == short => (2, after_sewing(long, short, diagonal))
    "Cut each on both diagonals." if long == short => {
      (4, after_sewing(long, diagonal / 2.0, diagonal / 2.0))
    }
    else => (1, follow_template(rest, long, short))
  }
}

fn follow_template(words: Str, long: F64, short: F64) -> Sides {
  expect words.trim_suffix(" {bias_note}")
    .ends_with(`" from the left. Add ¼" all around, and blunt the tips.`)
  base = measure(between(words, "Template: base ", `"`))
  height = measure(between(words, "height ", `"`))
  peak = measure(between(words, "peak ", `"`))
  expect 0.0 <= peak <= base
  expect max(base, height) + 0.5 <= long + leeway and min(base, height) + 0.5 <= short + leeway
  [base, peak.hypot(height), (base - peak).hypot(height)]
}

// She may turn the piece and trim it, but not flip it over.
fn can_be(sewn: Sides, wanted: Sides) -> Bool {
  sewn.size == wanted.size and any start in 0..wanted.size {
    every i in 0..wanted.size { sewn[i] >= wanted[(start + i) % wanted.size] - 2.0 * leeway }
  }
}

fn is_right_triangle(sides: Sides) -> Bool {
  sides.sorted_by(side => side) is [a, b, c] and (a.hypot(b) - c).abs() < 1e-9
}

fn rounding_note(cut: ListedCut) -> Str? {
  cut.directions[cut.directions.size - 1].strip_prefix("That's rounded up")
}

// Reads 6.00" × 3.00". or 3.33".
fn lengths(words: Str) -> List<F64> {
  words.trim_suffix(`".`).split_text(`" × `).map(length => measure(length))
}

// A piece with no template is either cut with just the trade's usual allowance, or else says what
// to trim it to.
fn expect_a_true_size(cut: ListedCut, wanted: Sides) {
  if cut.heading.contains("template") { return }
  sides = wanted.sorted_by(side => -side)
  (long, short) = blank_size(cut)
  kind = cut.heading.words().list()[1]
  (lead, true_size, cut_for): (Str, List<F64>, List<F64>) = if sides.size == 4 {
    (" from ", [sides[0] + 0.5, sides[3] + 0.5], [long, short])
  } else if kind == "quarter-square" {
    (". Its finished long side is ", [sides[0]], [long - 1.25])
  } else if kind == "half-square" {
    (". Its finished legs are ", [sides[1], sides[2]], [long - 0.875, short - 0.875])
  } else {
    // The trade has no usual allowance for a half-rectangle.
    (". Its finished legs are ", [sides[1], sides[2]], [])
  }

  note = rounding_note(cut)
  expect (note is none) == are_within(1e-9, cut_for, true_size)
  if note is some(words) {
    expect are_within(0.005 + 1e-9, lengths(after(words, lead)), true_size)
  }
}

fn are_within(error: F64, given: [F64], wanted: [F64]) -> Bool {
  given.size == wanted.size and every i in 0..wanted.size { (given[i] - wanted[i]).abs() <= error }
}

// A place in the top. It takes a piece that's listed under the first of its names that's listed.
data Place { names: List<Text>, fabric: Int, sides: Sides }

// Works out the sashing and the borders from the map, measuring the top as it grows.
fn places_around_squares(sheet: Sheet) -> List<Place> {
  (columns, rows, side) = (sheet.rows[0].size, sheet.rows.size, sheet.block_size)
  gap = sheet.width_of("sashing") else 0.0
  var across = F64(columns) * (side + gap) - gap, down = F64(rows) * (side + gap) - gap
  var found = rectangles(sheet, "sashing", rows * (columns - 1), side, gap)
  if sheet.width_of("cornerstones") is some(corner) {
    expect corner == gap
    found.append(rectangles(sheet, "sashing", (rows - 1) * columns, side, gap))
    found.append(rectangles(sheet, "cornerstones", (rows - 1) * (columns - 1), gap, gap))
  } else {
    found.append(rectangles(sheet, "sashing", rows - 1, across, gap))
  }

  for border in ["inner border", "outer border"] {
    width = sheet.width_of(border) else continue
    found.append(rectangles(sheet, border, 2, down, width))
    (across, down) = (across + 2.0 * width, down + 2.0 * width)
    found.append(rectangles(sheet, border, 2, across, width))
  }

  found
}

fn rectangles(sheet: Sheet, part: Str, count: Size, length: F64, width: F64) -> List<Place> {
  fabric = sheet.fabric_of(part) else return []
  name = with_size("the {part}", (max(length, width) + 0.5, min(length, width) + 0.5))
  List.filled(count, Place { names: [name], fabric, sides: [length, width, length, width] })
}

// Sashing and borders come in two lengths, which she tells apart by their size.
fn with_size(name: Str, size: (F64, F64)) -> Text {
  if name.ends_with("sashing") or name.ends_with("border") { "{name} at {size}" } else { name }
}

fn places(sheet: Sheet) -> List<Place> {
  var found = places_around_squares(sheet)
  for square in sheet.rows.flat_map(row => copy row) {
    if square.arrow == "·" {
      found.append(rectangles(sheet, "plain squares", 1, sheet.block_size, sheet.block_size))
      continue
    }

    for patch in sheet.patches {
      (name, fabric, sides) = (patch.name, patch.fabric, sheet.sides(patch))
      found.push(
        if square.is_mirrored {
          Place { names: ["{name}′", name], fabric, sides: sides.reversed() }
        } else {
          Place { names: [name], fabric, sides }
        }
      )
    }
  }

  found
}

// The pieces of one line of the list that haven't been used yet.
data Pile { fabric: Int, count: Int, sewn: Sides, cut: ListedCut }

// Returns how much of the bolt it takes.
fn bind(binding: ListedCut, usable: F64, sheet: Sheet) -> F64 {
  length = measure(between(binding.heading, "Binding, ", `" long`))
  count = F64(number(between(binding.directions[0], "Cut ", " strip")))
  expect length == 2.0 * (sheet.top_size.0 + sheet.top_size.1) + 10.0
  expect (count - 1.0) * (usable - 2.5) < length <= count * (usable - 2.5)
  expect binding.directions[0].contains("join") == (count > 1.0)
  count * 2.5
}

fn expect_enough_fabric(bought: ListedFabric, sheet: Sheet) {
  usable = bought.usable
  var used = if bought.binding is some(binding) { bind(binding, usable, sheet) } else { 0.0 }
  for cut in bought.cuts {
    (long, short) = blank_size(cut)
    strips = after(cut.directions[0], ", from ")
    (count, width) = (number(strips.cut(' ').0), measure(strips.words().list()[2].trim_suffix(`"`)))
    is_for_a_patch = after(cut.heading, " for ")
      .split_text(", ")
      .any(name => not name.starts_with("the ") or name == "the plain squares")
    if cut.directions.any(line => line.starts_with("Join the strips")) {
      spare = usable * F64(count) - 0.5 * F64(count - 1) - long * F64(blank_count(cut))
      expect width == short and long > usable and 0.0 <= spare < usable - 0.5
      expect not is_for_a_patch
    } else {
      expect width == long or width == short
      expect F64(count) * (usable / (long + short - width)).floor() >= F64(blank_count(cut))
      expect long <= usable or is_for_a_patch
    }

    used += F64(count) * width
  }

  expect used <= 36.0 * bought.yards
}

// A fabric is listed at her width, unless she's told that it's too narrow, and a piece shows why.
fn expect_her_width(bought: ListedFabric, sheet: Sheet, planned: Design) {
  hers = F64(planned.fabrics[bought.number - 1].usable) / 8.0
  is_warned = sheet.cautions.any(line => line.contains("(fabric {bought.number}) is too narrow"))
  if is_warned {
    expect hers < bought.usable < 40.0
    expect bought.cuts.any(
      cut => blank_size(cut).1 > bought.usable - 1.0 and not cut.heading.contains("quarter-square")
    )
  } else {
    expect bought.usable == hers
  }
}

// A triangle is narrowest from its longest side to its peak.
fn least_width(sides: Sides) -> F64 {
  ordered = sides.sorted_by(side => side)
  [a, b, c] = ordered else return ordered[0]
  half = (a + b + c) / 2.0
  2.0 * (half * (half - a) * (half - b) * (half - c)).sqrt() / c
}

// This goes by the patches as they're drawn, and not by how she's told to cut them.
fn expect_the_narrowest_that_will_do(bought: ListedFabric, wanted: [Place], planned: Design) {
  var least = F64(planned.fabrics[bought.number - 1].usable) / 8.0
  for place in wanted {
    if place.fabric == bought.number {
      least = max(least, (least_width(place.sides) + 0.5 - 1e-9).ceil())
    }
  }

  expect bought.usable == least
}

fn expect_the_pieces_make_the_top(planned: Design) {
  sheet = Sheet.read(printout.text(planned))
  expect sheet.fabric_of("plain squares")
    == if planned.top.plain_count() > 0 { planned.top.plain_fabric + 1 } else { none }
  expect sheet.fabrics.filter(bought => bought.binding is not none).map(bought => bought.number)
    == List.filled(Int(planned.finishing.binding.is_on), planned.finishing.binding.fabric + 1)

  wanted = places(sheet)
  var piles = List<Pile>(), pile_for = Map<Text, Size>()
  for bought in sheet.fabrics {
    expect_her_width(bought, sheet, planned)
    expect_the_narrowest_that_will_do(bought, wanted, planned)
    expect_enough_fabric(bought, sheet)
    for cut in bought.cuts {
      (from_each, sewn) = follow(cut)
      count = number(cut.heading.cut(' ').0)
      expect blank_count(cut) == count.ceil_div(from_each)
      for purpose in after(cut.heading, " for ").split_text(", ") {
        name = with_size(purpose, blank_size(cut))
        expect not pile_for.has(name)
        pile_for[name] = piles.size
      }

      // Rectangles of one fabric and finished size share an entry.
      if sewn.size == 4 and rounding_note(cut) is none {
        expect not piles.any(
          pile => pile.fabric == bought.number
            and pile.sewn == sewn
            and rounding_note(pile.cut) is none
        )
      }

      piles.push(Pile { fabric: bought.number, count, sewn, cut })
    }
  }

  var unused_names = Set.of(pile_for.keys())
  for place in wanted {
    name = place.names.first_where(name => pile_for.has(name)) else panic("no cut for {place}")
    edit pile = piles[pile_for[name]]
    expect pile.fabric == place.fabric and can_be(pile.sewn, place.sides)
    expect_a_true_size(pile.cut, place.sides)
    expect (pile.cut.directions.last() == bias_note)
      == (pile.cut.heading.contains("template") and is_right_triangle(place.sides))
    pile.count -= 1
    _ = unused_names.swap_remove(name)
  }

  expect piles.all(pile => pile.count == 0) and unused_names.is_empty()
  expect sheet.cautions.any(line => line.starts_with("Trim each piece that's rounded up"))
    == piles.any(pile => rounding_note(pile.cut) is not none)
}

test "the pieces of each sample make its top, in every layout" {
  expect_the_pieces_make_the_top(three_by_two(each(Sample.all), each(Layout.all)))
}

test "templates that lean make their top, in upright blocks, mirrored ones or both" {
  outlines = [
    polygon([(0, 0), (6, 0), (1, 2)]),
    polygon([(6, 0), (6, 6), (1, 2)]),
    polygon([(6, 6), (0, 6), (1, 2)]),
    polygon([(0, 6), (0, 0), (1, 2)]),
  ]
  leaning = block_of(6, outlines, fabric: 2)
  is_mirrored = each([false, false], [true, true], [false, true])
  stamped = Top.filled(2, 1, 0, (column, _) => Stamp { is_mirrored: is_mirrored[column] })
  expect_the_pieces_make_the_top(Design { ..Design.starter(), block: leaning, top: stamped })
}

test "the pieces of any design make its top" (
  start: Sample,
  moves: Moves,
  block_size: BlockSize,
  cells: [Stamp?; 6],
  plain_fabric: FabricId,
  chosen: Finishing,
) {
  expect_the_pieces_make_the_top(Design {
    ..Design.starter(),
    block: drafted_by(start, moves),
    block_size,
    top: Top.filled(3, 2, plain_fabric, (column, row) => cells[3 * row + column]),
    finishing: chosen,
  })
}

test "the pieces make any top that has all of its parts in the fabric of a patch" (
  start: Sample,
  layout: Layout,
  columns: Few,
  rows: Few,
  chosen: Finishing,
) {
  var planned = Design {
    ..Design.starter(),
    block: start.drafted(),
    top: Top.laid_out(layout, columns, rows, 0),
    finishing: chosen,
  }

  for part in finishing.Part.all {
    if edit planned.finishing.fabric(part) is some(id) { id = 0 }
  }

  expect_the_pieces_make_the_top(planned)
}

test "pieces from fabrics of any widths make the top" (
  start: Sample,
  moves: Moves,
  block_size: BlockSize,
  layout: Layout,
  chosen: Finishing,
  widths: Widths,
) {
  planned = Design {
    ..Design.starter(),
    block: drafted_by(start, moves),
    block_size,
    top: Top.laid_out(layout, 3, 2, 0),
    finishing: chosen,
  }

  expect_the_pieces_make_the_top(with_widths(planned, widths))
}

test "large samples on narrow fabrics make their tops, with sashing the size of a cabin's log" {
  block_size = 8 * each(18, 24, 36)
  var planned = Design { ..sashed(2, 2), block: each(Sample.all).drafted(), block_size }
  planned.finishing.sashing = finishing.Band {
    is_on: true,
    fabric: each(0, 1),
    width: block_size / 6,
  }

  expect_the_pieces_make_the_top(with_widths(planned, [8 * each(18, 25, 34); 8]))
}

type FewMoves = List<Move> where it.size <= 3
type LargeSize = Int where 18 * 8 <= it <= 36 * 8

test "large patches of any shape make the top, on each fabric that may be too narrow" (
  grid: Grid,
  moves: FewMoves,
  block_size: LargeSize,
) {
  set_time_limit(120s)
  cuts = moves.map(move => Move { ..move, is_join: false })
  planned = Design {
    ..Design.starter(),
    block: edited_by(Block.plain(grid, 0), cuts),
    block_size,
    top: Top.laid_out(:kaleidoscope, 2, 1, 0),
  }

  for usable in 18..=37 {
    expect_the_pieces_make_the_top(with_widths(planned, [8 * usable; 8]))
  }
}

test "the pieces of a block on any grid make its top" (
  grid: Grid,
  moves: Moves,
  block_size: BlockSize,
  layout: Layout,
) {
  expect_the_pieces_make_the_top(Design {
    ..Design.starter(),
    block: edited_by(Block.plain(grid, 0), moves),
    block_size,
    top: Top.laid_out(layout, 3, 2, 0),
  })
}

test "pieces whose slanted sides are a whole number of grid squares make the top, at every size" {
  // The square's sides go 8 one way and 6 the other. It's left whole, halved or quartered.
  frame = [
    polygon([(0, 0), (6, 0), (0, 8)]),
    polygon([(6, 0), (14, 0), (14, 6)]),
    polygon([(14, 6), (14, 14), (8, 14)]),
    polygon([(0, 8), (8, 14), (0, 14)]),
  ]
  points: [(Coordinate, Coordinate); 5] = [(6, 0), (14, 6), (8, 14), (0, 8), (7, 7)]
  [a, b, c, d, center] = points
  middles: List<List<Polygon>> = [
    [polygon([a, b, c, d])],
    [polygon([a, b, c]), polygon([a, c, d])],
    [
      polygon([a, b, center]),
      polygon([b, c, center]),
      polygon([c, d, center]),
      polygon([d, a, center]),
    ],
  ]
  outlines = frame + middles[each(0..3)]
  expect_the_pieces_make_the_top(Design {
    ..Design.starter(),
    block: block_of(14, outlines),
    block_size: 4 * each(4..=72),
    top: Top.laid_out(:straight, 1, 1, 0),
  })
}
