import random
import ./drafting
import ./geometry { Coordinate, Point, Polygon, box, polygon }
import ./helpers { block_of, cut_by_title }
import ./printout
import ./random_blocks { Move, Moves, drafted_by }
import ./reading
import ./samples { Sample }
import ./top { Top }

fn inset_sizes(work: Assembly) -> List<Size> {
  work.sections.filter_map(section => if section.origin is :inset(parts) {
    parts.size
  } else {
    none
  })
}

test "a nine-patch is sewn in rows" {
  nine_patch = block_of(3, List.filled_by(9, i => box(i % 3, i / 3, i % 3 + 1, i / 3 + 1)))
  made = plan_block(nine_patch).sections[9..].map(section => section.outline)
  expect made.size == 8 and every row in 0..3 { made.has(box(0, row, 3, row + 1)) }
}

test "a block of one patch needs no sewing" {
  expect plan_block(Block.plain(1, 0)).sections.size == 1
}

test "of the samples, only Bright Hopes needs an inset" {
  sample = each(Sample.all)
  expect inset_sizes(plan_block(sample.drafted())).is_empty() == (sample != :bright_hopes)
}

test "the highlighted seams are the ones around the center of Bright Hopes" {
  seams = stuck.inset_seams(plan_block(Sample.bright_hopes.drafted()))
  expect seams.size == 4 * 9
  expect seams.all(
    seam => (seam.from.x == seam.to.x and seam.to.x is 3 | 9)
      or (seam.from.y == seam.to.y and seam.to.y is 3 | 9)
  )
}

test "pieced parts of an inset are sewn first, and aren't highlighted" {
  var hopes = Sample.bright_hopes.drafted()
  title = each("Checkerboard", "Square in a square", "Four triangles")
  for pieced in cut_by_title(hopes, 3, title) {
    work = plan_block(pieced)
    expect inset_sizes(work) == [5]
    expect Set.of(stuck.inset_seams(work)) == Set.of(stuck.inset_seams(plan_block(hopes)))
  }
}

// The four strips of a Bright Hopes, which chase each other around the inside of a square.
fn chasing_strips(start: Int, end: Int, width: Int) -> List<Polygon> {
  (near, far) = (start + width, end - width)
  [
    box(start, start, far, near),
    box(far, start, end, far),
    box(near, far, end, end),
    box(start, near, near, end),
  ]
}

test "a nine-patch with a goose in its middle is sewn straight, even inside Bright Hopes" {
  var center =
    List.filled_by(9, i => box(3 + i % 3 * 2, 3 + i / 3 * 2, 5 + i % 3 * 2, 5 + i / 3 * 2))
  center[4] = polygon([(7, 5), (7, 7), (5, 6)])
  center.push(polygon([(5, 5), (7, 5), (5, 6)]))
  center.push(polygon([(5, 6), (7, 7), (5, 7)]))
  expect inset_sizes(plan_block(block_of(12, chasing_strips(0, 12, 3) + center))) == [5]
}

test "a pieced strip of Bright Hopes doesn't lose its end to the next strip" {
  strips = [box(0, 0, 9, 2), box(0, 2, 2, 3), box(2, 2, 9, 3), box(0, 3, 2, 12), box(2, 3, 3, 12)]
  rest = [box(9, 0, 12, 9), box(3, 9, 12, 12), box(3, 3, 9, 9)]
  expect inset_sizes(plan_block(block_of(12, strips[..] + rest))) == [5]
}

test "a border between one inset and another is sewn straight" {
  inner = chasing_strips(2, 5, 1) + [box(3, 3, 4, 4)]
  border = [box(1, 1, 6, 2), box(1, 2, 2, 5), box(5, 2, 6, 5), box(1, 5, 6, 6)]
  expect inset_sizes(plan_block(block_of(7, chasing_strips(0, 7, 1) + border + inner))) == [5, 5]
}

test "an inset in one corner leaves the rest of the block to straight seams" {
  pinwheel = [box(0, 0, 2, 1), box(2, 0, 3, 2), box(1, 2, 3, 3), box(0, 1, 1, 3), box(1, 1, 2, 2)]
  work = plan_block(block_of(4, pinwheel + [box(3, 0, 4, 3), box(0, 3, 4, 4)]))
  expect inset_sizes(work) == [5] and work.sections.size == 7 + 1 + 2
  expect stuck.inset_seams(work).size == 8
}

test "triangles that meet in a Y need an inset" {
  y_seam = [
    polygon([(0, 0), (4, 0), (1, 1)]),
    polygon([(4, 0), (0, 4), (1, 1)]),
    polygon([(0, 4), (0, 0), (1, 1)]),
  ]
  expect inset_sizes(plan_block(block_of(4, y_seam + [polygon([(4, 0), (4, 4), (0, 4)])]))) == [3]
}

test "a top is sewn into rows, and then the rows are joined" {
  var planned = Design {
    ..Design.starter(),
    block_size: 100,
    top: Top.laid_out(:straight, 3, 2, 0),
  }

  expect plan_top(planned).sections[6..].map(section => section.outline) == [
    box(0, 0, 200, 100),
    box(0, 0, 300, 100),
    box(0, 100, 200, 200),
    box(0, 100, 300, 200),
    box(0, 0, 300, 200),
  ]

  planned.top = Top.laid_out(:straight, each(1, 60), each(1, 60), 0)
  expect plan_top(planned).is_finished()
}

// A slow model that works from the other end. It makes every section that can be made by sewing two
// others along a side that they share, and sees if the whole block is among them.
fn can_be_sewn_straight(drafted: Block) -> Bool {
  var made = drafted.patches.map(patch => patch.outline), done = 0
  var seen = Set.of(made.map(outline => outline.corners))
  var with_side = Map<geometry.Edge, List<Size>>()
  while done < made.size {
    for side in made[done].edges() {
      with_side.get_or_insert(side, []).push(done)
      neighbors = with_side.get(side.reversed()) else continue
      for earlier in neighbors {
        both = geometry.union([copy made[earlier], copy made[done]]) else continue
        if seen.has(both.corners) { continue }
        seen.add(both.corners)
        made.push(both)
      }
    }

    done += 1
  }

  made.has(box(0, 0, drafted.grid, drafted.grid))
}

test "an inset is reported only if no order of straight seams exists" (
  start: Sample,
  moves: Moves,
) {
  drafted = drafted_by(start, moves.first_items(8))
  expect inset_sizes(plan_block(drafted)).is_empty() == can_be_sewn_straight(drafted)
}

test "blocks that are joined at random get an inset just if no order of straight seams exists" {
  var rng = random.new(1), stuck_count = 0
  for _ in 0..200 {
    var drafted = block_of(5, List.filled_by(25, i => box(i % 5, i / 5, i % 5 + 1, i / 5 + 1)))
    for _ in 0..30 {
      index = rng.below(drafted.patches.size)
      choices = if rng.below(5) == 0 {
        drafting.cuts(drafted, index)
      } else {
        drafting.joins(drafted, index)
      }

      if choices.is_empty() { continue }
      chosen = choices[rng.below(choices.size)].edits[0]
      drafted = drafted.replaced(chosen.removed, chosen.added)
    }

    is_straight = can_be_sewn_straight(drafted)
    expect stuck.inset_seams(plan_block(drafted)).is_empty() == is_straight
    if not is_straight { stuck_count += 1 }
  }

  expect 20 <= stuck_count <= 180
}

// About a third of these are still stuck, which few of a generated test's blocks are.
fn variations_on_bright_hopes() -> List<Block> {
  var rng = random.new(2)
  List.filled_by(400, _ => {
    moves = List.filled_by(30, _ => Move {
      is_join: rng.below(4) == 0,
      patch: u16(rng.below(65536)),
      choice: u8(rng.below(256)),
      place: u8(rng.below(256)),
      fabric: 0,
    })

    drafted_by(:bright_hopes, moves)
  })
}

// Tries every choice of two or more parts, short of all of them.
fn has_smaller_section(parts: [Polygon]) -> Bool {
  var choices: List<List<Polygon>> = [[]]
  for part in parts { choices.append(choices.map(chosen => chosen + [copy part])) }
  choices.any(chosen => 1 < chosen.size < parts.size and geometry.union(chosen) is not none)
}

test "no parts of an inset could have been finished as a section first" {
  var inset_count = 0
  for drafted in variations_on_bright_hopes() {
    work = plan_block(drafted)
    for section in work.sections {
      :inset(parts) = section.origin else continue
      expect not has_smaller_section(parts.map(part => work.sections[part].outline))
      inset_count += 1
    }
  }

  expect inset_count >= 100
}

// Reads the ! marks off the printed diagram, where a grid square is 6 columns by 3 rows.
fn marked_points(drafted: Block) -> List<Point> {
  require drafted.grid == 12

  printed = printout.text(Design { ..Design.starter(), block: drafted })
  var marks = List<Point>()
  for row, line in reading.between(printed, ".\n", "Corners are").lines() {
    for column, glyph in line.char_list() {
      if glyph == '!' { marks.push(Point { x: column / 6, y: row / 3 }) }
    }
  }

  marks
}

test "seams that meet on the block's raw edge make no inside corner" {
  a: (Coordinate, Coordinate) = (5, 2)
  b: (Coordinate, Coordinate) = (5, 5)
  c: (Coordinate, Coordinate) = (2, 5)
  triangle_in_a_triangle = [
    polygon([a, b, c]),
    polygon([(0, 0), a, c]),
    polygon([(12, 0), a, b]),
    polygon([(0, 12), b, c]),
    polygon([(0, 0), (12, 0), a]),
    polygon([(12, 0), (0, 12), b]),
    polygon([(0, 12), (0, 0), c]),
    polygon([(12, 0), (12, 12), (0, 12)]),
  ]
  expect marked_points(block_of(12, triangle_in_a_triangle)).map(at => (at.x, at.y)) == [a, c, b]
}

fn is_hemmed_in(point: Point, work: Assembly) -> Bool {
  work.sections.any(section => {
    :inset(parts) = section.origin else return false
    touching =
      parts.count(part => geometry.are_within([point], work.sections[part].outline.corners))
    touching >= 3 and section.outline.edges().all(edge => edge.side(point) != 0)
  })
}

test "a ! is just where three parts of an inset meet, away from its raw edge" {
  points = List.filled_by(13 * 13, i => Point { x: i % 13, y: i / 13 })
  for drafted in variations_on_bright_hopes() {
    work = plan_block(drafted)
    expect marked_points(drafted) == points.filter(point => is_hemmed_in(point, work))
  }
}

test "any block's steps end with the whole square" (start: Sample, moves: Moves) {
  drafted = drafted_by(start, moves)
  expect plan_block(drafted).sections.last()?.outline == box(0, 0, drafted.grid, drafted.grid)
}
