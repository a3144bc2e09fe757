// Lays out the top from the printed map, and sews the block and the top by the printed steps.
import ./design { BlockSize, Design }
import ./finishing { Finishing, Part }
import ./geometry { Point, Polygon, box, polygon }
import ./helpers { Few, unfinished }
import ./printout
import ./random_blocks { Moves, drafted_by }
import ./reading { Sheet, after, between, measure, number }
import ./samples { Sample }
import ./stamp { Stamp }
import ./top { Top }

// This goes by where the stamp puts the block's top corners, and not by how a stamp is stored.
fn square_for(cell: Stamp?) -> reading.Square {
  used = cell else return reading.Square { arrow: "·", is_mirrored: false }
  (a, b) = (used.move(Point { x: 0, y: 0 }, 2), used.move(Point { x: 2, y: 0 }, 2))
  arrow = match ((a.x + b.x) / 2, (a.y + b.y) / 2) {
    (1, 0) => "↑"
    (2, 1) => "→"
    (1, 2) => "↓"
    (0, 1) => "←"
    else => panic("the top of a block is one of its sides")
  }

  runs_clockwise = geometry.Edge { from: a, to: b }.side(Point { x: 1, y: 1 }) > 0
  reading.Square { arrow, is_mirrored: not runs_clockwise }
}

fn expect_a_true_map(stamped: Top) {
  printed = printout.text(Design { ..Design.starter(), top: stamped })
  rows = Sheet.read(printed).rows
  expect rows == List.filled_by(stamped.rows, row => {
    List.filled_by(stamped.columns, column => square_for(stamped.at(column, row)))
  })

  blocks = rows.flat_map(row => row.filter(square => square.arrow != "·"))
  mirrored = blocks.count(square => square.is_mirrored)
  to_make = between(printed, "\nMake ", ".")
  expect number(to_make.cut(' ').0) == blocks.size - mirrored
  expect to_make.ends_with(" and {mirrored} mirrored") == (mirrored > 0)
  expect printed.contains("lay out the mirror image of the diagram") == (mirrored > 0)
}

test "the map's arrow points to the top of a block, however it's stamped" {
  expect_a_true_map(Top.filled(5, 2, 0, (column, row) => {
    if column < 4 { Stamp { turns: column, is_mirrored: row == 1 } } else { none }
  }))
}

test "any top's map has each square in its place" (cells: [Stamp?; 6]) {
  expect_a_true_map(Top.filled(2, 3, 0, (column, row) => cells[2 * row + column]))
}

fn expect_the_steps_make_the_block(planned: Design) {
  printed = printout.text(planned)
  sheet = Sheet.read(printed)
  var on_table = Map.of(sheet.patches, patch => (copy patch.name, polygon(patch.corners)))
  var has_inset = false
  for line in between(printed, "SEWING THE BLOCK\n", "\n\n").lines() {
    (step, some(words)) = line.trim().cut_text(". ") else continue
    if step.to_int() is none { continue }
    is_inset = words.starts_with("Inset seams: ")
    has_inset = has_inset or is_inset
    names: List<Str> = if is_inset {
      after(words, "set in ").split_text(", ").list()
    } else {
      [between(words, "Sew ", " to "), between(words, " to ", " (")]
    }

    var parts = List<Polygon>()
    for name in names {
      parts.push(on_table.swap_remove(name) else panic("{name} isn't on the table"))
    }

    if not is_inset {
      seam = parts[0].edges().first_where(edge => parts[1].edges().has(edge.reversed()))
        else panic("in step {step}, no sides match")
      length = F64(seam.length_squared()).sqrt() * sheet.block_size / F64(sheet.grid)
      expect (measure(between(words, "(", `"`)) - length).abs() <= 1.0 / 16.0 + 1e-9
    }

    on_table["[{step}]"] = geometry.union(parts) else panic("step {step} leaves a notch")
  }

  expect on_table.values() == [box(0, 0, sheet.grid, sheet.grid)]
  expect printed.contains("Needs inset seams") == has_inset
  expect printed.contains("Straight seams all the way") == not has_inset
}

test "each sample's steps make its block" {
  expect_the_steps_make_the_block(Design { ..Design.starter(), block: each(Sample.all).drafted() })
}

test "any block's steps make that block" (start: Sample, moves: Moves, block_size: BlockSize) {
  expect_the_steps_make_the_block(Design {
    ..Design.starter(),
    block: drafted_by(start, moves),
    block_size,
  })
}

test "the map names the width and the fabric of just the parts that are in the top" (
  columns: Few,
  rows: Few,
  chosen: Finishing,
) {
  sheet = Sheet.read(printout.text(Design { ..unfinished(columns, rows), finishing: chosen }))
  for part in Part.all {
    is_in_top = chosen.is_on(part) and match part {
      :sashing => columns > 1 or rows > 1
      :cornerstones => chosen.sashing.is_on and columns > 1 and rows > 1
      :inner_border | :outer_border => true
      :binding | :backing => false
    }

    named = (sheet.fabric_of(part.title.lower_ascii()), sheet.width_of(part.title.lower_ascii()))
    if is_in_top {
      expect named.0 == chosen.fabric(part).map(id => id + 1)
      expect named.1 == F64(chosen.width(part) else chosen.sashing.width) / 8.0
    } else {
      expect named is (none, none)
    }
  }
}

// Reads "6 squares and 5 sashing strips", or just "6 squares". Returns their length in a line.
fn joined_length(words: Str, part: Str, spacer: Str, count: Int, sheet: Sheet) -> F64 {
  gap = sheet.width_of("sashing") else {
    expect words == "{count} {part}s"
    return F64(count) * sheet.block_size
  }

  expect words == "{count} {part}s and {count - 1} {spacer}{if count == 2 { "" } else { "s" }}"
  F64(count) * sheet.block_size + F64(count - 1) * gap
}

test "the steps of any top sew in all that was cut for it, along edges of equal length" (
  columns: Few,
  rows: Few,
  block_size: BlockSize,
  chosen: Finishing,
) {
  printed = printout.text(Design {
    ..Design.starter(),
    block: Sample.blank.drafted(),
    block_size,
    top: Top.laid_out(:alternating, columns, rows, 0),
    finishing: chosen,
  })

  sheet = Sheet.read(printed)
  var across = sheet.block_size, down = sheet.block_size, step_count = 0, row_lengths = List<F64>()
  for line in after(printed, "SEWING THE TOP\n").lines() {
    (numbers, some(words)) = line.trim().cut_text(". ") else continue
    (first, last) = numbers.cut('-')
    expect number(first) == step_count + 1
    step_count = number(last else first)

    seam = measure(between(words, "(", `"`))
    if words.starts_with("Row ") {
      expect seam == sheet.block_size
      across =
        joined_length(between(words, "join ", ","), "square", "sashing strip", columns, sheet)
      row_lengths.push(across)
    } else if words.starts_with("Sashing row ") {
      expect seam == sheet.width_of("cornerstones")
      row_lengths.push(
        joined_length(between(words, "join ", ","), "sashing strip", "cornerstone", columns, sheet)
      )
    } else if words.starts_with("Join ") {
      expect seam == across and row_lengths.all(length => length == seam)
      down = joined_length(between(words, "Join ", ","), "row", "sashing row", rows, sheet)
    } else {
      (side, border) = between(words, "Sew on the ", " (").cut(' ')
      width = sheet.width_of(border else "") else panic("the map has no border for {words}")
      is_upright = side is "left" | "right"
      expect seam == if is_upright { down } else { across }
      if is_upright { across += width } else { down += width }
    }
  }

  expect sheet.top_size == (across, down)
  expect step_count + 1
    == sheet.fabrics.sum(bought => bought.cuts.sum(cut => number(cut.heading.cut(' ').0)))
}
