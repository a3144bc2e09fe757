// Traditional blocks to start from.
import ./block { Block, FabricId, Patch }
import ./geometry { Coordinate, box, polygon }
import ./stamp { Stamp }

// Twelve divides into halves, thirds, quarters and sixths.
const grid = 12

pub table Sample | title: Str {
  blank          | "Blank"
  birds          | "Birds in the Air"
  log_cabin      | "Log Cabin"
  ohio_star      | "Ohio Star"
  fifty_four     | "Fifty-Four Forty or Fight"
  windmill       | "Windmill"
  bright_hopes   | "Bright Hopes"
}

pub fn Sample.drafted(self) -> Block {
  patches = match self {
    :blank => return Block.plain(grid, 0)
    :birds => birds()
    :log_cabin => log_cabin()
    :ohio_star => ohio_star()
    :fifty_four => fifty_four()
    :windmill => four_ways([
      triangle(1, (0, 0), (3, 0), (3, 6)),
      triangle(0, (0, 0), (3, 6), (0, 6)),
      triangle(0, (3, 0), (6, 0), (6, 6)),
      triangle(2, (3, 0), (6, 6), (3, 6)),
    ])
    :bright_hopes => four_ways([rectangle(4, 0, 0, 9, 3)]) + [rectangle(3, 3, 3, 9, 9)]
  }

  Block.of(grid, patches) catch flaw { panic("in a sample, {flaw.message}") }
}

fn birds() -> List<Patch> {
  var patches: List<Patch> = [triangle(1, (12, 0), (12, 12), (0, 12))]
  for y in 0..12 by 4 {
    for x in 0..12 - y by 4 {
      patches.push(triangle(0, (x, y), (x + 4, y), (x, y + 4)))
      if x + y < 8 {
        patches.push(
          triangle(if x + y == 0 { 3 } else { 2 }, (x + 4, y), (x + 4, y + 4), (x, y + 4))
        )
      }
    }
  }

  patches
}

fn log_cabin() -> List<Patch> {
  [
    rectangle(2, 4, 4, 8, 8),
    rectangle(3, 4, 2, 8, 4),
    rectangle(3, 2, 2, 4, 8),
    rectangle(4, 2, 8, 8, 10),
    rectangle(4, 8, 2, 10, 10),
    rectangle(0, 2, 0, 10, 2),
    rectangle(0, 0, 0, 2, 10),
    rectangle(1, 0, 10, 10, 12),
    rectangle(1, 10, 0, 12, 12),
  ]
}

fn ohio_star() -> List<Patch> {
  points = four_ways([
    rectangle(0, 0, 0, 4, 4),
    triangle(0, (4, 0), (8, 0), (6, 2)),
    triangle(1, (4, 0), (6, 2), (4, 4)),
    triangle(1, (8, 0), (8, 4), (6, 2)),
    triangle(3, (4, 4), (6, 2), (8, 4)),
  ])
  points + [rectangle(2, 4, 4, 8, 8)]
}

fn fifty_four() -> List<Patch> {
  four_ways([
    rectangle(2, 0, 0, 2, 2),
    rectangle(0, 2, 0, 4, 2),
    rectangle(0, 0, 2, 2, 4),
    rectangle(2, 2, 2, 4, 4),
    rectangle(3, 4, 4, 6, 6),
    triangle(0, (4, 0), (8, 0), (6, 4)),
    triangle(1, (4, 0), (6, 4), (4, 4)),
    triangle(1, (8, 0), (8, 4), (6, 4)),
  ])
}

// Repeats a quarter of a block around its center.
fn four_ways(quarter: [Patch]) -> List<Patch> {
  var patches = List<Patch>()
  for turns in 0..4 {
    patches.append(quarter.map(patch => Stamp { turns }.place(patch, grid)))
  }

  patches
}

type Corner = (Coordinate, Coordinate)

fn triangle(fabric: FabricId, a: Corner, b: Corner, c: Corner) -> Patch {
  Patch { outline: polygon([a, b, c]), fabric }
}

fn rectangle(
  fabric: FabricId,
  left: Coordinate,
  top: Coordinate,
  right: Coordinate,
  bottom: Coordinate,
) -> Patch {
  Patch { outline: box(left, top, right, bottom), fabric }
}

expect Sample.all.map(sample => sample.drafted().patches.size) == [1, 10, 9, 21, 32, 16, 5]
