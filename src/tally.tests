import ./geometry
import ./random_blocks { Moves, drafted_by }
import ./samples { Sample }
import ./stamp { Stamp }
import ./top { Layout, Top }

fn counts_for(sample: Sample, layout: Layout) -> Map<Kind, Int> {
  count_pieces(Design {
    ..Design.starter(),
    block: sample.drafted(),
    top: Top.laid_out(layout, 2, 2, 0),
  })
}

test "a windmill's blades are of one hand, until some blocks are mirrored" {
  (blade, other_hand) = (shape.triangle(45, 9, 36), shape.triangle(45, 36, 9))
  turned = counts_for(:windmill, :pinwheels)
  expect turned.get(Kind { fabric: 1, shape: other_hand }) is none
  expect turned.get(Kind { fabric: 1, shape: blade }) == 16

  mirrored = counts_for(:windmill, :kaleidoscope)
  expect mirrored.get(Kind { fabric: 1, shape: each(blade, other_hand) }) == 8
}

test "mirroring doesn't split the count of symmetric patches" {
  expect counts_for(:birds, :kaleidoscope) == counts_for(:birds, :straight)
}

test "the counts are those of laying out every patch of the top" (
  start: Sample,
  moves: Moves,
  cells: [Stamp?; 6],
  plain_fabric: FabricId,
) {
  drafted = drafted_by(start, moves)
  stamped = Top.filled(3, 2, plain_fabric, (column, row) => cells[3 * row + column])
  var expected = Map<Kind, Int>()
  for cell in cells {
    if cell is some(stamp) {
      for patch in drafted.patches {
        expected.increment(Kind.of(stamp.place(patch, drafted.grid)))
      }
    } else {
      whole = geometry.box(0, 0, drafted.grid, drafted.grid)
      expected.increment(Kind.of(Patch { outline: whole, fabric: plain_fabric }))
    }
  }

  expect count_pieces(Design { ..Design.starter(), block: drafted, top: stamped }) == expected
}

test "a piece has the same shape as any patch of its finished size, however that's tilted" {
  grid = each(1..=block.max_grid)
  for x in 1..=grid {
    for y in 0..x {
      // Sides can only be whole eighths if they go by steps that are a whole number of grid
      // squares.
      step = (x * x + y * y).isqrt()
      if x.gcd(y) > 1 or step * step != x * x + y * y { continue }
      for long in 1..=grid {
        for short in 1..=long {
          if long * x + short * y <= grid { expect_one_shape(long * step, short * step, grid) }
        }
      }
    }
  }
}

// The sides are in grid squares.
fn expect_one_shape(long: Int, short: Int, grid: block.Grid) {
  for block_size in 2 * 8..=36 * 8 {
    if long * block_size % grid == 0 and short * block_size % grid == 0 {
      expect measured(long * block_size / grid, short * block_size / grid, Scale {
        block_size,
        grid,
      }) == shape.rectangle(long * long, short * short)
    }
  }
}
