import ./geometry { box, polygon }
import ./helpers { block_of, patches_of }

fn halves() -> Block { block_of(4, [box(2, 0, 4, 4), box(0, 0, 2, 4)]) }

test "patches that cover the square make a block, in reading order" {
  expect halves().patches == patches_of([box(0, 0, 2, 4), box(2, 0, 4, 4)])
}

test "gaps, overlaps, strays and other shapes are refused" {
  expect Block.of(4, []) fails Flaw.gap
  expect block_of(4, [box(0, 0, 2, 4), box(3, 0, 4, 4)]) fails Flaw.gap

  // The areas of the next two add up to the square's.
  expect block_of(4, [box(0, 0, 2, 4), box(1, 0, 3, 4)]) fails Flaw.overlap
  expect block_of(4, [box(0, 0, 2, 4), box(3, 0, 5, 4)]) fails Flaw.outside

  corner = polygon([(0, 0), (1, 0), (0, 1)])
  pentagon = polygon([(1, 0), (4, 0), (4, 4), (0, 4), (0, 1)])
  expect block_of(4, [corner, pentagon]) fails Flaw.odd_shape
}

test "a patch can be replaced only by what covers it" {
  expect halves().replaced([0], patches_of([box(0, 0, 2, 1), box(0, 1, 2, 4)])).patches.size == 3
  expect halves().replaced([0], patches_of([box(0, 0, 2, 1)])) fails Flaw.gap
}

test "painting changes one patch" {
  expect halves().painted(1, 5).patches.map(patch => patch.fabric) == [0, 5]
}

test "a block moves only to a grid that has all of its corners" {
  expect halves().on_grid(6) == block_of(6, [box(0, 0, 3, 6), box(3, 0, 6, 6)])
  expect halves().on_grid(5) is none
}

expect [0, 25, 26, 27, 701, 702].map(patch_name) == ["A", "Z", "AA", "AB", "ZZ", "AAA"]
