import ./geometry { box }
import ./helpers { block_of }
import ./samples { Sample }

fn warning(drafted: Block, block_size: BlockSize) -> Text? {
  Misfit.of(drafted, block_size).map(misfit => misfit.warning())
}

test "the nearest sizes that suit are offered, or the only one" {
  cabin = Sample.log_cabin.drafted()
  expect warning(cabin, 10 * 8) == `10" doesn't suit this block. Try 9" or 10½".`
  expect warning(cabin, 2 * 8) == `2" doesn't suit this block. Try 3".`
  expect warning(cabin, 35 * 8 + 4) == `35½" doesn't suit this block. Try 34½" or 36".`
  expect warning(Sample.birds.drafted(), 12 * 8 + 4)
    == `12½" doesn't suit this block. Try 12" or 13½".`
}

test "the patches decide, and not the grid" {
  expect warning(Block.plain(12, 0), 10 * 8) is none
  finer = Sample.log_cabin.drafted().on_grid(each(6, 12, 30)) else panic("the grid fits")
  expect warning(finer, 10 * 8 + 4) is none
}

test "even the most awkward block is offered a size" {
  sliver = block_of(31, [box(0, 0, 1, 31), box(1, 0, 31, 31)])
  expect warning(sliver, 2 * 8) == `2" doesn't suit this block. Try 15½".`
  expect warning(sliver, 36 * 8) == `36" doesn't suit this block. Try 31".`
}
