import ./samples { Sample }

test "an arrow leads to the patch across the seam" {
  // In reading order, Bright Hopes is its top, right and left arms, its center and its bottom arm.
  hopes = Sample.bright_hopes.drafted()
  expect Direction.all.map(direction => neighbor(hopes, 3, direction)) == [2, 1, 0, 4]
  expect neighbor(hopes, 0, :up) is none
}

test "the arrows reach every patch of every sample" {
  drafted = each(Sample.all).drafted()
  var reached: List<Size> = [0], done = 0
  while done < reached.size {
    for direction in Direction.all {
      if neighbor(drafted, reached[done], direction) is some(next) { reached.push_unique(next) }
    }

    done += 1
  }

  expect reached.size == drafted.patches.size
}
