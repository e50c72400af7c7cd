import ./model { Draw, Draws }

test "no other reading scores more" (draws: Draws) {
  options = model.options_from(draws)
  chosen = best(options)
  expect model.all_readings(options).has(chosen)
  expect model.points_of(chosen) == model.top_score(options)
}

// Takes (first, length, points) for each match, and returns the positions of those that are chosen.
fn winners(matches: [(Int, Int, Int)]) -> List<Int> {
  draws = matches.map(((first, length, points)) => Draw { first, length, points, stacks: 0 })
  best(model.options_from(draws)).map(chosen => Int(chosen.pattern))
}

test "two fair matches beat the good one that overlaps both" {
  expect winners([(0, 2, 15), (1, 2, 25), (2, 2, 15)]) == [0, 2]
}

test "a tie goes to the earlier pattern, and a match worth nothing isn't used" {
  expect winners([(0, 1, 5), (0, 1, 5), (1, 1, 0), (2, 1, -1)]) == [0]
}

test "of two that tie and overlap, the one that begins higher wins, whichever pattern is first" {
  expect winners([(0, 2, 5), (1, 1, 5)]) == [1]
  expect winners([(1, 1, 5), (0, 2, 5)]) == [0]
}
