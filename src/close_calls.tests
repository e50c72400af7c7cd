import ./model

// With no tilt, a call is close just if it's at most 10 points behind.
test "finds the best of the nearest readings, as trying every one does" {
  for seed in 0..300 {
    options = model.crowded_options(u64(seed))
    by_shape = reading.best(options)
    close = model.all_readings(options).filter(other => model.is_close(other, by_shape))
    for stacks in 0..=5 {
      found = nearest(options, by_shape, Goal { stacks, tilt: Tilt {} }, 100)
      expect close.has(found)
      expect close.map(other => rank(other, stacks)).min() == rank(found, stacks)

      // With too few routes it may miss, but its calls are still close.
      expect close.has(nearest(options, by_shape, Goal { stacks, tilt: Tilt {} }, 1))
    }
  }
}

fn rank(chosen: [Match], wanted: Int) -> (Int, Int) {
  ((model.stacks_of(chosen) - wanted).abs(), -model.points_of(chosen))
}

test "a call doesn't bring in a match that's worth nothing" {
  buffer = Match { pattern: 0, first: 0, end: 3, points: 30 }
  stack = Match { pattern: 1, first: 0, end: 1, points: 25, stacks: 1 }
  worthless = Match { pattern: 2, first: 1, end: 3, points: 0 }
  goal = Goal { stacks: 1, tilt: Tilt {} }
  expect nearest([[buffer, stack], [worthless], []], [buffer], goal, 100) == [stack]
}

test "with few routes, it follows the tilted reading past dearer calls" {
  options = List.filled_by(40, first => {
    copy [
      Match {
        pattern: 0,
        first,
        end: first + 1,
        points: if first < 20 { -9 } else { -1 },
        stacks: 1,
      },
    ][..]
  })

  found = nearest(options, [], Goal { stacks: 19, tilt: Tilt { rest: 2 } }, 3)
  expect found.map(each => Int(each.first)) == List.filled_by(19, at => 20 + at)
}
