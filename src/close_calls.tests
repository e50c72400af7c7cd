import ./model

// With no tilt, a call is close just if it's at most 10 points behind.
test "finds the best of the nearest readings, as trying every one does" {
  for seed in 0..300 {
    options = model.crowded_options(u64(seed))
    by_shape = reading.best(options)
    close = model.all_readings(options).filter(other => model.is_close(other, by_shape))
    for stacks in 0..=5 {
      found = nearest(options, by_shape, Goal { stacks, tilt: Tilt {} }, 100)
      expect close.has(found)
      expect close.map(other => rank(other, stacks)).min() == rank(found, stacks)

      // With too few routes it may miss, but its calls are still close.
      expect close.has(nearest(options, by_shape, Goal { stacks, tilt: Tilt {} }, 1))
    }
  }
}

fn rank(chosen: [Match], wanted: Int) -> (Int, Int) {
  ((model.stacks_of(chosen) - wanted).abs(), -model.points_of(chosen))
}
