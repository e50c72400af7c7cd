import ./model { Draws }

type SmallMargin = Int where 0 <= it <= 30

fn match_at(chosen: [Match], at: Int) -> Match? {
  try chosen.first_where(each => each.first <= at < each.end)
}

// The chosen reading is any at all, since the thread count can pick one that isn't the best.
test "the rivals are just those that trying every reading finds" (
  draws: Draws,
  which: u16,
  margin: SmallMargin,
) {
  options = model.options_from(draws)
  names: List<Text> = ["a", "b", "c"]
  purposes = List.filled_by(draws.size, pattern => names[pattern % 3])
  readings = model.all_readings(options)
  chosen = readings[Int(which) % readings.size]
  picks = List.filled_by(options.size, at => match_at(chosen, at))

  contest = Contest { scores: Scores(options), picks, purposes, margin }
  for at, rivals in find(options, contest) {
    own = readings.filter(other => match_at(other, at) == picks[at]).map(model.points_of).max()
      else panic("the chosen reading is one of them")

    var expected = Map<Text, Int>()
    for other in readings {
      name = match_at(other, at).map(each => purposes[each.pattern]) else "unknown"
      behind = own - model.points_of(other)
      if behind <= margin { expected[name] = min(behind, expected.get(name) else behind) }
    }

    _ = expected.swap_remove(picks[at].map(each => purposes[each.pattern]) else "unknown")
    expect rivals.all(rival => expected.get(rival.purpose else "unknown") == rival.behind)
    expect Set.of(rivals.map(rival => rival.purpose)).size == rivals.size
    expect rivals.size == expected.size and rivals.map(rival => rival.behind).is_sorted()
  }
}
