// Searches for the close calls that bring a reading nearest to a wanted number of stacks.
//
// A call is a stretch of the map where a reading parts from the one by shape, up to where they next
// have a boundary in common. It's close if it scores at most `max_loss` behind, or if it's as good
// as any other way to read that stretch once the stacks are tilted.
import ./matching { Match }
import ./reading { Tilt }

// The most that the thread count can add to a stack's score, or take from it.
pub const max_loss = 10

// One way to read the regions below some point.
data Route {
  stacks: Int = 0,
  loss: Int = 0,           // The points that it has given up.
  call_loss: Int = 0,      // Those given up in the call that's still open.
  is_tipped: Bool = true,  // The tilt favors every step of that call.
  changed_to: Int = 0,     // Where its last call ends.
  last: Step? = none,
}

// Continues route number `route` of those that end at the region `from`, with one of the matches
// that begin there, or for none, by leaving that region unknown.
data Step { from: Size, route: Size, option: Size? }

// A rough answer to search around: the reading that's best under this tilt.
pub data Goal { stacks: Int, tilt: Tilt }

// Enough routes to be exact on an ordinary map, and few enough to be quick on the largest.
pub fn route_limit(region_count: Size) -> Size { max(8, 250_000 / max(region_count, 1)) }

// Of the readings that differ from `by_shape` only in close calls, returns the nearest to the goal,
// and of those, the one that scores most. That's exact unless more than `limit` routes reach one
// region. Then it keeps those that the tilted reading would bring nearest to the goal.
pub fn nearest(options: [List<Match>], by_shape: [Match], goal: Goal, limit: Size) -> List<Match> {
  proved require matching.is_indexed(options)
  require limit > 0
  claim reading.is_reading(result, options)

  routes = search(options, by_shape, goal, limit)
  var picked = List<Size?>(), step = routes[options.size][0].last
  picked.grow_to(options.size, none)
  while step is some(Step { from, route, option }) {
    picked[from] = option
    step = routes[from][route].last
  }

  follow(options, picked)
}

// Item `at` of the result has the routes that end at the region `at`, with the most promising
// first.
fn search(options: [List<Match>], by_shape: [Match], goal: Goal, limit: Size) -> List<List<Route>> {
  proved require matching.is_indexed(options)

  plain = reading.Losses(options, Tilt {})
  tilted = reading.Losses(options, goal.tilt)
  expected = stacks_from(reading.best(options, goal.tilt), options.size)
  shape_picks = reading.pick_for_each(options.size, by_shape)

  var routes = List.filled(options.size + 1, List<Route>())
  routes[0].push(Route {})
  for from, starting_here in options {
    for index in -1..starting_here.size {
      option = starting_here.get(index)
      if option is some(found) and found.stacks == 0 and found.points <= 0 { continue }

      end = option?.end else from + 1
      loss = plain.of(option, from)
      is_tipped = tilted.of(option, from) == 0
      closes_call = end == options.size or (shape_picks[end]?.first else end) == end
      for route in 0..routes[from].size {
        var next = routes[from][route]
        next.call_loss += loss
        next.is_tipped = next.is_tipped and is_tipped
        if next.call_loss > max_loss and not next.is_tipped { continue }

        next.stacks += option?.stacks else 0
        next.loss += loss
        next.last = Step { from, route, option: Size.of(index) }
        if option != shape_picks[from] { next.changed_to = end }
        if closes_call { (next.call_loss, next.is_tipped) = (0, true) }
        routes[end].push(next)
      }
    }

    routes[from + 1] = most_promising(routes[from + 1], goal.stacks - expected[from + 1], limit)
  }

  routes
}

// Routes that differ only in what's behind them have the same future, so just the best is kept. Of
// those that tie, that's the one whose calls are lowest in the map.
fn most_promising(routes: [Route], wanted: Int, limit: Size) -> List<Route> {
  var kept = List<Route>()
  for route in routes.sorted_by(
    each => ((each.stacks - wanted).abs(), each.loss, each.changed_to)
  ) {
    if kept.size == limit { break }
    if not has_same_future(kept, route, wanted) { kept.push(route) }
  }

  kept
}

// `kept` is in order of how far its routes are from `wanted`, so only the last few can be alike.
fn has_same_future(kept: [Route], route: Route, wanted: Int) -> Bool {
  for _, other in reverse kept {
    if (other.stacks - wanted).abs() != (route.stacks - wanted).abs() { break }
    if (other.stacks, other.call_loss, other.is_tipped)
        == (route.stacks, route.call_loss, route.is_tipped) {
      return true
    }
  }

  false
}

// Item `at` of the result is how many stacks the matches from the region `at` on hold.
fn stacks_from(chosen: [Match], region_count: Size) -> List<Int> {
  var stacks = List.filled(region_count + 1, 0)
  for pick in chosen { stacks[pick.first] = pick.stacks }
  for at in reverse 0..region_count { stacks[at] += stacks[at + 1] }
  stacks
}

// Goes up the map, taking the picked option at each region that it comes to.
fn follow(options: [List<Match>], picked: [Size?]) -> List<Match> {
  proved require matching.is_indexed(options)
  claim reading.is_reading(result, options)

  var chosen = List<Match>(), at = 0
  while at < options.size {
    invariant reading.is_reading(chosen, options) and every each in chosen { each.end <= at }

    if picked[at] is some(index) {
      next = options[at][index]
      chosen.push(next)
      at = next.end
    } else {
      at += 1
    }
  }

  chosen
}
