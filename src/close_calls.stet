// Searches for the close calls that bring a reading nearest to a wanted number of stacks.
//
// A call is a stretch of the map where a reading parts from the one by shape, up to where they next
// have a boundary in common. It's close if it scores at most `max_loss` behind, or if it's as good
// as any other way to read that stretch once the stacks are tilted.
import ./matching { Match }
import ./reading { Tilt }

// The most that the thread count can add to a stack's score, or take from it.
pub const max_loss = 10

// One way to read the regions below some point.
data Route {
  stacks: Int = 0,
  loss: Int = 0,           // The points that it has given up.
  call_loss: Int = 0,      // Those given up in the call that's still open.
  is_tipped: Bool = true,  // The tilt favors every step of that call.
  changed_to: Int = 0,     // Where its last call ends.
  last: Step? = none,
}

// Continues route number `route` of those that end at the region `from`, with one of the matches
// that begin there, or for none, by leaving that region unknown.
data Step { from: Size, route: Size, option: Size? }

// A rough answer to search around: the reading that's best under this tilt.
pub data Goal { stacks: Int, tilt: Tilt }

// A way on from a region: one of the matches that begin there, or for none, leaving it unknown.
data Move { option: Size?, end: Size, stacks: Int, loss: Int, is_tipped: Bool }

// The regions `first..end`.
data Stretch { first: Size, end: Size }

// Enough routes to be exact on an ordinary map, and few enough to be quick on the largest.
fn route_limit(doubts: [Stretch]) -> Size {
  max(8, 250_000 / max(doubts.sum(doubt => doubt.end - doubt.first), 1))
}

// Of the readings that differ from `by_shape` only in close calls, returns the nearest to the goal,
// and of those, the one that scores most. That's exact unless more routes reach one region than
// `limit`, which by default is `route_limit`. Then it keeps those that the tilted reading would
// bring nearest to the goal.
pub fn nearest(
  options: [List<Match>],
  by_shape: [Match],
  goal: Goal,
  limit: Size? = none,
) -> List<Match> {
  proved require matching.is_indexed(options)
  require limit != 0
  claim reading.is_reading(result, options)

  var picked = List<Size?>()
  picked.grow_to(options.size, none)
  for pick in by_shape { picked[pick.first] = options[pick.first].find(pick) }
  for step in search(options, by_shape, goal, limit) { picked[step.from] = step.option }

  follow(options, picked)
}

// Returns the steps of the best route, for the stretches that are in doubt.
fn search(options: [List<Match>], by_shape: [Match], goal: Goal, limit: Size?) -> List<Step> {
  proved require matching.is_indexed(options)

  moves = close_moves(options, goal.tilt)
  doubts = stretches_in_doubt(moves)
  most_routes = limit else route_limit(doubts)
  expected = stacks_from(reading.best(options, goal.tilt), options.size)
  shape_picks = reading.pick_for_each(options.size, by_shape)

  // Item `at` has the routes that end at the region `at`, with the most promising first.
  var routes = List.filled(options.size + 1, List<Route>()), reached = 0
  routes[0].push(Route {})
  for doubt in doubts {
    passed = expected[reached] - expected[doubt.first]
    routes[doubt.first] =
      routes[reached].map(route => Route { ..route, stacks: route.stacks + passed })
    reached = doubt.end

    for from in doubt.first..doubt.end {
      for move in moves[from] {
        end = move.end
        is_change = move.option.map(index => options[from][index]) != shape_picks[from]
        closes_call = end == options.size or (shape_picks[end]?.first else end) == end
        for route in 0..routes[from].size {
          var next = routes[from][route]
          next.call_loss += move.loss
          next.is_tipped = next.is_tipped and move.is_tipped
          if next.call_loss > max_loss and not next.is_tipped { continue }

          next.stacks += move.stacks
          next.loss += move.loss
          next.last = Step { from, route, option: move.option }
          if is_change { next.changed_to = end }
          if closes_call { (next.call_loss, next.is_tipped) = (0, true) }
          routes[end].push(next)
        }
      }

      wanted = goal.stacks - expected[from + 1]
      routes[from + 1] = most_promising(routes[from + 1], wanted, most_routes)
    }
  }

  var steps = List<Step>(), last = routes[reached][0].last
  while last is some(step) {
    steps.push(step)
    last = routes[step.from][step.route].last
  }

  steps
}

// Lists the moves from each region that could be part of a close call, or of the reading by shape.
fn close_moves(options: [List<Match>], tilt: Tilt) -> List<List<Move>> {
  proved require matching.is_indexed(options)

  plain = reading.Losses(options, Tilt {})
  tilted = reading.Losses(options, tilt)
  var moves = List.filled(options.size, List<Move>())
  for from, starting_here in options {
    for index in -1..starting_here.size {
      option = starting_here.get(index)
      if option is some(found) and found.stacks == 0 and found.points <= 0 { continue }

      move = Move {
        option: Size.of(index),
        end: option?.end else from + 1,
        stacks: option?.stacks else 0,
        loss: plain.of(option, from),
        is_tipped: tilted.of(option, from) == 0,
      }

      if move.loss <= max_loss or move.is_tipped { moves[from].push(move) }
    }
  }

  moves
}

// Cuts the map wherever all routes meet, and keeps the stretches that have both a choice of moves
// and a stack. The others hold the same number of stacks on every route, so they needn't be
// searched.
fn stretches_in_doubt(moves: [List<Move>]) -> List<Stretch> {
  var doubts = List<Stretch>(), is_reached = List.filled(moves.size + 1, false)
  var first = 0, end = 0, has_choice = false, has_stack = false
  is_reached[0] = true
  for from, from_here in moves {
    if is_reached[from] {
      if from_here.size > 1 { has_choice = true }
      for move in from_here {
        is_reached[move.end] = true
        end = max(end, move.end)
        if move.stacks > 0 { has_stack = true }
      }
    }

    if end == from + 1 {
      if has_choice and has_stack { doubts.push(Stretch { first, end }) }
      (first, has_choice, has_stack) = (end, false, false)
    }
  }

  doubts
}

// Routes that differ only in what's behind them have the same future, so just the best is kept. Of
// those that tie, that's the one whose calls are lowest in the map.
fn most_promising(routes: [Route], wanted: Int, limit: Size) -> List<Route> {
  var kept = List<Route>()
  for route in routes.sorted_by(
    each => ((each.stacks - wanted).abs(), each.loss, each.changed_to)
  ) {
    if kept.size == limit { break }
    if not has_same_future(kept, route, wanted) { kept.push(route) }
  }

  kept
}

// `kept` is in order of how far its routes are from `wanted`, so only the last few can be alike.
fn has_same_future(kept: [Route], route: Route, wanted: Int) -> Bool {
  for _, other in reverse kept {
    if (other.stacks - wanted).abs() != (route.stacks - wanted).abs() { break }
    if (other.stacks, other.call_loss, other.is_tipped)
        == (route.stacks, route.call_loss, route.is_tipped) {
      return true
    }
  }

  false
}

// Item `at` of the result is how many stacks the matches from the region `at` on hold.
fn stacks_from(chosen: [Match], region_count: Size) -> List<Int> {
  var stacks = List.filled(region_count + 1, 0)
  for pick in chosen { stacks[pick.first] = pick.stacks }
  for at in reverse 0..region_count { stacks[at] += stacks[at + 1] }
  stacks
}

// Goes up the map, taking the picked option at each region that it comes to.
fn follow(options: [List<Match>], picked: [Size?]) -> List<Match> {
  proved require matching.is_indexed(options)
  claim reading.is_reading(result, options)

  var chosen = List<Match>(), at = 0
  while at < options.size {
    invariant reading.is_reading(chosen, options) and every each in chosen { each.end <= at }

    if picked[at] is some(index) {
      next = options[at][index]
      chosen.push(next)
      at = next.end
    } else {
      at += 1
    }
  }

  chosen
}
