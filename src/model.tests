// A slow and obvious model of readings, for other tests to compare with.
import random
import ./matching { Match }

const region_count = 7

type Position = Int where 0 <= it < region_count
type Length = Int where 1 <= it <= 3
type Score = Int where -3 <= it <= 25
type StackCount = Int where 0 <= it <= 2

pub data Draw { first: Position, length: Length, points: Score, stacks: StackCount }
pub type Draws = List<Draw> where it.size <= 10

// Turns generated values into the matches that begin at each region. Each has its own pattern.
pub fn options_from(draws: Draws) -> List<List<Match>> {
  var options = List.filled(region_count, List<Match>())
  for pattern, draw in draws {
    first = draw.first
    end = min(first + draw.length, region_count)
    options[first].push(Match { pattern, first, end, points: draw.points, stacks: draw.stacks })
  }

  options
}

// Lists every set of matches in which no two share a region, each in order of address.
pub fn all_readings(options: [List<Match>]) -> List<List<Match>> {
  var readings: List<List<Match>> = [[]]
  for option in options.flat_map(found => found) {
    open = readings.filter(others => others.all(other => other.end <= option.first))
    readings.append(open.map(others => others + [option]))
  }

  readings
}

pub fn points_of(chosen: [Match]) -> Int { chosen.sum(each => each.points) }

pub fn top_score(options: [List<Match>]) -> Int {
  all_readings(options).map(chosen => points_of(chosen)).max() else panic("one reading is empty")
}

pub fn stacks_of(chosen: [Match]) -> Int { chosen.sum(each => each.stacks) }

// Cuts two readings wherever neither has a match across, and pairs up the pieces that differ.
pub fn calls(one: [Match], other: [Match]) -> List<(List<Match>, List<Match>)> {
  both = copy one + other
  var pairs = List<(List<Match>, List<Match>)>(), from = 0
  for cut in 1..=region_count {
    if both.any(each => each.first < cut < each.end) { continue }
    pair =
      (one.filter(each => from <= each.first < cut), other.filter(each => from <= each.first < cut))
    if pair.0 != pair.1 { pairs.push(pair) }
    from = cut
  }

  pairs
}

// Wherever `other` differs from `by_shape`, it's at most 10 points behind.
pub fn is_close(other: [Match], by_shape: [Match]) -> Bool {
  calls(by_shape, other).all(((was, now)) => points_of(was) - points_of(now) <= 10)
}

// Matches that crowd a small map and score much alike, so that there are many close calls.
pub fn crowded_options(seed: u64) -> List<List<Match>> {
  var rng = random.new(seed), draws = List<Draw>()
  for _ in 0..10 {
    length = 1 + rng.below(3)
    draws.push(Draw {
      first: rng.below(region_count),
      length,
      points: min(5 * rng.below(2 * length + 2) + rng.below(2), 25),
      stacks: [0, 0, 1, 1, 1, 2][rng.below(6)],
    })
  }

  options_from(draws)
}
