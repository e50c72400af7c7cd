// A slow and obvious model of readings, for other tests to compare with.
import ./matching { Match }

const region_count = 7

type Position = Int where 0 <= it < region_count
type Length = Int where 1 <= it <= 3
type Score = Int where -3 <= it <= 25
type StackCount = Int where 0 <= it <= 2

pub data Draw { first: Position, length: Length, points: Score, stacks: StackCount }
pub type Draws = List<Draw> where it.size <= 10

// Turns generated values into the matches that begin at each region. Each has its own pattern.
pub fn options_from(draws: Draws) -> List<List<Match>> {
  var options = List.filled(region_count, List<Match>())
  for pattern, draw in draws {
    first = draw.first
    end = min(first + draw.length, region_count)
    options[first].push(Match { pattern, first, end, points: draw.points, stacks: draw.stacks })
  }

  options
}

// Lists every set of matches in which no two share a region, each in order of address.
pub fn all_readings(options: [List<Match>]) -> List<List<Match>> {
  var readings: List<List<Match>> = [[]]
  for option in options.flat_map(found => found) {
    open = readings.filter(others => others.all(other => other.end <= option.first))
    readings.append(open.map(others => others + [option]))
  }

  readings
}

pub fn points_of(chosen: [Match]) -> Int { chosen.sum(each => each.points) }

pub fn top_score(options: [List<Match>]) -> Int {
  all_readings(options).map(chosen => points_of(chosen)).max() else panic("one reading is empty")
}
