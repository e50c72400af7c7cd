// Picks a reading of the map: the matches that don't overlap and score the most points together.
// A region that's in none of them stays unknown, and scores nothing.
import ./matching { Match }

// Extra points for each match that holds a stack: `below` if it begins before the region `cut`, and
// otherwise `rest`.
pub data Tilt { cut: Int = 0, below: Int = 0, rest: Int = 0 }

fn Tilt.worth(self, option: Match) -> Int {
  if option.stacks == 0 { return option.points }
  option.points + if option.first < @cut { @below } else { @rest }
}

// `options` has the matches that begin at each region. Where readings tie, this goes up from the
// lowest address, and prefers to leave a region unknown, and then the pattern that's listed first.
pub fn best(options: [List<Match>], tilt: Tilt = Tilt {}) -> List<Match> {
  ahead = best_scores_from(options, tilt)
  var chosen = List<Match>(), at = 0
  while at < options.size {
    if ahead[at] == ahead[at + 1] {
      at += 1
    } else {
      next = options[at].first_where(option => tilt.worth(option) + ahead[option.end] == ahead[at])
        else panic("the best score comes from one of the matches")
      chosen.push(next)
      at = next.end
    }
  }

  chosen
}

// Item `at` of the result is the most that the regions from `at` on can score.
fn best_scores_from(options: [List<Match>], tilt: Tilt) -> List<Int> {
  var ahead = List.filled(options.size + 1, 0)
  for at in reverse 0..options.size {
    var most = ahead[at + 1]
    for option in options[at] { most = max(most, tilt.worth(option) + ahead[option.end]) }
    ahead[at] = most
  }

  ahead
}

// Item `at` of the result is the most that the regions before `at` can score.
fn best_scores_before(options: [List<Match>]) -> List<Int> {
  var before = List.filled(options.size + 1, 0)
  for at, starting_here in options {
    before[at + 1] = max(before[at + 1], before[at])
    for option in starting_here {
      before[option.end] = max(before[option.end], before[at] + option.points)
    }
  }

  before
}

// Answers how well the whole map can be read, by shape alone, once one choice is fixed.
pub type Scores { before: List<Int>, ahead: List<Int> }

pub fn Scores.new(options: [List<Match>]) -> Scores {
  Scores { before: best_scores_before(options), ahead: best_scores_from(options, Tilt {}) }
}

// The top score among the readings that give the region `at` this match, or for none, no match.
pub fn Scores.best_with(self, option: Match?, at: Size) -> Int {
  fixed = option else return @before[at] + @ahead[at + 1]
  @before[fixed.first] + fixed.points + @ahead[fixed.end]
}
