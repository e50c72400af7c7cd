// Picks a reading of the map: the matches that don't overlap and score the most points together.
// A region that's in none of them stays unknown, and scores nothing.
part proofs/reading

import ./matching { Match }

// Extra points for each match that holds a stack: `below` if it begins before the region `cut`, and
// otherwise `rest`.
pub data Tilt { cut: Int = 0, below: Int = 0, rest: Int = 0 }

fn Tilt.worth(self, option: Match) -> Int {
  if option.stacks == 0 { return option.points }
  option.points + if option.first < @cut { @below } else { @rest }
}

// The matches are among the options, in order, and no two share a region.
pub spec fn is_reading(chosen: [Match], options: [List<Match>]) -> Bool {
  (every each in chosen { each.first < options.size and options[each.first].has(each) })
    and every i in 1..chosen.size { chosen[i - 1].end <= chosen[i].first }
}

pub spec fn Tilt.exact_worth(self, option: Match) -> Int {
  if option.stacks == 0 {
    option.points
  } else if option.first < @cut {
    option.points + @below
  } else {
    option.points + @rest
  }
}

// What a reading scores. `exact_worth` is kept apart from `worth` so that each checks the other.
pub spec fn score(chosen: [Match], tilt: Tilt) -> Int { chosen.sum(each => tilt.exact_worth(each)) }

// What a reading scores by its shapes alone.
pub spec fn points(chosen: [Match]) -> Int { chosen.sum(each => each.points) }

// `options` has the matches that begin at each region. Where readings tie, this goes up from the
// lowest address, and prefers to leave a region unknown, and then the pattern that's listed first.
pub fn best(options: [List<Match>], tilt: Tilt = Tilt {}) -> List<Match> {
  proved require matching.is_indexed(options)
  claim is_reading(result, options)

  // No other reading scores more.
  claim every other: [Match] {
    if is_reading(other, options) { score(other, tilt) <= score(result, tilt) }
  }

  ahead = best_scores_from(options, tilt)
  prove every other: [Match] {
    if is_reading(other, options) { score(other, tilt) <= ahead[0] }
  } by {
    bounds_every_reading(other, options, tilt, ahead, 0)
  }

  var chosen = List<Match>(), at = 0
  while at < options.size {
    invariant 0 <= at <= options.size and score(chosen, tilt) + ahead[at] == ahead[0]
    invariant is_reading(chosen, options) and every each in chosen { each.end <= at }

    if ahead[at] == ahead[at + 1] {
      at += 1
    } else {
      next = options[at].first_where(option => tilt.worth(option) + ahead[option.end] == ahead[at])
        else panic("the best score comes from one of the matches")
      chosen.push(next)
      at = next.end
    }
  }

  chosen
}

// The match that the region `at` is part of.
pub spec fn match_at(chosen: [Match], at: Int) -> Match? {
  claim if result is some(found) { chosen.has(found) and found.first <= at < found.end }
  claim if result is none {
    every each in chosen { not (each.first <= at < each.end) }
  }

  last = chosen.last() else return none
  if last.first <= at < last.end { last } else { match_at(chosen[..chosen.size - 1], at) }
}

// Gives each region the chosen match that it's part of.
pub fn pick_for_each(region_count: Size, chosen: [Match]) -> List<Match?> {
  claim result.size == region_count
  claim every at in 0..region_count { result[at] == match_at(chosen, at) }

  var picks = List<Match?>()
  picks.grow_to(region_count, none)
  for pick in chosen {
    for at in pick.first..pick.end { picks[at] = pick }
  }

  picks
}

// From `start` on, neither skipping a region nor taking a match can do better than `ahead` says.
spec fn is_bound(ahead: [Int], options: [List<Match>], tilt: Tilt, start: Int) -> Bool {
  ahead.size == options.size + 1
    and 0 <= start
    and ahead[options.size] == 0
    and every at in start..options.size {
      ahead[at + 1] <= ahead[at] and every option in options[at] {
        option.end <= options.size and tilt.exact_worth(option) + ahead[option.end] <= ahead[at]
      }
    }
}

// From `start` on, skipping a region or taking a match does as well as `ahead` says.
spec fn is_tight(ahead: [Int], options: [List<Match>], tilt: Tilt, start: Int) -> Bool {
  ahead.size == options.size + 1 and 0 <= start and every at in start..options.size {
    ahead[at] == ahead[at + 1] or any option in options[at] {
      option.end <= options.size and tilt.exact_worth(option) + ahead[option.end] == ahead[at]
    }
  }
}

// Item `at` of the result is the most that the regions from `at` on can score.
fn best_scores_from(options: [List<Match>], tilt: Tilt) -> List<Int> {
  proved require matching.is_indexed(options)
  claim is_bound(result, options, tilt, 0) and is_tight(result, options, tilt, 0)

  var ahead = List.filled(options.size + 1, 0)
  for at in reverse 0..options.size {
    // The scores from here on are final.
    invariant is_bound(ahead, options, tilt, at) and is_tight(ahead, options, tilt, at)

    var most = ahead[at + 1]
    for index, option in options[at] {
      invariant ahead[at + 1] <= most

      invariant every seen in options[at][..index] {
        tilt.exact_worth(seen) + ahead[seen.end] <= most
      }

      most = max(most, tilt.worth(option) + ahead[option.end])
    }

    ahead[at] = most
  }

  ahead
}

// Below `stop`, neither skipping a region nor taking a match can do better than `before` says.
spec fn is_bound_before(before: [Int], options: [List<Match>], stop: Int) -> Bool {
  before.size == options.size + 1
    and stop <= options.size
    and before[0] == 0
    and every at in 0..stop {
      before[at] <= before[at + 1] and every option in options[at] {
        option.end <= options.size and before[at] + option.points <= before[option.end]
      }
    }
}

// Each score in `before` comes from skipping a region below `stop`, or from a match that begins
// there, unless it's still 0.
spec fn is_tight_before(before: [Int], options: [List<Match>], stop: Int) -> Bool {
  before.size == options.size + 1 and stop <= options.size and every end in 1..=options.size {
    before[end] == (if end <= stop { before[end - 1] } else { 0 }) or any first in 0..stop {
      any option in options[first] { completes(option, before, end) }
    }
  }
}

spec fn completes(option: Match, before: [Int], end: Int) -> Bool {
  option.end == end and end < before.size and before[option.first] + option.points == before[end]
}

// Item `at` of the result is the most that the regions before `at` can score.
fn best_scores_before(options: [List<Match>]) -> List<Int> {
  proved require matching.is_indexed(options)
  claim is_bound_before(result, options, options.size)
  claim is_tight_before(result, options, options.size)

  var before = List.filled(options.size + 1, 0)
  for at, starting_here in options {
    invariant is_bound_before(before, options, at) and is_tight_before(before, options, at)
    invariant every each in before { each >= 0 }

    before[at + 1] = max(before[at + 1], before[at])
    for index, option in starting_here {
      invariant is_bound_before(before, options, at) and is_tight_before(before, options, at + 1)
      invariant before[at] <= before[at + 1] and every each in before { each >= 0 }
      invariant every seen in starting_here[..index] {
        before[at] + seen.points <= before[seen.end]
      }

      before[option.end] = max(before[option.end], before[at] + option.points)
    }
  }

  before
}

// Answers how well the whole map can be read, by shape alone, once one choice is fixed.
pub type Scores { before: List<Int>, ahead: List<Int> }

pub fn Scores.new(options: [List<Match>]) -> Scores {
  proved require matching.is_indexed(options)
  claim result.are_for(options)

  Scores { before: best_scores_before(options), ahead: best_scores_from(options, Tilt {}) }
}

pub spec fn Scores.are_for(self, options: [List<Match>]) -> Bool {
  is_bound_before(@before, options, options.size)
    and is_tight_before(@before, options, options.size)
    and is_bound(@ahead, options, Tilt {}, 0)
    and is_tight(@ahead, options, Tilt {}, 0)
}

// The region `at` can be given this match, or for none, be left unknown.
pub spec fn is_choice(option: Match?, at: Int, options: [List<Match>]) -> Bool {
  fixed = option else return 0 <= at < options.size
  fixed.first <= at < fixed.end and fixed.first < options.size and options[fixed.first].has(fixed)
}

pub spec fn Scores.top_with(self, option: Match?, at: Int) -> Int {
  (@before.get(option?.first else at) else 0)
    + (option?.points else 0)
    + (@ahead.get(option?.end else at + 1) else 0)
}

// The top score among the readings that give the region `at` this match, or for none, no match.
pub fn Scores.best_with(self, option: Match?, at: Size) -> Int {
  claim result == @top_with(option, at)

  fixed = option else return @before[at] + @ahead[at + 1]
  @before[fixed.first] + fixed.points + @ahead[fixed.end]
}

// Answers what each step of a reading gives up. A reading's steps add up to how far it's behind.
pub type Losses { tilt: Tilt, ahead: List<Int> }

pub fn Losses.new(options: [List<Match>], tilt: Tilt) -> Losses {
  proved require matching.is_indexed(options)

  Losses { tilt, ahead: best_scores_from(options, tilt) }
}

// What's lost by taking this match at the region `at`, or for none, by leaving that one unknown.
pub fn Losses.of(self, option: Match?, at: Size) -> Int {
  taken = option else return @ahead[at] - @ahead[at + 1]
  @ahead[at] - @tilt.worth(taken) - @ahead[taken.end]
}
