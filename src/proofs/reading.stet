// Lemmas that tie reading.stet's tables of scores to the readings themselves.
part of reading

// No reading scores more than `top_with` says of the choice that it makes at the region `at`.
pub proof fn Scores.bounds(self, options: [List<Match>], other: [Match], at: Int) {
  require matching.is_indexed(options), @are_for(options), is_reading(other, options)
  require 0 <= at < options.size
  claim points(other) <= @top_with(match_at(other, at), at)

  split = other.count(each => each.end <= at)
  splits_at(other, options, at)
  bounds_before(other[..split], options, @before, match_at(other, at)?.first else at)
  if match_at(other, at) is some(fixed) {
    bounds_every_reading(other[split + 1..], options, Tilt {}, @ahead, fixed.end)
  } else {
    bounds_every_reading(other[split..], options, Tilt {}, @ahead, at + 1)
  }
}

// A reading's matches are those below the region `at`, any that it's part of, and those above.
proof fn splits_at(chosen: [Match], options: [List<Match>], at: Int) {
  require is_reading(chosen, options)

  spec split = chosen.count(each => each.end <= at)
  claim every i in 0..chosen.size { (chosen[i].end <= at) == (i < split) }
  claim match_at(chosen, at)
    == if split < chosen.size and chosen[split].first <= at { some(chosen[split]) } else { none }

  if chosen.size > 0 { splits_at(chosen[..chosen.size - 1], options, at) }
}

// Follows a reading up the map, a region or a match at a time.
proof fn bounds_every_reading(
  chosen: [Match],
  options: [List<Match>],
  tilt: Tilt,
  ahead: [Int],
  at: Int,
) {
  require matching.is_indexed(options), is_bound(ahead, options, tilt, 0), 0 <= at <= options.size
  claim if is_reading(chosen, options) and (chosen.size == 0 or at <= chosen[0].first) {
    score(chosen, tilt) <= ahead[at]
  }

  decreases options.size - at

  if at < options.size and is_reading(chosen, options) {
    if chosen.size > 0 and chosen[0].first == at {
      bounds_every_reading(chosen[1..], options, tilt, ahead, chosen[0].end)
    } else {
      bounds_every_reading(chosen, options, tilt, ahead, at + 1)
    }
  }
}

// Follows one down the map in the same way.
proof fn bounds_before(chosen: [Match], options: [List<Match>], before: [Int], end: Int) {
  require matching.is_indexed(options), is_bound_before(before, options, options.size)
  require is_reading(chosen, options), 0 <= end <= options.size
  require chosen.size == 0 or chosen[chosen.size - 1].end <= end
  claim points(chosen) <= before[end]
  decreases end

  if chosen.last() is some(last) and last.end == end {
    bounds_before(chosen[..chosen.size - 1], options, before, last.first)
  } else if end > 0 {
    bounds_before(chosen, options, before, end - 1)
  }
}

// The best reading that makes this choice.
pub spec fn Scores.reading_with(self, options: [List<Match>], option: Match?, at: Int) -> [Match] {
  fixed = option else return best_before(options, @before, at) + best_from(options, @ahead, at + 1)
  best_before(options, @before, fixed.first) + [fixed] + best_from(options, @ahead, fixed.end)
}

// It scores just what `top_with` says.
pub proof fn Scores.is_reached(self, options: [List<Match>], option: Match?, at: Int) {
  require matching.is_indexed(options), @are_for(options), is_choice(option, at, options)

  spec found = @reading_with(options, option, at)
  claim is_reading(found, options) and found.size <= options.size
  claim points(found) == @top_with(option, at)
  claim match_at(found, at) == option

  reaches_before(options, @before, option?.first else at)
  reaches_from(options, @ahead, option?.end else at + 1)
}

spec fn best_from(options: [List<Match>], ahead: [Int], at: Int) -> [Match] {
  decreases options.size - at

  if not (0 <= at < options.size and ahead.size == options.size + 1) { return [] }
  next = options[at].first_where(
    option => at < option.end <= options.size and option.points + ahead[option.end] == ahead[at]
  ) else return best_from(options, ahead, at + 1)
  [next] + best_from(options, ahead, next.end)
}

proof fn reaches_from(options: [List<Match>], ahead: [Int], at: Int) {
  require matching.is_indexed(options), is_bound(ahead, options, Tilt {}, 0)
  require is_tight(ahead, options, Tilt {}, 0), 0 <= at <= options.size

  spec found = best_from(options, ahead, at)
  claim is_reading(found, options) and found.size <= options.size - at
  claim points(found) == ahead[at] and every each in found { at <= each.first }

  decreases options.size - at

  if at < options.size {
    next = options[at].first_where(
      option => at < option.end <= options.size and option.points + ahead[option.end] == ahead[at]
    )
    reaches_from(options, ahead, next?.end else at + 1)
  }
}

// A match that gives `before[end]` its score, among those that begin at the first `count` regions.
spec fn last_before(options: [List<Match>], before: [Int], end: Int, count: Int) -> Match? {
  claim if result is some(found) {
    found.first < end
      and completes(found, before, end)
      and any starting_here in options { starting_here.has(found) }
  }

  claim if result is none and count <= options.size {
    every first in 0..count {
      every option in options[first] { not completes(option, before, end) }
    }
  }

  decreases count

  if not (0 < count <= options.size) { return none }
  options[count - 1].first_where(option => completes(option, before, end))
    else last_before(options, before, end, count - 1)
}

spec fn best_before(options: [List<Match>], before: [Int], end: Int) -> [Match] {
  decreases end

  if end <= 0 { return [] }
  last = last_before(options, before, end, options.size)
    else return best_before(options, before, end - 1)
  best_before(options, before, last.first) + [last]
}

proof fn reaches_before(options: [List<Match>], before: [Int], end: Int) {
  require matching.is_indexed(options), is_bound_before(before, options, options.size)
  require is_tight_before(before, options, options.size), 0 <= end <= options.size

  spec found = best_before(options, before, end)
  claim is_reading(found, options) and found.size <= end
  claim points(found) == before[end] and every each in found { each.end <= end }

  decreases end

  if end > 0 {
    reaches_before(
      options,
      before,
      last_before(options, before, end, options.size)?.first else end - 1,
    )
  }
}
