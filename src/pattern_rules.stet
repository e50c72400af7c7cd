// What a pattern means, as the top of builtin.patterns tells it. Only claims use these rules, and
// they share only `labels.kind_of` with the code that matches, so that each checks the other.
import ./labels
import ./matching { Match }
import ./memory { Region }
import ./patterns { Clue, Locks, Pattern, Range, Test }

// The pattern fits this run of regions, with these points and this many stacks. If it allows for
// locks, the run may have cuts inside it, but doesn't begin at one.
pub spec fn is_match(found: Match, regions: [Region], all_patterns: [Pattern]) -> Bool {
  pattern = all_patterns.get(found.pattern) else return false
  match found.layout {
    :whole => is_match_with(none, found, pattern, regions)
    :in_pieces => pattern.locks is some(locks)
      and not is_cut(locks, regions, found.first)
      and found.end > found.first + pattern.parts.size
      and is_match_with(locks, found, pattern, regions)
  }
}

pub spec fn is_match_with(
  locks: Locks?,
  found: Match,
  pattern: Pattern,
  regions: [Region],
) -> Bool {
  (first, end) = (found.first, found.end)
  end == edge(locks, regions, first, pattern.parts.size)
    and end <= regions.size
    and (every at in first..end { regions[at].label.is_empty() })
    and has_shape(pattern, locks, regions, first)
    and (every clue in pattern.clues { allows(clue, locks, regions, first, end) })
    and found.points == points(pattern, locks, regions, first, end)
    and found.stacks == stacks(pattern, regions, first, end)
}

// A lock is what keeps the region `at` apart from the one before it.
pub spec fn is_cut(locks: Locks, regions: [Region], at: Int) -> Bool {
  lower = regions.get(at - 1) else return false
  upper = regions.get(at) else return false
  lower.end == upper.start
    and lower.permissions == upper.permissions
    and (lower.label.is_empty() and lower.flags.has(locks.flag))
    and (upper.label.is_empty() and upper.flags.has(locks.flag))
    and (lower.flags.has("lo") or upper.flags.has("lo"))
    and if locks.block is some(size) { upper.start % size != 0 }
}

// The first place from the region `at` on that isn't a cut.
pub spec fn past_cuts(locks: Locks, regions: [Region], at: Int) -> Int {
  decreases regions.size - at

  if is_cut(locks, regions, at) { past_cuts(locks, regions, at + 1) } else { at }
}

// Where a run's first `count` parts end. Each is one region, or with `locks`, all of its pieces.
pub spec fn edge(locks: Locks?, regions: [Region], first: Int, count: Int) -> Int {
  allowed = locks else return first + count
  if count <= 0 { return first }
  past_cuts(allowed, regions, edge(locks, regions, first, count - 1) + 1)
}

pub spec fn has_shape(pattern: Pattern, locks: Locks?, regions: [Region], first: Int) -> Bool {
  every offset, part in pattern.parts {
    at = edge(locks, regions, first, offset)
    passes_all(part.tests, regions, at, edge(locks, regions, first, offset + 1))
      and if part.gap is some(allowed) {
        is_within(gap_before(regions, at), allowed)
      } else {
        offset == 0 or gap_before(regions, at) == 0
      }
  }
}

pub spec fn allows(clue: Clue, locks: Locks?, regions: [Region], first: Int, end: Int) -> Bool {
  match clue.effect {
    :required => applies(clue, locks, regions, first, end)
    :forbidden => not applies(clue, locks, regions, first, end)
    :worth(_) => true
  }
}

pub spec fn points(
  pattern: Pattern,
  locks: Locks?,
  regions: [Region],
  first: Int,
  end: Int,
) -> Int {
  cuts = end - first - pattern.parts.size
  pattern.points
    + (if locks is some(allowed) { cuts * allowed.points } else { 0 })
    + pattern.clues.sum(clue => worth(clue, locks, regions, first, end))
}

pub spec fn worth(clue: Clue, locks: Locks?, regions: [Region], first: Int, end: Int) -> Int {
  if clue.effect is :worth(amount) and applies(clue, locks, regions, first, end) {
    amount
  } else {
    0
  }
}

pub spec fn stacks(pattern: Pattern, regions: [Region], first: Int, end: Int) -> Int {
  match pattern.stacks {
    :no_stack => 0
    :one_stack => 1
    :one_in_every(size) => mapped(members(regions, first, end)) / size
  }
}

pub spec fn applies(clue: Clue, locks: Locks?, regions: [Region], first: Int, end: Int) -> Bool {
  match clue.subject {
    :run => passes_all(clue.tests, regions, first, end)
    :member(offset) => passes_all(
      clue.tests,
      regions,
      edge(locks, regions, first, offset),
      edge(locks, regions, first, offset + 1),
    )
    :below => first > 0
      and gap_before(regions, first) == 0
      and passes_all(clue.tests, regions, first - 1, first)
    :above => end < regions.size
      and gap_before(regions, end) == 0
      and passes_all(clue.tests, regions, end, end + 1)
  }
}

pub spec fn passes_all(tests: [Test], regions: [Region], first: Int, end: Int) -> Bool {
  every condition in tests { passes(condition, regions, first, end) }
}

pub spec fn passes(condition: Test, regions: [Region], first: Int, end: Int) -> Bool {
  run = members(regions, first, end)
  size = mapped(run)
  match condition {
    :permissions(masks) => every region in run {
      any mask in masks {
        every i in 0..4 { mask[i] == '?' or mask[i] == region.permissions[i] }
      }
    }
    :size(ranges) => is_within(size, ranges)
    :multiple(steps) => any step in steps { size % step == 0 }
    :aligned(steps) => run.size > 0 and any step in steps { run[0].start % step == 0 }
    :percent_used(ranges) => any range in ranges {
      range.low * size
        <= 100 * run.sum(region => region.resident + region.swapped)
        <= range.high * size
    }
    :flag(flags) => every region in run {
      any flag in flags { region.flags.has(flag) }
    }
    :label(kinds) => every region in run { kinds.has(labels.kind_of(region.label)) }
    :gap_below(ranges) => is_within(gap_before(regions, first), ranges)
    :gap_above(ranges) => is_within(gap_before(regions, end), ranges)
    :joined_to_stack => every at in first..end { is_joined(regions, at) }
  }
}

// The region is marked gd, and joined to [stack] through touching regions that are too.
pub spec fn is_joined(regions: [Region], at: Int) -> Bool {
  is_above_stack(regions, at) or is_below_stack(regions, at)
}

pub spec fn is_above_stack(regions: [Region], at: Int) -> Bool {
  decreases at

  1 <= at < regions.size
    and regions[at].flags.has("gd")
    and gap_before(regions, at) == 0
    and (regions[at - 1].label == "[stack]" or is_above_stack(regions, at - 1))
}

pub spec fn is_below_stack(regions: [Region], at: Int) -> Bool {
  decreases regions.size - at

  0 <= at < regions.size - 1
    and regions[at].flags.has("gd")
    and gap_before(regions, at + 1) == 0
    and (regions[at + 1].label == "[stack]" or is_below_stack(regions, at + 1))
}

spec fn members(regions: [Region], first: Int, end: Int) -> [Region] {
  if 0 <= first <= end <= regions.size { regions[first..end] } else { [] }
}

spec fn mapped(run: [Region]) -> Int { run.sum(region => region.end - region.start) }

// The unmapped space before the region `at`, or after the last region.
spec fn gap_before(regions: [Region], at: Int) -> Int {
  above = if 0 <= at < regions.size { regions[at].start } else { 1 << 54 }
  below = if 1 <= at <= regions.size { regions[at - 1].end } else { 0 }
  above - below
}

spec fn is_within(value: Int, ranges: [Range]) -> Bool {
  any range in ranges { range.low <= value <= range.high }
}
