// What a pattern means, as the top of builtin.patterns tells it. Only claims use these rules, and
// they share only `labels.kind_of` with matching.stet, so that each checks the other.
import ./labels
import ./matching { Match }
import ./memory { Region }
import ./patterns { Clue, Pattern, Range, Test }

// The pattern fits this run of regions, with these points and this many stacks.
pub spec fn is_match(found: Match, regions: [Region], all_patterns: [Pattern]) -> Bool {
  pattern = all_patterns.get(found.pattern) else return false
  found.end == found.first + pattern.parts.size
    and fits(pattern, regions, found.first)
    and found.points == points(pattern, regions, found.first)
    and found.stacks == stacks(pattern, regions, found.first)
}

pub spec fn fits(pattern: Pattern, regions: [Region], first: Int) -> Bool {
  end = first + pattern.parts.size
  0 <= first
    and end <= regions.size
    and (every at in first..end { regions[at].label.is_empty() })
    and has_shape(pattern, regions, first)
    and every clue in pattern.clues { allows(clue, regions, first, end) }
}

pub spec fn has_shape(pattern: Pattern, regions: [Region], first: Int) -> Bool {
  every offset, part in pattern.parts {
    at = first + offset
    passes_all(part.tests, regions, at, at + 1)
      and if part.gap is some(allowed) {
        is_within(gap_before(regions, at), allowed)
      } else {
        offset == 0 or gap_before(regions, at) == 0
      }
  }
}

pub spec fn allows(clue: Clue, regions: [Region], first: Int, end: Int) -> Bool {
  match clue.effect {
    :required => applies(clue, regions, first, end)
    :forbidden => not applies(clue, regions, first, end)
    :worth(_) => true
  }
}

pub spec fn points(pattern: Pattern, regions: [Region], first: Int) -> Int {
  pattern.points
    + pattern.clues.sum(clue => worth(clue, regions, first, first + pattern.parts.size))
}

pub spec fn worth(clue: Clue, regions: [Region], first: Int, end: Int) -> Int {
  if clue.effect is :worth(amount) and applies(clue, regions, first, end) { amount } else { 0 }
}

pub spec fn stacks(pattern: Pattern, regions: [Region], first: Int) -> Int {
  match pattern.stacks {
    :no_stack => 0
    :one_stack => 1
    :one_in_every(size) => mapped(members(regions, first, first + pattern.parts.size)) / size
  }
}

pub spec fn applies(clue: Clue, regions: [Region], first: Int, end: Int) -> Bool {
  match clue.subject {
    :run => passes_all(clue.tests, regions, first, end)
    :member(offset) => passes_all(clue.tests, regions, first + offset, first + offset + 1)
    :below => first > 0
      and gap_before(regions, first) == 0
      and passes_all(clue.tests, regions, first - 1, first)
    :above => end < regions.size
      and gap_before(regions, end) == 0
      and passes_all(clue.tests, regions, end, end + 1)
  }
}

pub spec fn passes_all(tests: [Test], regions: [Region], first: Int, end: Int) -> Bool {
  every condition in tests { passes(condition, regions, first, end) }
}

pub spec fn passes(condition: Test, regions: [Region], first: Int, end: Int) -> Bool {
  run = members(regions, first, end)
  size = mapped(run)
  match condition {
    :permissions(masks) => every region in run {
      any mask in masks {
        every i in 0..4 { mask[i] == '?' or mask[i] == region.permissions[i] }
      }
    }
    :size(ranges) => is_within(size, ranges)
    :multiple(steps) => any step in steps { size % step == 0 }
    :aligned(steps) => run.size > 0 and any step in steps { run[0].start % step == 0 }
    :percent_used(ranges) => any range in ranges {
      range.low * size
        <= 100 * run.sum(region => region.resident + region.swapped)
        <= range.high * size
    }
    :flag(flags) => every region in run {
      any flag in flags { region.flags.has(flag) }
    }
    :label(kinds) => every region in run { kinds.has(labels.kind_of(region.label)) }
    :gap_below(ranges) => is_within(gap_before(regions, first), ranges)
    :gap_above(ranges) => is_within(gap_before(regions, end), ranges)
  }
}

spec fn members(regions: [Region], first: Int, end: Int) -> [Region] {
  if 0 <= first <= end <= regions.size { regions[first..end] } else { [] }
}

spec fn mapped(run: [Region]) -> Int { run.sum(region => region.end - region.start) }

// The unmapped space before the region `at`, or after the last region.
spec fn gap_before(regions: [Region], at: Int) -> Int {
  above = if 0 <= at < regions.size { regions[at].start } else { 1 << 54 }
  below = if 1 <= at <= regions.size { regions[at - 1].end } else { 0 }
  above - below
}

spec fn is_within(value: Int, ranges: [Range]) -> Bool {
  any range in ranges { range.low <= value <= range.high }
}
