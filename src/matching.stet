// Finds every run of regions that a pattern fits, and scores it. The matches may overlap.
import ./labels
import ./layouts { Layout }
import ./main_stack { MarkedMap }
import ./memory { Permissions, Region }
import ./pattern_rules as rules
import ./patterns { Clue, Mask, Pattern, Range, Stacks, Test }

// A pattern that fits the regions `first..end`. The numbers are positions in their lists.
pub data Match {
  pattern: Size,
  first: Size,
  end: Size,
  points: Int,
  stacks: Int = 0,
  layout: Layout = :whole,
} where first < end

// Each match is listed at its first region, and ends within the map.
pub spec fn is_indexed(options: [List<Match>]) -> Bool {
  every at in 0..options.size {
    every option in options[at] { option.first == at and option.end <= options.size }
  }
}

spec fn has_no_label(regions: [Region], found: Match) -> Bool {
  found.end <= regions.size and every at in found.first..found.end { regions[at].label.is_empty() }
}

// Returns the matches that begin at each region, in the order of their patterns.
pub fn find_all(regions: [Region], all_patterns: [Pattern]) -> List<List<Match>> {
  claim result.size == regions.size and is_indexed(result)

  // It finds every match that the patterns call for, and no other.
  claim every starting_here in result {
    every found in starting_here { rules.is_match(found, regions, all_patterns) }
  }

  claim every found: Match {
    if rules.is_match(found, regions, all_patterns) { result[found.first].has(found) }
  }

  // No pattern ever takes in a region that the kernel labels.
  claim every starting_here in result {
    every found in starting_here { has_no_label(regions, found) }
  }

  map = MarkedMap(regions)
  List.filled_by(regions.size, first => matches_at(map, first, all_patterns))
}

fn matches_at(map: MarkedMap, first: Size, all_patterns: [Pattern]) -> List<Match> {
  claim every found in result { found.first == first and found.end <= map.regions.size }
  claim every found in result { has_no_label(map.regions, found) }
  claim every found in result { rules.is_match(found, map.regions, all_patterns) }
  claim every each: Match {
    if each.first == first and rules.is_match(each, map.regions, all_patterns) { result.has(each) }
  }

  var found = List<Match>()
  for index, pattern in all_patterns {
    // Every match of the earlier patterns has been found.
    invariant every each: Match {
      if each.first == first
          and each.pattern < index
          and rules.is_match(each, map.regions, all_patterns) {
        found.has(each)
      }
    }

    if try_pattern(map, first, index, pattern, :whole) is some(whole) { found.push(whole) }
    if layouts.has_pieces(pattern, map.regions, first)
        and try_pattern(map, first, index, pattern, :in_pieces) is some(in_pieces) {
      found.push(in_pieces)
    }
  }

  found
}

// `index` is the pattern's position in its list.
fn try_pattern(
  map: MarkedMap,
  first: Size,
  index: Size,
  pattern: Pattern,
  layout: Layout,
) -> Match? {
  claim every each: Match {
    (result == each)
      == (each.first == first
        and each.pattern == index
        and each.layout == layout
        and rules.is_match_with(layout.joining(pattern), each, pattern, map.regions))
  }

  end = layout.edge(pattern, map.regions, first, pattern.parts.size)
  if end > map.regions.size or not is_unlabeled(map.regions, first, end) { return none }

  run = Span { map, first, end }
  candidate = Candidate { pattern, layout, run }
  if not candidate.has_shape() { return none }

  points = try candidate.score()
  Match { pattern: index, first, end, points, stacks: stacks_in(run, pattern.stacks), layout }
}

fn is_unlabeled(regions: [Region], first: Size, end: Size) -> Bool {
  regions[first..end].all(region => region.label.is_empty())
}

// A pattern that's laid over a run of regions, to see whether it fits.
type Candidate { pattern: read Pattern, layout: Layout, run: Span }

// The regions of one of the pattern's parts.
fn Candidate.member(self, offset: Size) -> Span {
  first = @layout.edge(@pattern, @run.map.regions, @run.first, offset)
  Span { ..@run, first, end: @layout.edge(@pattern, @run.map.regions, @run.first, offset + 1) }
}

fn Candidate.has_shape(self) -> Bool {
  claim result == rules.has_shape(@pattern, @layout.joining(@pattern), @run.map.regions, @run.first)

  for offset, part in @pattern.parts {
    member = @member(offset)
    gap = member.gap_below()
    is_placed = if part.gap is some(allowed) {
      is_within(gap, allowed)
    } else {
      offset == 0 or gap == 0
    }

    if not is_placed or not member.passes_all(part.tests) { return false }
  }

  true
}

// Returns none if a clue rules the match out.
fn Candidate.score(self) -> Int? {
  spec joining = @layout.joining(@pattern)
  claim (result is not none) == every clue in @pattern.clues {
    rules.allows(clue, joining, @run.map.regions, @run.first, @run.end)
  }

  claim if result is some(points) {
    points == rules.points(@pattern, joining, @run.map.regions, @run.first, @run.end)
  }

  var total: Int = @pattern.points + @points_for_cuts()
  for clue in @pattern.clues {
    applies = @subject_of(clue) is some(subject) and subject.passes_all(clue.tests)
    prove applies == rules.applies(clue, joining, @run.map.regions, @run.first, @run.end)
    match clue.effect {
      :required => if not applies { return none }
      :forbidden => if applies { return none }
      :worth(points) => if applies { total += points }
    }
  }

  total
}

fn Candidate.points_for_cuts(self) -> Int {
  if @layout is :in_pieces and @pattern.locks is some(locks) {
    cuts = @run.end - @run.first - @pattern.parts.size
    cuts * locks.points
  } else {
    0
  }
}

// Returns none for a neighbor if no region touches the run on that side.
fn Candidate.subject_of(self, clue: Clue) -> Span? {
  match clue.subject {
    :run => @run
    :member(offset) => @member(offset)
    :below => @run.neighbor_below()
    :above => @run.neighbor_above()
  }
}

fn stacks_in(run: Span, stacks: Stacks) -> Int {
  match stacks {
    :no_stack => 0
    :one_stack => 1
    :one_in_every(size) => run.size() / size
  }
}

// The regions `first..end` of a whole map.
type Span { map: read MarkedMap, first: Size, end: Size } where first < end <= map.regions.size

fn Span.only(self, at: Size) -> Span { Span { ..self, first: at, end: at + 1 } }

fn Span.neighbor_below(self) -> Span? {
  if @first > 0 and @gap_below() == 0 { @only(@first - 1) } else { none }
}

fn Span.neighbor_above(self) -> Span? {
  if @end < @map.regions.size and @gap_above() == 0 { @only(@end) } else { none }
}

fn Span.members(self) -> [Region] { @map.regions[@first..@end] }

// This leaves out any gaps.
fn Span.size(self) -> Int { @members().sum(region => region.size()) }

fn Span.gap_below(self) -> Int {
  @map.regions[@first].start - (@map.regions.get(@first - 1)?.end else 0)
}

fn Span.gap_above(self) -> Int {
  (@map.regions.get(@end)?.start else memory.address_space) - @map.regions[@end - 1].end
}

fn Span.passes_all(self, tests: [Test]) -> Bool {
  claim result == rules.passes_all(tests, @map.regions, @first, @end)

  tests.all(each => @passes(each))
}

fn Span.passes(self, condition: Test) -> Bool {
  claim result == rules.passes(condition, @map.regions, @first, @end)

  members = @members()
  match condition {
    :permissions(masks) => members.all(region => masks.any(mask => fits(region.permissions, mask)))
    :size(ranges) => is_within(@size(), ranges)
    :multiple(steps) => steps.any(step => @size() % step == 0)
    :aligned(steps) => steps.any(step => members[0].start % step == 0)
    :percent_used(ranges) => ranges.any(range => @has_percent_used(range))
    :flag(flags) => members.all(region => flags.any(flag => region.flags.has(flag)))
    :label(kinds) => members.all(region => kinds.has(labels.kind_of(region.label)))
    :gap_below(ranges) => is_within(@gap_below(), ranges)
    :gap_above(ranges) => is_within(@gap_above(), ranges)
    :joined_to_stack => every at in @first..@end { @map.is_joined(at) }
  }
}

// The share isn't rounded, so 0% means that not one page is in use.
fn Span.has_percent_used(self, percent: Range) -> Bool {
  in_use = @members().sum(region => region.in_use())
  percent.low * @size() <= 100 * in_use <= percent.high * @size()
}

fn fits(permissions: Permissions, mask: Mask) -> Bool {
  every i in 0..4 { mask[i] == '?' or mask[i] == permissions[i] }
}

fn is_within(value: Int, ranges: [Range]) -> Bool {
  ranges.any(range => range.low <= value <= range.high)
}
