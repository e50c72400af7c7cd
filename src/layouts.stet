// How a pattern's parts lie over a map's regions, which locking pages may have cut into pieces.
import ./memory { Region }
import ./pattern_rules as rules
import ./patterns { Locks, Pattern }

pub type Layout =
  | whole      // Each part is one region. Any pattern can match this way.
  | in_pieces  // Each part is all the pieces of a region, by the pattern's own `locks` line.

// What pattern_rules is told of a layout: the locks whose cuts are inside its parts.
pub spec fn Layout.joining(self, pattern: Pattern) -> Locks? {
  if self is :in_pieces { pattern.locks } else { none }
}

// Says whether the pattern allows for locks, and they've cut the run that would begin at `first`.
// A run begins with its first piece, which also keeps the work in proportion to the map.
pub fn has_pieces(pattern: Pattern, regions: [Region], first: Size) -> Bool {
  part_count = pattern.parts.size
  pattern.locks is some(locks)
    and not is_cut(locks, regions, first)
    and edge_of_pieces(locks, regions, first, part_count) > first + part_count
}

// Returns where the first `count` parts end, in a run that begins at the region `first`.
//
// This is inline because it's called for every part of every pattern at every region. Nearly always
// it only adds, so a call would slow down the maps that have no locks.
pub inline fn Layout.edge(
  self,
  pattern: Pattern,
  regions: [Region],
  first: Size,
  count: Size,
) -> Size {
  claim result == rules.edge(@joining(pattern), regions, first, count)

  if self is :in_pieces and pattern.locks is some(locks) {
    edge_of_pieces(locks, regions, first, count)
  } else {
    first + count
  }
}

fn edge_of_pieces(locks: Locks, regions: [Region], first: Size, count: Size) -> Size {
  claim result == rules.edge(locks, regions, first, count)

  var at = first
  for done in 0..count {
    invariant at == rules.edge(locks, regions, first, done)

    at += 1
    while is_cut(locks, regions, at) {
      invariant rules.past_cuts(locks, regions, at) == rules.edge(locks, regions, first, done + 1)

      at += 1
    }
  }

  at
}

// Says whether a lock is all that keeps the region `at` apart from the one before it.
fn is_cut(locks: Locks, regions: [Region], at: Size) -> Bool {
  claim result == rules.is_cut(locks, regions, at)

  if at == 0 or at >= regions.size { return false }

  sides = regions[at - 1..=at]
  sides[0].end == sides[1].start
    and sides[0].permissions == sides[1].permissions
    and sides.all(side => side.label.is_empty() and side.flags.has(locks.flag))
    and sides.any(side => side.flags.has("lo"))
    and not (locks.block is some(size) and sides[1].start % size == 0)
}
