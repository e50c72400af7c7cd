// Finds the pieces of the main stack. Locking or protecting part of it splits it, and only one
// piece keeps the label, but they're all marked gd, for growing down.
import ./labels
import ./memory { Region }
import ./pattern_rules as rules

// A map's regions, with a mark on each that's joined to the main stack.
pub type MarkedMap { pub readonly regions: [Region], marks: List<Bool> }
  claim are_marked(@marks, @regions)

pub fn MarkedMap.new(regions: [Region]) -> MarkedMap {
  claim result.regions == regions

  MarkedMap { regions, marks: mark_joined(regions) }
}

pub fn MarkedMap.is_joined(self, at: Size) -> Bool {
  claim result == rules.is_joined(@regions, at)

  @marks[at]
}

spec fn are_marked(marks: [Bool], regions: [Region]) -> Bool {
  marks.size == regions.size
    and every at in 0..regions.size { marks[at] == rules.is_joined(regions, at) }
}

// Says of each region whether it's marked gd, and joined to [stack] through others that are.
fn mark_joined(regions: [Region]) -> List<Bool> {
  claim are_marked(result, regions)

  var is_above = List.filled(regions.size, false), is_below = List.filled(regions.size, false)
  for at in 0..regions.size {
    invariant every done in 0..at { is_above[done] == rules.is_above_stack(regions, done) }

    is_above[at] = at > 0
      and regions[at].flags.has("gd")
      and regions[at - 1].end == regions[at].start
      and (labels.is_main_stack(regions[at - 1].label) or is_above[at - 1])
  }

  for at in reverse 0..regions.size {
    invariant every done in at..regions.size {
      is_below[done] == rules.is_below_stack(regions, done)
    }

    is_below[at] = at + 1 < regions.size
      and regions[at].flags.has("gd")
      and regions[at].end == regions[at + 1].start
      and (labels.is_main_stack(regions[at + 1].label) or is_below[at + 1])
  }

  List.filled_by(regions.size, at => is_above[at] or is_below[at])
}
