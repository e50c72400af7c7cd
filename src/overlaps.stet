// Compares what two maps have at the same addresses. Each map has to be in order of address.
import ./memory { Region }
import ./totals { Entry }

// A stack that grows keeps its addresses, while a new run usually gets others.
pub fn are_different_runs(before: [Entry], now: [Entry]) -> Bool {
  (old_stacks, new_stacks) = (main_stacks(before), main_stacks(now))
  not old_stacks.is_empty()
    and not new_stacks.is_empty()
    and old_stacks.all(stack => overlapping(new_stacks, stack.region).is_empty())
}

fn main_stacks(entries: [Entry]) -> List<Entry> {
  entries.filter(entry => entry.region.label == "[stack]")
}

// For each old purpose and each other new one, the KiB of addresses that went from one to the
// other.
pub fn repurposed(before: [Entry], now: [Entry]) -> Map<(Text, Text), Int> {
  var amounts = Map<(Text, Text), Int>()
  for old_entry in before {
    for new_entry in overlapping(now, old_entry.region) {
      pair = (old_entry.category().title(), new_entry.category().title())
      if pair.0 != pair.1 {
        amounts.get_or_insert(pair, 0) += shared_size(old_entry.region, new_entry.region)
      }
    }
  }

  amounts
}

// The entries that share an address with the region.
fn overlapping(entries: [Entry], region: Region) -> [Entry] {
  first = entries.partition_point(entry => entry.region.end <= region.start)
  end = entries.partition_point(entry => entry.region.start < region.end)
  entries[first..end]
}

// The two have to overlap.
fn shared_size(one: Region, other: Region) -> Int {
  min(one.end, other.end) - max(one.start, other.start)
}
