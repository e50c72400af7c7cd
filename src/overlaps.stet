// Compares what two maps have at the same addresses. Each map has to be in order of address.
import ./labels
import ./memory { Region }
import ./totals { Entry }

pub spec fn is_in_order(entries: [Entry]) -> Bool {
  every i in 1..entries.size { entries[i - 1].region.end <= entries[i].region.start }
}

proof fn all_are_in_order(entries: [Entry]) {
  claim if is_in_order(entries) {
    every j in 0..entries.size {
      every i in 0..j { entries[i].region.end <= entries[j].region.start }
    }
  }

  if entries.size > 0 { all_are_in_order(entries[..entries.size - 1]) }
}

// How many KiB are in both regions.
spec fn in_both(one: Region, other: Region) -> Int {
  if one.end <= other.start or other.end <= one.start { return 0 }
  (one.end - one.start) - max(other.start - one.start, 0) - max(one.end - other.end, 0)
}

// How many KiB of an old region went from one of these purposes to the other.
spec fn moved(old_entry: Entry, now: [Entry], pair: (Text, Text)) -> Int {
  now.sum(new_entry => moved_to(old_entry, new_entry, pair))
}

spec fn moved_to(old_entry: Entry, new_entry: Entry, pair: (Text, Text)) -> Int {
  fits = old_entry.category().title() == pair.0 and new_entry.category().title() == pair.1
  if fits and pair.0 != pair.1 { in_both(old_entry.region, new_entry.region) } else { 0 }
}

// A stack that grows keeps its addresses, while a new run usually gets others.
pub fn are_different_runs(before: [Entry], now: [Entry]) -> Bool {
  (old_stacks, new_stacks) = (main_stacks(before), main_stacks(now))
  not old_stacks.is_empty()
    and not new_stacks.is_empty()
    and old_stacks.all(stack => overlapping(new_stacks, stack).is_empty())
}

fn main_stacks(entries: [Entry]) -> List<Entry> {
  entries.filter(entry => labels.is_main_stack(entry.region.label))
}

// For each old purpose and each other new one, the KiB of addresses that went from one to the
// other.
pub fn repurposed(before: [Entry], now: [Entry]) -> Map<(Text, Text), Int> {
  proved require is_in_order(now)

  // Every old region is counted against every new one, once.
  claim every pair: (Text, Text) {
    (result.get(pair) else 0) == before.sum(old_entry => moved(old_entry, now, pair))
  }

  claim every pair, amount in result { pair.0 != pair.1 and amount > 0 }

  var amounts = Map<(Text, Text), Int>()
  for old_at, old_entry in before {
    invariant every each, amount in amounts { each.0 != each.1 and amount > 0 }
    invariant every each: (Text, Text) {
      (amounts.get(each) else 0) == before[..old_at].sum(entry => moved(entry, now, each))
    }

    nearby = overlapping(now, old_entry)
    for new_at, new_entry in nearby {
      invariant every each, amount in amounts { each.0 != each.1 and amount > 0 }
      invariant every each: (Text, Text) {
        (amounts.get(each) else 0)
          == before[..old_at].sum(entry => moved(entry, now, each))
            + moved(old_entry, nearby[..new_at], each)
      }

      pair = (old_entry.category().title(), new_entry.category().title())
      if pair.0 != pair.1 {
        amounts.get_or_insert(pair, 0) += shared_size(old_entry.region, new_entry.region)
      }
    }
  }

  amounts
}

// The entries that share an address with `other`.
fn overlapping(entries: [Entry], other: Entry) -> [Entry] {
  claim if is_in_order(entries) {
    (every entry in result { in_both(other.region, entry.region) > 0 })
      and every pair: (Text, Text) { moved(other, result, pair) == moved(other, entries, pair) }
  }

  proof all_are_in_order(entries)
  region = other.region
  first = entries.partition_point(entry => entry.region.end <= region.start)
  end = entries.partition_point(entry => entry.region.start < region.end)
  entries[first..end]
}

// The two have to overlap.
fn shared_size(one: Region, other: Region) -> Int {
  min(one.end, other.end) - max(one.start, other.start)
}
