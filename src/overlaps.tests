import ./map_pairs { map_pair, purpose_of }

// The entry at each KiB that's mapped.
fn by_address(entries: [Entry]) -> Map<Int, Entry> {
  var found = Map<Int, Entry>()
  for entry in entries {
    for address in entry.region.start..entry.region.end { found[address] = entry }
  }

  found
}

test "each address whose purpose changed is counted once" {
  for seed in 0..500 {
    (before, now) = map_pair(seed)
    newer = by_address(now)
    var expected = Map<(Text, Text), Int>()
    for address, was in by_address(before) {
      if newer.get(address) is some(entry) and purpose_of(entry) != purpose_of(was) {
        expected.increment((purpose_of(was), purpose_of(entry)))
      }
    }

    expect repurposed(before, now) == expected
  }
}

fn stack_addresses(entries: [Entry]) -> Set<Int> {
  Set.of(by_address(entries).filter_map((address, entry) => {
    if entry.region.label == "[stack]" { some(address) } else { none }
  }))
}

test "runs differ just when both maps have a main stack, and no address is in both" {
  var verdicts = Set<(Bool, Bool)>()
  for seed in 0..500 {
    (before, now) = map_pair(seed)
    (one, other) = (stack_addresses(before), stack_addresses(now))
    both_have_one = not one.is_empty() and not other.is_empty()
    expect are_different_runs(before, now) == (both_have_one and not one.has_any(other))
    verdicts.add((both_have_one, one.has_any(other)))
  }

  expect verdicts.size == 3
}
