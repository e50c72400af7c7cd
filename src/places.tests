import ./map_pairs { map_pair, purpose_of }
import ./sketch { sketch }

// Gives each region a group of its own, and joins groups for each pair that shares an address.
fn slow_places(before: [Entry], now: [Entry]) -> List<Place> {
  regions = (before + now).map(entry => entry.region)
  var groups = List.filled_by(regions.size, at => at)
  for old_at in 0..before.size {
    for new_at in before.size..regions.size {
      (one, other) = (regions[old_at], regions[new_at])
      if one.start < other.end and other.start < one.end {
        groups = groups.map(group => if group == groups[new_at] { groups[old_at] } else { group })
      }
    }
  }

  var places = List<Place>()
  for _, members in List.filled_by(regions.size, at => at).group_by(at => groups[at]) {
    places.push(Place {
      start: members.map(at => regions[at].start).sorted()[0],
      end: members.map(at => regions[at].end).sorted()[members.size - 1],
      before: slow_contents(members.filter(at => at < before.size).map(at => before[at])),
      now: slow_contents(members.filter(at => at >= before.size).map(at => now[at - before.size])),
    })
  }

  places
}

fn slow_contents(entries: [Entry]) -> Contents {
  ranked =
    entries.sorted_by(each => (-each.region.resident - each.region.swapped, each.region.start))
  Contents {
    in_use: entries.sum(each => each.region.resident + each.region.swapped),
    purpose: ranked.first().map(purpose_of),
  }
}

test "the places are those found by trying every pair of regions" {
  for seed in 0..1000 {
    (before, now) = map_pair(seed)
    expected = slow_places(before, now).filter(place => place.now.in_use != place.before.in_use)
    expect changed(before, now)
      == expected.sorted_by(place => (-(place.before.in_use - place.now.in_use).abs(), place.start))
  }
}

fn spans(before: Str, now: Str) -> List<(Int, Int)> {
  find_all(unguessed(before), unguessed(now)).map(place => (Int(place.start), Int(place.end)))
}

fn unguessed(text: Str) -> List<Entry> { sketch(text).map(region => Entry { region }) }

test "a chain of overlaps is one place, but regions that only touch are not" {
  expect spans("at 0, rw-p 8, rw-p 8", "at 4, rw-p 8, rw-p 8") == [(0, 20)]
  expect spans("at 0, rw-p 8, rw-p 8", "at 0, rw-p 8, rw-p 8") == [(0, 8), (8, 16)]
  expect spans("at 8, rw-p 8", "at 0, rw-p 8, gap 8, rw-p 8") == [(0, 8), (8, 16), (16, 24)]
}

test "a place may end at the top of the address space" {
  top = memory.address_space
  expect spans("at {top - 4}, rw-p 4", "at 0, rw-p 4") == [(0, 4), (top - 4, top)]
  expect spans("at {top - 4}, rw-p 4", "at 0, rw-p {top}") == [(0, top)]
}
