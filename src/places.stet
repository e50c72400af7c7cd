// Finds where memory in use changed. Regions grow, split and merge, so it compares places: an old
// and a new region that share an address are in the same place, and so on along any chain.
import ./memory { Kib }
import ./totals { Entry }

pub data Place { start: Kib, end: Kib, before: Contents, now: Contents }

// What one map has in a place.
pub data Contents {
  in_use: Int,
  purpose: Text?,  // That of the region with most in use, or none if there's no region.
}

pub fn Place.change(self) -> Int { @now.in_use - @before.in_use }

// Returns the largest change first, whether up or down, and then the lowest address.
pub fn changed(before: [Entry], now: [Entry]) -> List<Place> {
  // The places' changes add up to the total change in use.
  claim result.sum(place => place.now.in_use - place.before.in_use)
    == totals.in_use(now) - totals.in_use(before)
  claim every place in result { place.now.in_use != place.before.in_use }

  find_all(before, now)
    .filter(place => place.change() != 0)
    .sorted_by(place => (-place.change().abs(), place.start))
}

// Each map has to be in order of address.
fn find_all(before: [Entry], now: [Entry]) -> List<Place> {
  claim result.sum(place => place.before.in_use) == totals.in_use(before)
  claim result.sum(place => place.now.in_use) == totals.in_use(now)

  var places = List<Place>(), old_at = 0, new_at = 0
  while old_at < before.size or new_at < now.size {
    invariant places.sum(place => place.before.in_use) == totals.in_use(before[..old_at])
    invariant places.sum(place => place.now.in_use) == totals.in_use(now[..new_at])

    (old_first, new_first) = (old_at, new_at)
    start = min(next_start(before, old_at), next_start(now, new_at))

    // The place begins as one address, and takes in each region that begins inside it.
    var end = start + 1
    loop {
      if next_start(before, old_at) < end {
        end = max(end, before[old_at].region.end)
        old_at += 1
      } else if next_start(now, new_at) < end {
        end = max(end, now[new_at].region.end)
        new_at += 1
      } else {
        break
      }
    }

    places.push(Place {
      start,
      end,
      before: contents(before[old_first..old_at]),
      now: contents(now[new_first..new_at]),
    })
  }

  places
}

// Past a map's last region, this is the end of the address space.
fn next_start(entries: [Entry], at: Size) -> Kib {
  if at < entries.size { entries[at].region.start } else { memory.address_space }
}

fn contents(entries: [Entry]) -> Contents {
  claim result.in_use == totals.in_use(entries)

  fullest = entries.max_by(entry => entry.region.in_use())  // On a tie, this is the first.
  Contents {
    in_use: entries.sum(entry => entry.region.in_use()),
    purpose: fullest.map(entry => entry.category().title()),
  }
}
