// Generates small maps that overlap each other in every way, for comparing with slow models.
import random
import ./memory { Region }
import ./totals { Entry }

const labels: List<Text> = ["", "", "", "", "[heap]", "[stack]", "[stack:7]"]
const guesses: List<Text?> = [none, "pools", "Pools", "thread stacks", "main stack"]

pub fn map_pair(seed: Int) -> (List<Entry>, List<Entry>) {
  var rng = random.new(u64(seed))
  before = random_map(edit rng)
  (before, random_map(edit rng))
}

fn random_map(edit rng: random.Rng) -> List<Entry> {
  var entries = List<Entry>(), address = 0
  for _ in 0..rng.below(11) {
    start = address + 4 * rng.below(2) * rng.below(3)
    pages = 1 + rng.below(3)
    address = start + 4 * pages
    resident = rng.below(pages + 1)
    region = Region {
      start,
      end: address,
      permissions: ['r', 'w', '-', 'p'],
      label: labels[rng.below(labels.size)],
      resident: 4 * resident,
      swapped: 4 * rng.below(pages - resident + 1),
    }

    entries.push(Entry { region, guess: guesses[rng.below(guesses.size)] })
  }

  entries
}

pub fn purpose_of(entry: Entry) -> Text {
  match entry.region.label {
    "[heap]" => "main heap"
    "[stack]" => "main stack"
    "[stack:7]" => "thread stacks"
    else => entry.guess else "unknown"
  }
}
