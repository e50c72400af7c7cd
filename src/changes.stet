// Subtracts the totals of an earlier map from those of a newer one.
import ./totals { Category, Totals, Usage }

// Every number is now minus before. A category is left out if none of its numbers changed.
pub fn between(before: Totals, now: Totals) -> Totals {
  var by_category = Map<Category, Usage>()
  for category in before.by_category.keys() + now.by_category.keys() {
    change = difference(before.usage(category), now.usage(category))
    if change != Usage {} { by_category[category] = change }
  }

  Totals { by_category, overall: difference(before.overall, now.overall) }
}

fn difference(before: Usage, now: Usage) -> Usage {
  Usage {
    regions: now.regions - before.regions,
    mapped: now.mapped - before.mapped,
    resident: now.resident - before.resident,
    swapped: now.swapped - before.swapped,
  }
}
