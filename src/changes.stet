// Subtracts the totals of an earlier map from those of a newer one.
import ./totals { Category, Entry, Totals, Usage }

// Before plus change equals now, in every column.
spec fn is_change(change: Usage, before: Usage, now: Usage) -> Bool {
  before.regions + change.regions == now.regions
    and before.mapped + change.mapped == now.mapped
    and before.resident + change.resident == now.resident
    and before.swapped + change.swapped == now.swapped
}

// Every number is now minus before. A category is left out if none of its numbers changed.
pub fn between(before: Totals, now: Totals) -> Totals {
  claim is_change(result.overall, before.overall, now.overall)
  claim every category: Category {
    is_change(
      result.by_category.get(category) else Usage {},
      before.by_category.get(category) else Usage {},
      now.by_category.get(category) else Usage {},
    )
  }

  claim every _, change in result.by_category { change != Usage {} }

  var by_category = Map<Category, Usage>()
  categories = before.by_category.keys() + now.by_category.keys()
  for at, category in categories {
    invariant every each, change in by_category {
      change != Usage {} and is_change(change, before.usage(each), now.usage(each))
    }

    invariant every each in categories[..at] {
      by_category.has(each) or before.usage(each) == now.usage(each)
    }

    change = difference(before.usage(category), now.usage(category))
    if change != Usage {} { by_category[category] = change }
  }

  Totals { by_category, overall: difference(before.overall, now.overall) }
}

// The total change in use comes from the regions' pages alone. Their sizes and guesses have no say,
// and nor does whether a page is resident or swapped.
pub proof fn only_pages_count(before: [Entry], now: [Entry]) {
  claim between(totals.add_up(before), totals.add_up(now)).overall.in_use()
    == totals.in_use(now) - totals.in_use(before)
}

fn difference(before: Usage, now: Usage) -> Usage {
  Usage {
    regions: now.regions - before.regions,
    mapped: now.mapped - before.mapped,
    resident: now.resident - before.resident,
    swapped: now.swapped - before.swapped,
  }
}
