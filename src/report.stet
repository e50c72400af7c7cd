// Writes the findings for a person to read.
import unicode
import ./totals { Category, Totals, Usage }

pub fn summary(totals: Totals) -> Text {
  var rows: List<List<Text>> = [
    ["PURPOSE", "SOURCE", "REGIONS", "MAPPED", "RESERVED", "RESIDENT", "SWAPPED"],
  ]
  for entry in totals.by_category.entry_list().sorted_by(entry => weight_order(entry.value)) {
    rows.push(row([title(entry.key), source(entry.key)], entry.value))
  }

  overall = totals.overall
  rows.push(row(["total (KiB)", ""], overall))
  unicode.format_table(rows, [:left, :left, :right, :right, :right, :right, :right])
    + "\nOf {size_text(overall.mapped)} mapped, {size_text(overall.in_use())} is in use"
    + " (resident or swapped), and {size_text(overall.reserved())} is only reserved.\n"
}

// Sorts what uses the most memory first, and then what maps the most.
fn weight_order(usage: Usage) -> (Int, Int) { (-usage.in_use(), -usage.mapped) }

fn row(take names: List<Text>, usage: Usage) -> List<Text> {
  numbers = [usage.regions, usage.mapped, usage.reserved(), usage.resident, usage.swapped]
  names + numbers.map(number => number.with_commas())
}

fn title(category: Category) -> Text {
  match category {
    :labeled(kind) => kind.title
    :named(text) | :guessed(text) => text
    :unknown => "unknown"
  }
}

fn source(category: Category) -> Text {
  match category {
    :labeled(_) | :named(_) => "kernel"
    :guessed(_) => "guess"
    :unknown => "-"
  }
}

fn size_text(kib: Int) -> Text {
  if kib < 1024 { return "{kib} KiB" }
  var amount = F64(kib) / 1024.0
  for unit in ["MiB", "GiB"] {
    if amount < 1023.95 { return "{amount.to_fixed(1)} {unit}" }  // More would round to 1024.0.
    amount /= 1024.0
  }

  "{amount.to_fixed(1)} TiB"
}

test size_text {
  0         => "0 KiB"
  1023      => "1023 KiB"
  1536      => "1.5 MiB"
  1_048_575 => "1.0 GiB"
  1 << 37   => "128.0 TiB"
}
