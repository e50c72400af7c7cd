// Writes what changed between two maps, for a person to read.
import unicode
import ./changes
import ./memory { address_text }
import ./overlaps
import ./places { Place }
import ./report
import ./totals { Entry, Totals, Usage }

const max_places_listed = 10

pub fn sections(before: [Entry], now: [Entry]) -> Text {
  proved require overlaps.is_in_order(now)

  by_purpose = purpose_section(changes.between(totals.add_up(before), totals.add_up(now)))
  if overlaps.are_different_runs(before, now) {
    return "{by_purpose}\nThe maps are from different runs, so addresses aren't compared.\n"
  }

  by_place = place_section(places.changed(before, now))
  [by_purpose, by_place, repurposed_section(overlaps.repurposed(before, now))].join("\n")
}

fn purpose_section(change: Totals) -> Text {
  var rows: List<List<Text>> = [report.heading(["PURPOSE", "SOURCE"]) + ["IN USE"]]
  by_gain = change.by_category.entry_list().sorted_by(entry => {
    (-entry.value.in_use(), -entry.value.mapped, entry.key.title(), entry.key.source())
  })

  for entry in by_gain {
    rows.push(row([entry.key.title(), entry.key.source()], entry.value))
  }

  rows.push(row(["total (KiB)", ""], change.overall))
  "Change by purpose:\n" + report.usage_table(rows)
}

fn row(take names: List<Text>, change: Usage) -> List<Text> {
  names + (report.columns(change) + [change.in_use()]).map(signed)
}

fn place_section(changed: [Place]) -> Text {
  if changed.is_empty() { return "Memory in use changed nowhere.\n" }

  var rows: List<List<Text>> = [["ADDRESSES", "WAS", "IS", "BEFORE", "NOW", "CHANGE"]]
  listed = changed.first_items(max_places_listed)
  for place in listed {
    addresses = "{address_text(place.start)}-{address_text(place.end)}"
    rows.push(
      place_row([addresses, place.before.purpose else "-", place.now.purpose else "-"], [place])
    )
  }

  rest = changed[listed.size..]
  if not rest.is_empty() {
    rows.push(place_row(["{rest.size.with_commas()} more", "", ""], rest))
  }

  "Where memory in use changed:\n"
    + unicode.format_table(rows, [:left, :left, :left, :right, :right, :right])
}

fn place_row(take names: List<Text>, summed: [Place]) -> List<Text> {
  before = summed.sum(place => place.before.in_use)
  now = summed.sum(place => place.now.in_use)
  names + [before.with_commas(), now.with_commas(), signed(now - before)]
}

fn repurposed_section(amounts: Map<(Text, Text), Int>) -> Text {
  if amounts.is_empty() { return "No address changed its purpose.\n" }

  var rows: List<List<Text>> = [["WAS", "IS", "MAPPED"]]
  for entry in amounts.entry_list().sorted_by(entry => (-entry.value, entry.key)) {
    rows.push([entry.key.0, entry.key.1, entry.value.with_commas()])
  }

  "Same addresses, another purpose:\n" + unicode.format_table(rows, [:left, :left, :right])
}

fn signed(change: Int) -> Text {
  if change > 0 { "+{change.with_commas()}" } else { change.with_commas() }
}

test signed {
  0     => "0"
  1     => "+1"
  -100  => "-100"
  -1500 => "-1,500"
}
