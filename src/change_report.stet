// Writes what changed between two maps, for a person to read.
import ./changes
import ./report
import ./totals { Entry, Totals, Usage }

pub fn sections(before: [Entry], now: [Entry]) -> Text {
  purpose_section(changes.between(totals.add_up(before), totals.add_up(now)))
}

fn purpose_section(change: Totals) -> Text {
  var rows: List<List<Text>> = [report.heading(["PURPOSE", "SOURCE"]) + ["IN USE"]]
  by_gain = change.by_category.entry_list().sorted_by(entry => {
    (-entry.value.in_use(), -entry.value.mapped, entry.key.title(), entry.key.source())
  })

  for entry in by_gain {
    rows.push(row([entry.key.title(), entry.key.source()], entry.value))
  }

  rows.push(row(["total (KiB)", ""], change.overall))
  "Change by purpose:\n" + report.usage_table(rows)
}

fn row(take names: List<Text>, change: Usage) -> List<Text> {
  names + (report.columns(change) + [change.in_use()]).map(signed)
}

fn signed(change: Int) -> Text {
  if change > 0 { "+{change.with_commas()}" } else { change.with_commas() }
}

test signed {
  0     => "0"
  1     => "+1"
  -100  => "-100"
  -1500 => "-1,500"
}
