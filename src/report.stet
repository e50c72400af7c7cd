// Writes the findings for a person to read, or their table for a spreadsheet.
import csv
import unicode
import ./analysis { Analysis }
import ./memory { address_text }
import ./patterns { Pattern }
import ./threads
import ./totals { Category, Totals, Usage }

pub fn summary(found: Analysis) -> Text {
  sums = totals.add_up(found.entries)
  [usage_section(sums), thread_section(found.thread_check), rival_section(found)].join("\n")
}

// The summary's table of purposes, without its total, as comma-separated values.
pub fn as_csv(found: Analysis) -> Text {
  // Whatever a purpose is called, a CSV reader accepts the text, and gets seven fields in each row.
  claim csv.rows(result, ',') succeeds
  claim if csv.rows(result, ',') returns lines {
    every fields in lines { fields.size == 7 }
  }

  var rows: List<List<Text>> = [
    ["purpose", "source", "regions", "mapped_kib", "reserved_kib", "resident_kib", "swapped_kib"],
  ]
  for entry in heaviest_first(totals.add_up(found.entries)) {
    invariant every cells in rows { cells.size == 7 }

    names: List<Text> = [as_shown(entry.key.title()), entry.key.source()]
    rows.push(names + columns(entry.value).map(number => "{number}"))
  }

  csv_text(rows)
}

// Spells a name as the report's tables do, which replace or drop what's unsafe to print.
fn as_shown(name: Str) -> Text { unicode.format_table([[name]], []).trim_suffix("\n") }

fn csv_text(rows: [List<Text>]) -> Text {
  proved require csv.has_valid_row_sizes(rows)

  // A reader gets back just these cells.
  claim csv.rows(result, ',') succeeds
  claim csv.rows(result, ',') == rows

  // A writer `for_people` would change a purpose that looks like a formula.
  var writer = csv.Writer.for_programs(',', line_ending: :lf)
  for at, cells in rows {
    // Writing a row leaves the writer's settings alone.
    invariant not writer.escapes_formulas() and writer.separator_byte() == ','

    // The rows that have been written so far read back.
    invariant csv.is_written_table(writer.pending_text(), rows[..at], ',', false)

    spec before = writer.pending_text()
    writer.write_row(cells)
    proof csv.written_table_grows(writer.pending_text(), before, rows, at, writer)
  }

  proof csv.written_table_reads_back(writer.pending_text(), rows, ',', false)
  writer.take_text()
}

// The parts of the summary that cast doubt on its table: a mismatch, and close rivals.
pub fn cautions(found: Analysis) -> List<Text> {
  var sections = List<Text>()
  if found.thread_check.verdict() is :missing(_) | :extra(_) {
    sections.push(thread_section(found.thread_check))
  }

  if found.rivals.any(rivals => not rivals.is_empty()) { sections.push(rival_section(found)) }

  sections
}

// Lists every region, with the evidence for its purpose.
pub fn listing(found: Analysis, all_patterns: [Pattern]) -> Text {
  var rows: List<List<Text>> = [
    ["ADDRESSES", "PERMS", "MAPPED", "RESIDENT", "SWAPPED", "PURPOSE", "EVIDENCE"],
  ]
  for at, entry in found.entries {
    region = entry.region
    rows.push([
      "{address_text(region.start)}-{address_text(region.end)}",
      region.permissions.utf8_lossy(),
      region.size().with_commas(),
      region.resident.with_commas(),
      region.swapped.with_commas(),
      entry.category().title(),
      evidence(found, at, all_patterns),
    ])
  }

  unicode.format_table(rows, [:left, :left, :right, :right, :right])
}

fn evidence(found: Analysis, at: Size, all_patterns: [Pattern]) -> Text {
  label = found.entries[at].region.label
  if not label.is_empty() { return label }

  var text = "no match"
  if found.picks[at] is some(pick) {
    pattern = all_patterns[pick.pattern]
    role = match pick.layout {
      :whole => pattern.parts[at - pick.first].name
      :in_pieces => "split by locks"
    }

    text = "{pattern.name} ({role}), {pick.points.with_noun("point", "points")}"
  }

  for rival in found.rivals[at] {
    text.add("; or {rival.purpose else "unknown"}, {rival.behind} behind")
  }

  text
}

fn usage_section(sums: Totals) -> Text {
  var rows: List<List<Text>> = [heading(["PURPOSE", "SOURCE"])]
  for entry in heaviest_first(sums) {
    rows.push(row([entry.key.title(), entry.key.source()], entry.value))
  }

  overall = sums.overall
  rows.push(row(["total (KiB)", ""], overall))
  usage_table(rows)
    + "\nOf {size_text(overall.mapped)} mapped, {size_text(overall.in_use())} is in use"
    + " (resident or swapped), and {size_text(overall.reserved())} is only reserved.\n"
}

fn thread_section(check: threads.Check) -> Text {
  count = if check.threads is some(known) { "{known}" } else { "unknown" }
  stacks = "{check.labeled + check.guessed} ({check.labeled} labeled, {check.guessed} guessed)"
  var text = "Threads: {count}. Stacks: {stacks}. {verdict_text(check.verdict())}\n"
  if check.guessed != check.by_shape {
    text.add("The thread count settled close calls: shapes alone would guess {check.by_shape}.\n")
  }

  text
}

fn verdict_text(verdict: threads.Verdict) -> Text {
  match verdict {
    :unchecked => "To check them, give --threads."
    :agrees => "They agree."
    :missing(count) => "MISMATCH: {count.with_noun("stack", "stacks")} too few.\n"
      + "A stack may be inside a pool or a buffer, as Go's are, or have a shape that no pattern has."
    :extra(count) => "MISMATCH: {count.with_noun("stack", "stacks")} too many.\n"
      + "A stack may be a coroutine's, or a finished thread's that was cached or never joined."
  }
}

// The regions that were read as one thing and could be another.
data Doubt { usage: Usage = Usage {}, closest: Int, farthest: Int }

fn rival_section(found: Analysis) -> Text {
  var doubts = Map<(Text, Text), Doubt>()
  for at, entry in found.entries {
    for rival in found.rivals[at] {
      key = (entry.category().title(), rival.purpose else "unknown")
      edit doubt =
        doubts.get_or_insert(key, Doubt { closest: rival.behind, farthest: rival.behind })
      doubt.usage.add(entry.region)
      doubt.closest = min(doubt.closest, rival.behind)
      doubt.farthest = max(doubt.farthest, rival.behind)
    }
  }

  if doubts.is_empty() { return "No other reading comes close.\n" }

  var rows: List<List<Text>> = [heading(["READ AS", "COULD BE"]) + ["BEHIND"]]
  for entry in doubts.entry_list().sorted_by(entry => weight_order(entry.value.usage)) {
    Doubt { usage, closest, farthest } = entry.value
    behind = if closest == farthest { "{closest}" } else { "{closest} to {farthest}" }
    rows.push(row([entry.key.0, entry.key.1], usage) + [behind])
  }

  "Close rivals, and how many points their shapes score behind:\n" + usage_table(rows)
}

fn heaviest_first(sums: Totals) -> List<MapEntry<Category, Usage>> {
  sums.by_category.entry_list().sorted_by(entry => weight_order(entry.value))
}

// Sorts what uses the most memory first, and then what maps the most.
fn weight_order(usage: Usage) -> (Int, Int) { (-usage.in_use(), -usage.mapped) }

// Each row has two names, and then numbers.
pub fn usage_table(rows: [List<Text>]) -> Text {
  unicode.format_table(rows, [:left, :left, :right, :right, :right, :right, :right, :right])
}

pub fn heading(take names: List<Text>) -> List<Text> {
  names + ["REGIONS", "MAPPED", "RESERVED", "RESIDENT", "SWAPPED"]
}

// The numbers that go under the heading.
pub fn columns(usage: Usage) -> List<Int> {
  [usage.regions, usage.mapped, usage.reserved(), usage.resident, usage.swapped]
}

fn row(take names: List<Text>, usage: Usage) -> List<Text> {
  names + columns(usage).map(number => number.with_commas())
}

fn size_text(kib: Int) -> Text {
  if kib < 1024 { return "{kib} KiB" }
  var amount = F64(kib) / 1024.0
  for unit in ["MiB", "GiB"] {
    if amount < 1023.95 { return "{amount.to_fixed(1)} {unit}" }  // More would round to 1024.0.
    amount /= 1024.0
  }

  "{amount.to_fixed(1)} TiB"
}

test size_text {
  0         => "0 KiB"
  1023      => "1023 KiB"
  1536      => "1.5 MiB"
  1_048_575 => "1.0 GiB"
  1 << 37   => "128.0 TiB"
}
