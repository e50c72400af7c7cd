// The claims stop at the analysis, so these tests read the printed report back and compare the two.
import random
import ./pattern_file
import ./printed_tables { rows_under }
import ./sketch { sketch }

// Shapes that the built-in patterns read in several ways, with many close calls.
const shapes: List<Text> = [
  "---p 4, rw-p 300 rss=8",
  "---p 4, rw-p 300 rss=200 swap=100",
  "---p 4, rw-p 2000 rss=1900",
  "---p 4, rw-p 8192 rss=8 flag=nh",
  "---p 4, rw-p 16392 swap=16 flag=nh",
  "rw-p 1024 rss=512",
  "---p 256",
  "rwxp 64 rss=64",
  "r--p 8",
  "rw-p 132 rss=12 label=[stack]",
  "gap 4",
]

fn random_analysis(seed: Int) -> Analysis {
  var rng = random.new(u64(seed))
  map = List.filled_by(1 + rng.below(10), _ => shapes[rng.below(shapes.size)]).join(", ")
  regions = sketch("{map}, rw-p 4 rss=4 label=[heap]")
  analysis.analyze(regions, pattern_file.builtin(), 1 + rng.below(6), rng.below(25))
}

// The summary's rows, between its heading and its total.
fn purpose_rows(found: Analysis) -> List<List<Text>> {
  rows = rows_under("PURPOSE", summary(found))
  copy rows[..rows.size - 1]
}

fn purpose(found: Analysis, at: Int) -> Text {
  match found.entries[at].region.label {
    "[stack]" => "main stack"
    "[heap]" => "main heap"
    else => found.entries[at].guess else "unknown"
  }
}

// The five numbers of a row that's about these regions.
fn amounts(found: Analysis, members: [Int]) -> List<Text> {
  regions = members.map(at => found.entries[at].region)
  mapped = regions.sum(region => region.end - region.start)
  resident = regions.sum(region => Int(region.resident))
  swapped = regions.sum(region => Int(region.swapped))
  [regions.size, mapped, mapped - resident - swapped, resident, swapped].map(n => n.with_commas())
}

fn positions(found: Analysis) -> List<Int> { List.filled_by(found.entries.size, at => at) }

test "each purpose's row has just the regions that were read that way" {
  for seed in 0..200 {
    found = random_analysis(seed)
    var expected = List<List<Text>>()
    for name, members in positions(found).group_by(at => purpose(found, at)) {
      origin = if name == "unknown" {
        "-"
      } else if name.starts_with("main") {
        "kernel"
      } else {
        "guess"
      }

      expected.push([name, "{origin}"] + amounts(found, members))
    }

    expect purpose_rows(found).sorted() == expected.sorted()
  }
}

test "every rival is printed, with its regions and how far it's behind" {
  for seed in 0..200 {
    found = random_analysis(seed)
    var doubts = Map<(Text, Text), List<(Int, Int)>>()
    for at, rivals in found.rivals {
      for rival in rivals {
        key = (purpose(found, at), rival.purpose else "unknown")
        doubts.get_or_insert(key, []).push((at, rival.behind))
      }
    }

    var expected = List<List<Text>>()
    for (chosen, other), members in doubts {
      var ends = members.map(member => member.1).sorted()
      ends = [ends[0], ends[ends.size - 1]]
      ends.dedup()
      behind = ends.map(points => "{points}").join(" to ")
      expected.push([chosen, other] + amounts(found, members.map(member => member.0)) + [behind])
    }

    text = summary(found)
    expect text.contains("No other reading comes close.") == expected.is_empty()
    expect rows_under("READ AS", text).sorted() == expected.sorted()
  }
}

test "the printed stacks are those of the reading, and any mismatch is told" {
  for seed in 0..200 {
    found = random_analysis(seed)
    count = found.thread_check.threads else panic("a count was given")
    labeled = Int(found.entries.any(entry => entry.region.label == "[stack]"))
    guessed = Set.of(found.picks.filter_map(pick => pick)).keys().sum(pick => pick.stacks)
    excess = labeled + guessed - count
    verdict = if excess == 0 {
      "They agree."
    } else {
      "MISMATCH: {excess.abs().with_noun("stack", "stacks")} too {if excess > 0 { "many" } else { "few" }}."
    }

    stacks = "{labeled + guessed} ({labeled} labeled, {guessed} guessed)"
    text = summary(found)
    expect text.lines().has("Threads: {count}. Stacks: {stacks}. {verdict}")

    // A reader is told whenever the shapes were overruled.
    by_shape =
      analysis.analyze(found.entries.map(entry => entry.region), pattern_file.builtin(), none, 0)
    expect text.contains("settled close calls") == (by_shape.picks != found.picks)
  }
}

test "the listing gives each region its purpose and its rivals" {
  for seed in 0..200 {
    found = random_analysis(seed)
    rows = rows_under("ADDRESSES", listing(found, pattern_file.builtin()))
    expect rows.map(each => each[5]) == positions(found).map(at => purpose(found, at))
    for at, rivals in found.rivals {
      expect rows[at][6].split_text("; or ").list()[1..].map(part => "{part}")
        == rivals.map(rival => "{rival.purpose else "unknown"}, {rival.behind} behind")
    }
  }
}

// What a CSV reader finds after the heading. Each row has to be on one line.
fn csv_rows(found: Analysis) -> List<List<Text>> {
  text = as_csv(found)
  rows = csv.rows(text, ',')
  expect rows.all(fields => fields.size == 7)
  expect text.count("\n") == rows.size and text.ends_with("\n") and not text.has('\r')
  copy rows[1..]
}

// The summary's rows, without the commas in their numbers.
fn plain_rows(found: Analysis) -> List<List<Text>> {
  purpose_rows(found).map(each => copy each[..2] + each[2..].map(cell => cell.replace(",", "")))
}

test "the CSV has the summary's rows, in the same order" {
  for seed in 0..200 {
    found = random_analysis(seed)
    expect csv_rows(found) == plain_rows(found)
  }
}

// Every row is the same size, so their order depends on how ties are broken.
fn analysis_of_names(names: [Text]) -> Analysis {
  var regions = sketch("gap 4" + ", rw-p 4".repeat(names.size))
  for at, name in names { regions[at].label = "[anon:{name}]" }

  analysis.analyze(regions, [], none, 0)
}

test "the CSV has the summary's rows, whatever the purposes are called" (names: List<Text>) {
  found = analysis_of_names(names)
  expect csv_rows(found) == plain_rows(found)
}

test "no pair of awkward characters breaks a line of CSV, or is spelled otherwise there" {
  awkward: List<Text> = [
    ",",
    "\"",
    " ",
    "\r",
    "\n",
    "\t",
    "\\",
    "\u{0}",
    "\u{1b}",
    "\u{85}",
    "é",
    "\u{61c}",
    "\u{200e}",
    "\u{2028}",
    "\u{202e}",
    "\u{feff}",
  ]
  found = analysis_of_names(awkward.flat_map(first => awkward.map(second => first + second)))
  expect csv_rows(found).size == awkward.size * awkward.size
  expect csv_rows(found) == plain_rows(found)
}

test "the cautions are just the summary's mismatch and its close rivals" {
  for seed in 0..200 {
    found = random_analysis(seed)
    text = summary(found)
    expected = text.split_text("\n\n")
      .filter(section => section.contains("MISMATCH") or section.starts_with("Close rivals"))
    expect cautions(found).map(section => "{section.trim_end()}")
      == expected.map(section => "{section.trim_end()}")
  }
}
