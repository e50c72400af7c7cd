import ./analysis { Analysis }
import ./map_pairs { map_pair }
import ./pattern_file
import ./printed_tables { last_numbers, rows_under }
import ./sketch { sketch }

// Reads a sketch, and gives its regions these guesses in turn.
fn guessed(text: Str, guesses: [Text?]) -> List<Entry> {
  regions = sketch(text)
  List.filled_by(regions.size, at => Entry { region: regions[at], guess: guesses[at] })
}

test "purposes are sorted by gain in use, then in what's mapped, and then by their bytes" {
  before = guessed("rw-p 8 rss=8, rw-p 8 rss=4, rw-p 8", ["shrank", "same", "split"])
  now = guessed(
    "rw-p 8, rw-p 8 rss=4, rw-p 4, rw-p 4, rw-p 4 label=[heap], rw-p 4, rw-p 4, rw-p 8, rw-p 4 swap=4",
    ["shrank", "same", "split", "split", none, "main heap", "Z", "wide", "used"],
  )
  expected = """
    Change by purpose:
    PURPOSE      SOURCE  REGIONS  MAPPED  RESERVED  RESIDENT  SWAPPED  IN USE
    used         guess        +1      +4         0         0       +4      +4
    wide         guess        +1      +8        +8         0        0       0
    Z            guess        +1      +4        +4         0        0       0
    main heap    guess        +1      +4        +4         0        0       0
    main heap    kernel       +1      +4        +4         0        0       0
    split        guess        +1       0         0         0        0       0
    shrank       guess         0       0        +8        -8        0      -8
    total (KiB)               +6     +24       +28        -8       +4      -4

    """
  expect sections(before, now).starts_with(expected)
}

test "the total is shown even if nothing changed" {
  map = guessed("rw-p 8 rss=8", [none])
  expected = """
    Change by purpose:
    PURPOSE      SOURCE  REGIONS  MAPPED  RESERVED  RESIDENT  SWAPPED  IN USE
    total (KiB)                0       0         0         0        0       0

    """
  expect sections(map, map).starts_with(expected)
}

// Each amount is what's resident in one of a row of buffers.
fn buffers(amounts: [Int]) -> List<Entry> {
  text = amounts.map(amount => "rw-p 300 rss={amount}").join(", gap 724, ")
  sketch("at {0x7f00_0000_0000 / 1024}, {text}")
    .map(region => Entry { region, guess: "large buffers" })
}

test "ten places are listed, and one row sums the rest" {
  now = buffers([164, 60, 200, 260, 160, 152, 168, 180, 120, 220, 172, 156, 176])
  expected = """
    Where memory in use changed:
    ADDRESSES                  WAS            IS             BEFORE  NOW  CHANGE
    7f0000100000-7f000014b000  large buffers  large buffers     160   60    -100
    7f0000300000-7f000034b000  large buffers  large buffers     160  260    +100
    7f0000900000-7f000094b000  large buffers  large buffers     160  220     +60
    7f0000200000-7f000024b000  large buffers  large buffers     160  200     +40
    7f0000800000-7f000084b000  large buffers  large buffers     160  120     -40
    7f0000700000-7f000074b000  large buffers  large buffers     160  180     +20
    7f0000c00000-7f0000c4b000  large buffers  large buffers     160  176     +16
    7f0000a00000-7f0000a4b000  large buffers  large buffers     160  172     +12
    7f0000500000-7f000054b000  large buffers  large buffers     160  152      -8
    7f0000600000-7f000064b000  large buffers  large buffers     160  168      +8
    2 more                                                      320  320       0

    """
  expect place_section(places.changed(buffers(List.filled(13, 160)), now)) == expected
}

// The words of the last row, if this many places each grew from 4 KiB to 12.
fn last_place_row(count: Size) -> Text {
  changed = places.changed(buffers(List.filled(count, 4)), buffers(List.filled(count, 12)))
  place_section(changed).lines()[min(count, 11) + 1].words().list().join(" ")
}

test last_place_row {
  10   => "7f0000900000-7f000094b000 large buffers large buffers 4 12 +8"
  11   => "1 more 4 12 +8"
  1010 => "1,000 more 4,000 12,000 +8,000"
}

test "reserving, swapping, splitting and a new guess change memory in use nowhere" {
  before = guessed("rw-p 16 rss=12", ["pools"])
  now = guessed("rw-p 8 swap=8, rw-p 64 rss=4, gap 4, ---p 1024", ["buffers", none, none])
  expect sections(before, now).contains("\n\nMemory in use changed nowhere.\n")
}

test "pairs of purposes are sorted by size and then by their bytes, whatever their source" {
  text = "rw-p 4, rw-p 4, rw-p 4, rw-p 1024, rw-p 4, rw-p 64"
  before = guessed(text, ["b", "b", "Z", none, none, "thread stacks"])
  now = guessed("{text} label=[stack:7]", ["c", "a", "c", "b", "b", none])
  expected = """
    Same addresses, another purpose:
    WAS      IS  MAPPED
    unknown  b    1,028
    Z        c        4
    b        a        4
    b        c        4

    """
  expect sections(before, now).ends_with("\n\n{expected}")
}

test "stacks that only touch are from different runs, and one that grew is not" {
  before = guessed("at 1000, rw-p 132 label=[stack]", [none])
  expect sections(before, guessed("at 868, rw-p 132 label=[stack]", [none]))
    .ends_with("0\n\nThe maps are from different runs, so addresses aren't compared.\n")
  expect sections(before, guessed("at 868, rw-p 264 label=[stack]", [none]))
    .ends_with("0\n\nMemory in use changed nowhere.\n\nNo address changed its purpose.\n")
}

// The numbers of each row in a table of purposes, by its purpose and its source.
fn by_purpose(output: Str, number_count: Size) -> Map<Text, List<Int>> {
  Map.of(rows_under("PURPOSE", output), row => {
    (row[..row.size - number_count].join(" "), last_numbers(row, number_count))
  })
}

fn analyzed(entries: [Entry]) -> Analysis {
  all_patterns = pattern_file.parse(
    "pattern a\npurpose pools\npoints 5\nregion it size=8K\n"
      + "pattern b\npurpose main stack\npoints 5\nregion it size=12K\n"
  )
  analysis.analyze(entries.map(entry => entry.region), all_patterns, none, 0)
}

test "as printed, before plus change is now, and the places add up to the total" {
  for seed in 0..300 {
    pair = map_pair(seed)
    (before, now) = (analyzed(pair.0), analyzed(pair.1))
    old_rows = by_purpose(report.summary(before), 5)
    new_rows = by_purpose(report.summary(now), 5)
    text = sections(before.entries, now.entries)
    change_rows = by_purpose(text, 6)

    var expected = Map<Text, List<Int>>()
    for name in old_rows.keys() + new_rows.keys() {
      was = old_rows.get(name) else List.filled(5, 0)
      current = new_rows.get(name) else List.filled(5, 0)
      change = List.filled_by(5, column => current[column] - was[column])
      if was != current or name == "total (KiB)" {
        expected[name] = change + [change[3] + change[4]]
      }
    }

    expect change_rows == expected
    if text.contains("\n\nThe maps are from different runs") { continue }

    place_rows = rows_under("ADDRESSES", text).map(row => last_numbers(row, 3))
    expect place_rows.all(numbers => numbers[0] + numbers[2] == numbers[1])
    expect place_rows.sum(numbers => numbers[2]) == change_rows["total (KiB)"][5]
  }
}
