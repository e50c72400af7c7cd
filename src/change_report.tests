import ./sketch { sketch }

// Reads a sketch, and gives its regions these guesses in turn.
fn guessed(text: Str, guesses: [Text?]) -> List<Entry> {
  regions = sketch(text)
  List.filled_by(regions.size, at => Entry { region: regions[at], guess: guesses[at] })
}

test "purposes are sorted by gain in use, then in what's mapped, and then by their bytes" {
  before = guessed("rw-p 8 rss=8, rw-p 8 rss=4, rw-p 8", ["shrank", "same", "split"])
  now = guessed(
    "rw-p 8, rw-p 8 rss=4, rw-p 4, rw-p 4, rw-p 4 label=[heap], rw-p 4, rw-p 4, rw-p 8, rw-p 4 swap=4",
    ["shrank", "same", "split", "split", none, "main heap", "Z", "wide", "used"],
  )
  expected = """
    Change by purpose:
    PURPOSE      SOURCE  REGIONS  MAPPED  RESERVED  RESIDENT  SWAPPED  IN USE
    used         guess        +1      +4         0         0       +4      +4
    wide         guess        +1      +8        +8         0        0       0
    Z            guess        +1      +4        +4         0        0       0
    main heap    guess        +1      +4        +4         0        0       0
    main heap    kernel       +1      +4        +4         0        0       0
    split        guess        +1       0         0         0        0       0
    shrank       guess         0       0        +8        -8        0      -8
    total (KiB)               +6     +24       +28        -8       +4      -4

    """
  expect sections(before, now).starts_with(expected)
}

test "the total is shown even if nothing changed" {
  map = guessed("rw-p 8 rss=8", [none])
  expected = """
    Change by purpose:
    PURPOSE      SOURCE  REGIONS  MAPPED  RESERVED  RESIDENT  SWAPPED  IN USE
    total (KiB)                0       0         0         0        0       0

    """
  expect sections(map, map).starts_with(expected)
}
