const sample = """
  # Every kind of line.
  pattern fenced frames
    purpose C# frames
    points 30
    stacks every 1M
    locks +7 nr within 2M
    region fence perms=---p,r??p size=4K..64K
    gap 0,8K..
    region frames multiple=2M align=1G
    need run used=..50% gap-below=0 gap-above=1T
    never below label=none,file
    -5 frames flag=nr

  pattern anything
    purpose other
    points 1
    region it
  """

fn exactly(size: Kib) -> Range { Range { low: size, high: size } }

test "reads every kind of line" {
  [frames, anything] = parse(sample) else panic("expected two patterns")
  expect (frames.name, frames.purpose, frames.points) == ("fenced frames", "C# frames", 30)
  expect frames.stacks == :one_in_every(1024)
  expect frames.locks == Locks { points: 7, flag: "nr", block: 2048 }
  expect frames.parts == [
    Part {
      name: "fence",
      tests: [
        :permissions([['-', '-', '-', 'p'], ['r', '?', '?', 'p']]),
        :size([Range { low: 4, high: 64 }]),
      ],
    },
    Part {
      name: "frames",
      tests: [:multiple([2048]), :aligned([1 << 20])],
      gap: [exactly(0), Range { low: 8, high: 1 << 54 }],
    },
  ]
  expect frames.clues == [
    Clue {
      effect: :required,
      subject: :run,
      tests: [
        :percent_used([Range { low: 0, high: 50 }]),
        :gap_below([exactly(0)]),
        :gap_above([exactly(1 << 30)]),
      ],
    },
    Clue { effect: :forbidden, subject: :below, tests: [:label([none, :file])] },
    Clue { effect: :worth(-5), subject: :member(1), tests: [:flag(["nr"])] },
  ]
  expect anything == Pattern {
    name: "anything",
    purpose: "other",
    points: 1,
    parts: [Part { name: "it", tests: [] }],
  }
}

fn refusal(text: Str) -> Text {
  _ = parse(text) catch e { return "{e.line_number}: {e.message}" }
  "accepted"
}

test refusal {
  "points 3"                         => "1: expected `pattern NAME` first"
  "pattern"                          => "1: expected more after `pattern`"
  "pattern a\npoints 1\nregion r"    => "1: this pattern has no `purpose` line"
  "pattern a\npurpose b\nregion r"   => "1: this pattern has no `points` line"
  "\npattern a\npurpose b\npoints 1" => "2: this pattern has no `region` line"
  "pattern a\nregion r\ngap 4K"      => "1: this pattern ends with a gap"
  "pattern a\ngap 4K"                => "2: a gap must be between two regions"
  "pattern a\npurpose unknown"       => "2: `unknown` is kept for what no pattern matches"
}

// Returns what's wrong with a line that's added to a valid pattern.
fn wrong_with(line: Str) -> Text {
  refusal("pattern a\npurpose b\npoints 1\nregion r\n{line}").trim_prefix("5: ")
}

test wrong_with {
  "+5 r size=4K"             => "accepted"
  "pattern a"                => "another pattern has this name"
  "points 2"                 => "`points` was already given"
  "color red"                => "no line begins with `color`"
  "stacks 2"                 => "expected `stacks 1` or `stacks every SIZE`"
  "locks +5 nh"              => "accepted"
  "locks +5 nh in 4K"        => "expected `locks +N FLAG` or `locks +N FLAG within SIZE`"
  "locks nh +5"              => "expected points from -1000000 to 1000000, not `nh`"
  "locks +5 huge"            => "expected a two-letter flag from VmFlags, not `huge`"
  "region r"                 => "the name `r` is taken"
  "region below"             => "the name `below` is taken"
  "region size=4K"           => "expected a name for the region before its tests"
  "+1000001 r size=4K"       => "expected points from -1000000 to 1000000, not `+1000001`"
  "need s size=4K"           => "`s` isn't run, below, above or an earlier region's name"
  "need r"                   => "expected a test after `r`"
  "need r big"               => "expected a test such as size=8M, not `big`"
  "need r big=1"             => "there's no test named `big`"
  "need r size=4096"         => "expected a size such as 4K, 8M or 1G, not `4096`"
  "need r size="             => "expected a size such as 4K, 8M or 1G, not ``"
  "need r size=99999999999T" => "expected a size such as 4K, 8M or 1G, not `99999999999T`"
  "need r size=8M..4M"       => "the range `8M..4M` is backward"
  "need r align=0K"          => "this size can't be 0"
  "need r used=101%"         => "expected a share from 0% to 100%, not `101%`"
  "need r perms=rw"          => "expected permissions such as rw-p or r??p, not `rw`"
  "need r flag=huge"         => "expected a two-letter flag from VmFlags, not `huge`"
  "need r joined=[stack]"    => "accepted"
  "need r joined=[heap]"     => "expected joined=[stack]"
  "need r label=libc"        => "there's no kind of label named `libc`"
}

test "no line or test is passed over" {
  whole = parse(builtin_text)
  lines = builtin_text.lines()
  for at, line in lines {
    if line.is_blank() or line.trim().starts_with("#") { continue }

    garbled = with_line(lines, at, "?{line.trim()}")
    expect refusal(garbled).starts_with("{at + 1}: ")
    expect differs(with_line(lines, at, ""), whole)
    for word in line.words().filter(word => word.has('=')) {
      expect differs(with_line(lines, at, line.replace(word, "")), whole)
      expect refusal(with_line(lines, at, line.replace(word, "{word},"))).starts_with("{at + 1}: ")
    }
  }
}

fn with_line(lines: [Str], at: Int, line: Str) -> Text {
  "{lines[..at].join("\n")}\n{line}\n{lines[at + 1..].join("\n")}"
}

fn differs(text: Str, whole: [Pattern]) -> Bool {
  refusal(text) != "accepted" or parse(text) != whole
}
