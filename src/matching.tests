import ./pattern_file
import ./sketch { sketch }

// `lines` is the rest of a pattern that's worth 10 points, with semicolons between its lines.
fn matches_of(lines: Str, map: Str) -> List<Match> {
  text = "pattern p\npurpose q\npoints 10\n{lines.replace(";", "\n")}"
  find_all(sketch(map), pattern_file.parse(text)).flat_map(found => found)
}

// Lists the regions at which a match begins.
fn starts(lines: Str, map: Str) -> Text {
  matches_of(lines, map).map(found => "{found.first}").join(" ")
}

test "tests of one region" {
  expect starts("region a perms=rw?p,---p", "rw-p 4, rwxp 4, r--p 4, rw-s 4, ---p 4") == "0 1 4"
  expect starts("region a size=8K..12K,1M", "rw-p 4, rw-p 8, rw-p 12, rw-p 16, rw-p 1024")
    == "1 2 4"
  expect starts("region a multiple=8K,12K", "rw-p 4, rw-p 16, rw-p 20, rw-p 36") == "1 3"
  expect starts("region a align=1M", "at 1024, rw-p 512, rw-p 512, rw-p 4") == "0 2"
  expect starts("region a flag=nh,nr", "rw-p 4 flag=ac, rw-p 4 flag=ac flag=nr, rw-p 4") == "1"
  expect starts("region a flag=nh flag=nr", "rw-p 4 flag=nh, rw-p 4 flag=nh flag=nr") == "1"
}

test "the share that's used counts swap, and isn't rounded" {
  map = "rw-p 8000, rw-p 8000 rss=4, rw-p 8000 rss=2000 swap=2000, rw-p 8000 rss=4004"
  expect starts("region a used=0%", map) == "0"
  expect starts("region a used=..50%", map) == "0 1 2"
  expect starts("region a used=50%..", map) == "2 3"
}

test "the regions of a run touch, unless the pattern has a gap" {
  map = "---p 4, rw-p 8, ---p 4, gap 4, rw-p 8, ---p 4, gap 64, rw-p 8, ---p 4"
  expect starts("region a perms=---p; region b", map) == "0"
  expect starts("region a perms=---p; gap 4K..16K; region b", map) == "2"
  expect starts("region a perms=---p; gap 0,64K; region b", map) == "0 4"
  expect starts("region a gap-below=4K..64K", map) == "3 5"
  expect starts("region a gap-above=64K..", map) == "4 6"
}

test "a labeled region is never part of a match" {
  map = "rw-p 4, rw-p 4 label=[heap], rw-p 4, rw-p 4"
  expect starts("region a", map) == "0 2 3"
  expect starts("region a; region b", map) == "2"
  expect starts("region a label=heap", map) == ""
}

test "a neighbor has to touch the run" {
  map =
    "rw-p 4, rw-p 4 label=/lib, rw-p 8, rw-p 4 label=/lib, gap 4, rw-p 8, gap 4, r--p 4 label=/lib"
  expect starts("region a; need below label=file", map) == "2"
  expect starts("region a; need above label=file", map) == "0 2"
  expect starts("region a; never below label=file", map) == "0 4"
}

test "a region is joined to the stack just if gd regions lead there, with no gap" {
  (piece, stack) = ("rw-p 4 flag=gd", "rw-p 4 label=[stack]")
  lines = "region a joined=[stack]"
  expect starts(lines, "{piece}, {piece} label=[anon:a], {piece}, {stack}, {piece}, {piece}")
    == "0 2 4 5"

  barrier = each("gap 4, r--p 4 flag=gd label=/a, gap 4", "rw-p 4", "rw-p 4 label=[heap]")
  expect starts(lines, "{piece}, {barrier}, {piece}, {stack}, {piece}, {barrier}, {piece}") == "2 4"
  expect starts(lines, "{piece}, {piece} label=[stack:7], {piece}") == ""
}

test "a test of the run covers all of its regions, and none of its gaps" {
  map = "---p 4 flag=nr, rw-p 12 flag=nr, gap 4, ---p 4, rw-p 8"
  expect starts("region a; gap 0..; region b; need run size=16K", map) == "0 1"
  expect starts("region a; gap 0..; region b; need run flag=nr", map) == "0"
}

test "clues add and take away points" {
  lines = "stacks every 8K; region a; region b; +5 b size=16K; -20 a perms=rw-p size=16K"
  expect matches_of(lines, "rw-p 4, rw-p 16, rw-p 8") == [
    Match { pattern: 0, first: 0, end: 2, points: 15, stacks: 2 },
    Match { pattern: 0, first: 1, end: 3, points: -10, stacks: 3 },
  ]
}

// Lists the runs that match, as in "0..2".
fn runs(lines: Str, map: Str) -> Text {
  matches_of(lines, map).map(found => "{found.first}..{found.end}").join(" ")
}

test "with `locks`, a region's pieces are tested together, and each cut adds points" {
  lines = "stacks every 8K; region a perms=---p; region b size=16K..; +5 b size=24K"
  map = "---p 4, rw-p 16 flag=nh, rw-p 4 flag=nh flag=lo, rw-p 4 flag=nh, rw-p 4 flag=nh"
  whole = Match { pattern: 0, first: 0, end: 2, points: 10, stacks: 2 }
  expect matches_of(lines, map) == [whole]
  expect matches_of("{lines}; locks +100 nh", map)
    == [whole, Match { pattern: 0, first: 0, end: 4, points: 215, stacks: 3, layout: :in_pieces }]
}

test "a cut is between touching pieces that are alike, with a lock on one side or both" {
  lines = "locks +1 nr within 1M; region a size=8K.."
  key = "rw-p 4 flag=nr flag=lo"
  expect runs(lines, "{key}, {key} flag=lf, {key} flag=dd, rw-p 4 flag=nr") == "0..4"
  expect runs(lines, "at 1016, {key}, rw-p 4 flag=nr, {key}, rw-p 4 flag=nr") == "0..2 2..4"
  other = each("gap 4, {key}", "r--p 4 flag=nr", "rw-p 4 flag=lo", "{key} label=[heap]")
  expect runs(lines, "rw-p 4 flag=nr, {key}, {other}") == "0..2"
}
