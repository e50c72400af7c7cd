// The built-in patterns, on shapes that were taken from real programs.
import ./pattern_file
import ./sketch { sketch }

// Gives the last word of each region's purpose, or "-" if there's no guess.
fn guesses(map: Str) -> Text {
  analyze(sketch(map), pattern_file.builtin(), none, 10).entries
    .map(entry => (entry.guess else "-").words().last() else "")
    .join(" ")
}

test "stacks from glibc, musl and Java, with and without the flag of newer kernels" {
  flag = each("", "flag=nh")
  (guard, stack) = each((4, 8192), (64, 8192), (8, 128), (16, 1008))
  one = "---p {guard}, rw-p {stack} rss=8 {flag}"
  expect guesses("{one}, {one}, {one}") == "stacks stacks stacks stacks stacks stacks"
}

test "stacks of other shapes" {
  expect guesses("---p 4, rwxp 8192 rss=8 flag=nh") == "stacks stacks"
  expect guesses("rw-p 24588 rss=24 flag=nh") == "stacks"
  expect guesses("rw-p 516 rss=8 flag=nh flag=gu") == "stacks"
  expect guesses("---p 1048580, rw-p 8192 rss=8 flag=nh") == "reservations stacks"
  expect guesses("---p 4, rw-p 8192 label=[stack:7]") == "stacks -"
}

// mlock or mprotect on a local variable splits the main stack, and Linux labels just one piece.
test "the part of the main stack that's below a locked variable" {
  lower = "rw-p 2052 rss=2052 flag=gd, rw-p 12 rss=12 flag=gd flag=lo"
  upper = "rw-p 1020 rss=1020 flag=gd"
  expect guesses("{lower}, {upper} label=[stack]") == "stack stack -"

  // Pieces that don't reach the label are left to the pattern "split main stack".
  expect guesses("{lower}, {upper}") == "stack stack buffers"
  expect guesses("{lower}, {upper}, gap 4, rw-p 132 flag=gd label=[stack]")
    == "stack stack buffers -"
}

table Access | letters: Str {
  writable   | "rw-p"
  read_only  | "r--p"
  runnable   | "rwxp"
  no_access  | "---p"
  write_only | "-w-p"
}

table Marks | words: Str {
  plain     | ""
  locked    | "flag=lo"
  nh        | "flag=nh"
  nh_locked | "flag=nh flag=lo"
  nr_locked | "flag=nr flag=lo"
  named     | "label=[anon:key]"
}

type StackPages = Int where 1 <= it <= 4096
data StackPiece { access: Access, pages: StackPages, is_full: Bool, marks: Marks }
type StackPieces = List<StackPiece> where it.size <= 6

fn StackPiece.text(self) -> Text {
  size = 4 * @pages
  "{@access.letters} {size} rss={if @is_full { size } else { 4 }} flag=gd {@marks.words}"
}

// The guard and the reservation at the ends would each make another pattern fit.
test "however the main stack is split, it's all stack, and one thread's" (
  below: StackPieces,
  above: StackPieces,
) {
  pieces = below.map(piece => piece.text())
    + ["rw-p 132 flag=gd label=[stack]"]
    + above.map(piece => piece.text())
  map = "at 65532, ---p 4, {pieces.join(", ")}, ---p 1024"
  found = analyze(sketch(map), pattern_file.builtin(), 1, 10)
  for entry in found.entries {
    is_piece = entry.region.flags.has("gd") and entry.region.label.is_empty()
    expect (entry.guess == "main stack") == is_piece
  }

  expect found.thread_check == threads.Check { threads: 1, labeled: 1, guessed: 0, by_shape: 0 }
}

// The top piece has none above it, so its guess is left open.
test "below a hole in the main stack, each readable piece under another is stack" (
  pieces: StackPieces,
) {
  readable = pieces
    .filter(piece => piece.access is :writable | :read_only | :runnable)
    .map(piece => StackPiece { ..piece, marks: :plain }.text())
  map = ["at 65536"] + readable + ["rw-p 4 flag=gd, gap 4, rw-p 132 flag=gd label=[stack]"]
  found = analyze(sketch(map.join(", ")), pattern_file.builtin(), 1, 10)
  expect found.entries[..readable.size].all(entry => entry.guess == "main stack")
  expect found.thread_check == threads.Check { threads: 1, labeled: 1, guessed: 0, by_shape: 0 }
}

test "threads' stacks that grow down are still theirs" {
  one = "---p 4 flag=gd, rw-p 8192 rss=8 flag=gd"
  expect guesses("{one}, {one}") == "stacks stacks stacks stacks"
}

table Lockable     | map: Str {
  arena            | "rw-p 20000 flag=nr, ---p 45536 flag=nr"
  new_arena        | "rw-p 132 flag=nr, ---p 65404 flag=nr"
  full_arena       | "rw-p 65536 flag=nr"
  merged_arenas    | "rw-p 70000 flag=nr, ---p 61072 flag=nr"
  stack            | "---p 4 flag=nh, rw-p 8192 flag=nh"
  odd_stack        | "---p 64 flag=nh, rwxp 300 flag=nh"
  java_stack       | "---p 16, rw-p 1008 flag=nh"
  merged_guard     | "---p 1048580, rw-p 8192 flag=nh"
  inner_guard      | "rw-p 516 flag=nh flag=gu"
  merged_8m_stacks | "rw-p 24588 flag=nh"
  merged_2m_stacks | "rw-p 4104 flag=nh"
  merged_1m_stacks | "rw-p 1028 flag=nh"
}

// A lock covers these sixteenths of a region, or just the first page of them.
type Sixteenth = Int where 0 <= it < 16
data Lock { is_in_last: Bool, from: Sixteenth, to: Sixteenth, is_one_page: Bool }
type Locks = List<Lock> where it.size <= 5

// Splits a region as mlock would, given the starts and ends of the locks.
fn locked(region: Region, ranges: [(Int, Int)]) -> List<Region> {
  var edges = ranges.flat_map(((from, to)) => [from, to]) + [region.start, region.end]
  edges.sort()
  edges.dedup()

  var pieces = List<Region>()
  for at in 1..edges.size {
    var piece = Region { ..region, start: edges[at - 1], end: edges[at] }
    if ranges.any(((from, to)) => from <= piece.start < to) { piece.flags.push("lo") }
    if pieces.last()?.flags == piece.flags {
      pieces[pieces.size - 1].end = piece.end
    } else {
      pieces.push(piece)
    }
  }

  pieces
}

fn Lock.range(self, region: Region) -> (Int, Int) {
  pages = region.size() / 4
  from = pages * min(@from, @to) / 16
  to = if @is_one_page { from + 1 } else { max(from + 1, pages * (max(@from, @to) + 1) / 16) }
  (region.start + 4 * from, region.start + 4 * to)
}

test "locks change no address's purpose, add no rival and keep the number of stacks" (
  kind: Lockable,
  locks: Locks,
) {
  whole = sketch("at 65236, rw-p 300, {kind.map}, rw-p 300, gap 4, rw-p 132 label=[stack]")
  var split = List<Region>(), origins = List<Int>()
  for at, region in whole {
    here = locks.filter(lock => at == if lock.is_in_last { whole.size - 3 } else { 1 })
    is_flagged = region.flags.has("nr") or region.flags.has("nh")
    split.append(locked(region, if is_flagged { here.map(lock => lock.range(region)) } else { [] }))
    origins.grow_to(split.size, at)
  }

  before = analyze(whole, pattern_file.builtin(), none, 10)
  now = analyze(split, pattern_file.builtin(), none, 10)
  expect now.thread_check == before.thread_check
  for at, origin in origins {
    expect now.entries[at].guess == before.entries[origin].guess
    expect now.rivals[at].all(rival => before.rivals[origin].has(rival))
  }
}

test "a lock at the edge of an arena or a stack doesn't draw in its neighbor" {
  key = "rw-p 4 flag=lo"
  buffer = "rw-p 300 flag=nr"
  expect guesses("at 65236, {buffer}, {key} flag=nr, rw-p 65528 flag=nr, {key} flag=nr, {buffer}")
    == "buffers pools pools pools buffers"
  expect guesses("---p 4, rw-p 8188 flag=nh, {key} flag=nh, rw-p 300")
    == "stacks stacks stacks buffers"
}

test "pieces above a guard are one stack, even at the size of one that has its guard inside" {
  map = "---p 4, rw-p {each(1024, 2048, 8192)} flag=nh, rw-p 4 flag=nh flag=lo"
  expect guesses(map) == "stacks stacks stacks"
  expect verdict(map, 2) == :agrees
}

test "locked pieces that wouldn't be an arena or a guarded stack aren't taken for one" {
  pieces = "rw-p 5000 flag=X, rw-p 4 flag=X flag=lo, rw-p 3188 flag=X"
  expect guesses(pieces.replace("X", "nh")) == "buffers - buffers"
  expect guesses("at 65536, {pieces.replace("X", "nr")}") == "buffers - buffers"
  expect guesses("at 65536, {pieces.replace("X", "ac")}, rw-p 57344") == "buffers - buffers buffers"
}

test "allocator pools" {
  expect guesses("at 65536, rw-p 132 flag=nr, ---p 65404 flag=nr") == "pools pools"
  expect guesses("at 65536, rw-p 131072 rss=131072 flag=nr") == "pools"
  expect guesses("at 65536, ---p 49152, rw-p 110592 rss=103000, ---p 36864") == "pools pools pools"
  expect guesses("at 1024, rw-p 256 rss=256 flag=dc flag=nr") == "pools"
  expect guesses("at 4096, rw-p 4096 rss=4096 flag=nr") == "pools"
  expect guesses("rw-p 387072 rss=100, ---p 135168 flag=nr") == "pools pools"
}

test "generated code" {
  expect guesses("r-xp 64, gap 4, rwxp 1024") == "code code"
  expect guesses("---p 4 flag=nr, rwxp 240 flag=nr, ---p 521988 flag=nr") == "- code code"
}

test "buffers, static data and what's left" {
  expect guesses("rw-p 40964 rss=40964, gap 4, rw-p 124") == "buffers -"
  expect guesses("---p 4, rw-p 5000 rss=5000, ---p 4") == "buffers buffers buffers"
  expect guesses("rw-p 8 label=/lib/libc.so, rw-p 360") == "- data"
  expect guesses("r--p 8 label=/lib/libc.so, rw-p 360") == "- buffers"
}

table Neighbor | map: Str {
  nothing      | "gap 4"
  guard        | "---p 4"
  reservation  | "---p 1024"
  library      | "rw-p 8 label=/lib/libc.so"
  stack        | "---p 4, rw-p 300 rss=8"
}

type LargePages = Int where 4096 <= it <= 1 << 22
type Percent = Int where 0 <= it <= 100
type FewThreads = Int where 1 <= it <= 4

test "a large buffer of 16M or more could be pools, unless it has guards around it" (
  below: Neighbor,
  above: Neighbor,
  pages: LargePages,
  used: Percent,
  thread_count: FewThreads?,
) {
  map = "{below.map}, rw-p {4 * pages} rss={4 * (pages * used / 100)}, {above.map}"
  found = analyze(sketch(map), pattern_file.builtin(), thread_count, 10)
  at = found.entries.find_where(entry => entry.region.size() >= 16384) else panic("it's there")
  is_fenced = below is :guard and above is :guard | :stack
  if found.entries[at].guess == "large buffers" and not is_fenced {
    expect found.rivals[at].any(rival => rival.purpose == "allocator pools")
  }
}

fn rival_count(map: Str) -> Int {
  analyze(sketch(map), pattern_file.builtin(), none, 10).rivals.sum(rivals => rivals.size)
}

test "pools are only a rival, and not for a smaller or a fenced buffer" {
  expect guesses("rw-p 16388 rss={each(0, 16388)}") == "buffers"
  expect rival_count("rw-p 16384 rss=16384") == 1
  expect rival_count("rw-p 16380 rss={each(0, 16380)}") == 0
  fenced = analyze(sketch("---p 4, rw-p 20004, ---p 4"), pattern_file.builtin(), none, 10)
  expect fenced.rivals[1].all(rival => rival.purpose != "allocator pools")
}

test "a buffer doesn't take the guard of the stack above it" {
  expect guesses("---p 4, rw-p 5000 rss=5000, ---p 4, rw-p 8192") == "- buffers stacks stacks"
}

const pair = "---p 4, rw-p 300 rss=8"

fn repeated(map: Str, count: Size) -> Text { List.filled(count, "{map}").join(", ") }

// Checks a sketch against the thread count, with a main stack added above it.
fn verdict(map: Str, thread_count: threads.Count) -> threads.Verdict {
  regions = sketch("{map}, gap 4, rw-p 132 label=[stack]")
  analyze(regions, pattern_file.builtin(), thread_count, 10).thread_check.verdict()
}

// One stack in place of a fenced buffer costs 10 points, and so do two, so no tilt gives just one.
test "any number of touching pairs can be stacks" {
  pairs = each(2..=6)
  for stacks in 0..=pairs { expect verdict(repeated(pair, pairs), 1 + stacks) == :agrees }
  expect verdict(repeated(pair, pairs), pairs + 3) == :missing(2)
}

// With the second region full, one stack costs 10 points, and two cost 15.
test "calls of two stacks and of one are combined" {
  group = "{pair}, ---p 4, rw-p 300 rss={each(8, 300)}, gap 4"
  for stacks in 0..=8 { expect verdict(repeated(group, 4), 1 + stacks) == :agrees }
}

test "a region may be one stack or several, as the count says" {
  map = "---p 4, rw-p 24588 flag=nh"
  expect verdict(map, each(2, 4)) == :agrees
  expect verdict(map, 3) == :extra(1)
}

// Each of the larger regions may be one stack or twelve.
test "the count is met beside 32,000 mapped files, as it is without them" {
  twelve = "---p 4, rw-p 24624 rss=8 flag=nh"
  doubts = "{repeated(pair, 4)}, {twelve}, {pair}, {twelve}, {pair}, {repeated(twelve, 5)}"
  map = each(doubts, "{repeated("r--p 4 label=/data", 32_000)}, {doubts}")
  expect verdict(map, 69) == :agrees
}
