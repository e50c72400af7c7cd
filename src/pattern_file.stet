// Reads a file of patterns. The top of builtin.patterns describes the format.
import ./labels
import ./memory { Kib }
import ./patterns {
  Clue, Effect, Locks, Mask, Part, Parts, Pattern, Points, Range, Stacks, Step, Subject, Test,
}

pub data Invalid { line_number: Int, message: Text }

// A mistake whose line the caller knows.
data Mistake { message: Text }

// A pattern whose lines are still being read.
data Draft {
  line_number: Int,
  name: Text,
  purpose: Text? = none,
  points: Points? = none,
  stacks: Stacks? = none,
  parts: List<Part> = [],
  next_gap: List<Range>? = none,
  clues: List<Clue> = [],
  locks: Locks? = none,
}

pub const builtin_text: Str = embed "builtin.patterns"

pub fn builtin() -> List<Pattern> {
  parse(builtin_text) catch _ { panic("the built-in patterns are valid") }
}

pub fn parse(text: Str) -> List<Pattern> {
  // A mistake in one line or one pattern refuses the whole file.
  claim if succeeds { add_line never failed and Draft.finish never failed }

  var drafts = List<Draft>()
  for index, raw_line in text.lines() {
    line = raw_line.trim()
    if line.is_empty() or line.starts_with("#") { continue }
    line_number = index + 1
    add_line(edit drafts, line_number, line.words().list()) catch e {
      fail Invalid { line_number, message: e.message }
    }
  }

  drafts.map(draft => draft.finish() catch e {
    fail Invalid { line_number: draft.line_number, message: e.message }
  })
}

fn mistake(message: Str) -> Mistake { Mistake { message } }

fn add_line(edit drafts: List<Draft>, line_number: Int, words: [Str]) {
  keyword = words[0]
  rest = words[1..]
  if rest.is_empty() { fail mistake("expected more after `{keyword}`") }

  if keyword == "pattern" {
    name = rest.join(" ")
    if drafts.any(draft => draft.name == name) { fail mistake("another pattern has this name") }
    drafts.push(Draft { line_number, name })
  } else {
    if drafts.is_empty() { fail mistake("expected `pattern NAME` first") }
    drafts[drafts.size - 1].add(keyword, rest)
  }
}

fn Draft.add(edit self, keyword: Str, words: [Str]) {
  value = words.join(" ")
  match keyword {
    "purpose" => set_once(edit @purpose, parse_purpose(value), keyword)
    "points" => set_once(edit @points, parse_points(value), keyword)
    "stacks" => set_once(edit @stacks, parse_stacks(words), keyword)
    "locks" => set_once(edit @locks, parse_locks(words), keyword)
    "region" => @add_part(words[0], words[1..])
    "gap" => {
      if @parts.is_empty() { fail mistake("a gap must be between two regions") }
      set_once(edit @next_gap, value.split(',').map(parse_sizes), keyword)
    }
    "need" => @add_clue(:required, words)
    "never" => @add_clue(:forbidden, words)
    else => {
      if keyword[0] is not '+' | '-' { fail mistake("no line begins with `{keyword}`") }
      @add_clue(:worth(parse_points(keyword)), words)
    }
  }
}

fn set_once<T>(edit slot: T?, take value: T, keyword: Str) {
  if slot is not none { fail mistake("`{keyword}` was already given") }
  slot = value
}

fn Draft.add_part(edit self, name: Str, tests: [Str]) {
  if name.has('=') {
    fail mistake("expected a name for the region before its tests")
  }

  if @subject_named(name) is not none { fail mistake("the name `{name}` is taken") }
  @parts.push(Part { name, tests: tests.map(parse_test), gap: @next_gap.take() })
}

fn Draft.add_clue(edit self, effect: Effect, words: [Str]) {
  subject = @subject_named(words[0])
    else fail mistake("`{words[0]}` isn't run, below, above or an earlier region's name")
  if words.size == 1 { fail mistake("expected a test after `{words[0]}`") }
  @clues.push(Clue { effect, subject, tests: words[1..].map(parse_test) })
}

fn Draft.subject_named(self, name: Str) -> Subject? {
  match name {
    "run" => :run
    "below" => :below
    "above" => :above
    else => :member(try @parts.find_where(each => each.name == name))
  }
}

fn Draft.finish(self) -> Pattern {
  if @next_gap is not none { fail mistake("this pattern ends with a gap") }
  Pattern {
    name: @name,
    purpose: @purpose else fail mistake("this pattern has no `purpose` line"),
    points: @points else fail mistake("this pattern has no `points` line"),
    stacks: @stacks else :no_stack,
    parts: Parts.of(@parts) else fail mistake("this pattern has no `region` line"),
    clues: @clues,
    locks: @locks,
  }
}

fn parse_purpose(text: Str) -> Text {
  if text == "unknown" {
    fail mistake("`unknown` is kept for what no pattern matches")
  }

  text
}

fn parse_points(word: Str) -> Points {
  if word.to_int() is some(number) and Points.of(number) is some(points) { return points }
  fail mistake("expected points from -1000000 to 1000000, not `{word}`")
}

fn parse_stacks(words: [Str]) -> Stacks {
  match words {
    ["1"] => :one_stack
    ["every", size] => :one_in_every(parse_step(size))
    else => fail mistake("expected `stacks 1` or `stacks every SIZE`")
  }
}

fn parse_locks(words: [Str]) -> Locks {
  block: Step? = match words {
    [_, _] => none
    [_, _, "within", size] => parse_step(size)
    else => fail mistake("expected `locks +N FLAG` or `locks +N FLAG within SIZE`")
  }

  Locks { points: parse_points(words[0]), flag: parse_flag(words[1]), block }
}

fn parse_test(word: Str) -> Test {
  (key, some(list)) =
    word.cut('=') else fail mistake("expected a test such as size=8M, not `{word}`")
  values = list.split(',').list()
  match key {
    "perms" => :permissions(values.map(parse_mask))
    "size" => :size(values.map(parse_sizes))
    "multiple" => :multiple(values.map(parse_step))
    "align" => :aligned(values.map(parse_step))
    "used" => :percent_used(values.map(value => parse_range(value, 100, parse_percent)))
    "flag" => :flag(values.map(parse_flag))
    "label" => :label(values.map(parse_label))
    "gap-below" => :gap_below(values.map(parse_sizes))
    "gap-above" => :gap_above(values.map(parse_sizes))
    "joined" => if list == "[stack]" {
      :joined_to_stack
    } else {
      fail mistake("expected joined=[stack]")
    }
    else => fail mistake("there's no test named `{key}`")
  }
}

fn parse_mask(word: Str) -> Mask {
  ['r' | '-' | '?', 'w' | '-' | '?', 'x' | '-' | '?', 'p' | 's' | '?'] =
    word.bytes else fail mistake("expected permissions such as rw-p or r??p, not `{word}`")
  [word[0], word[1], word[2], word[3]]
}

fn parse_flag(word: Str) -> Text {
  if word.size != 2 {
    fail mistake("expected a two-letter flag from VmFlags, not `{word}`")
  }

  word
}

fn parse_label(word: Str) -> labels.Kind? {
  if word == "none" { return none }
  labels.Kind.from_name(word) else fail mistake("there's no kind of label named `{word}`")
}

fn parse_sizes(word: Str) -> Range { parse_range(word, memory.address_space, parse_size) }

// Reads "A", "A..B", "A.." or "..B".
fn parse_range(word: Str, highest: Kib, parse_end: fn(Str) -> Kib fails Mistake) -> Range {
  (left, some(right)) = word.cut_text("..") else {
    only = parse_end(word)
    return Range { low: only, high: only }
  }

  low = if left.is_empty() { 0 } else { parse_end(left) }
  high = if right.is_empty() { highest } else { parse_end(right) }
  if low > high { fail mistake("the range `{word}` is backward") }
  Range { low, high }
}

fn parse_step(word: Str) -> Step {
  Step.of(parse_size(word)) else fail mistake("this size can't be 0")
}

fn parse_size(word: Str) -> Kib {
  size_in_kib(word) else fail mistake("expected a size such as 4K, 8M or 1G, not `{word}`")
}

fn size_in_kib(word: Str) -> Kib? {
  if word == "0" { return 0 }
  power = try "KMGT".find(try word.bytes.last())
  count = try word.bytes[..word.size - 1].parse_digits(10)
  Kib.of(try count.checked_mul(1024.pow(power)))
}

fn parse_percent(word: Str) -> Kib {
  if word.strip_suffix("%")?.parse_digits(10) is some(percent) and percent <= 100 { return percent }
  fail mistake("expected a share from 0% to 100%, not `{word}`")
}
