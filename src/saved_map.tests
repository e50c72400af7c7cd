import ./sketch { sketch, smaps_text }

const two_regions = "rw-p 8 rss=4, rw-p 132 label=[stack]"

fn refusal(text: Str) -> (Int, smaps.Problem)? {
  _ = parse(text) catch e { return (e.line_number, e.problem) }
  none
}

test "a map may begin with its thread count" {
  regions = sketch(two_regions)
  map = smaps_text(two_regions)
  expect parse(map) == ProcessMap { regions, thread_count: none }

  line = "Threads:{each(" ", "\t", " \t  ")}12{each("\n", " \n", "\r\n")}"
  expect parse(line + map) == ProcessMap { regions, thread_count: 12 }
}

test "what's written reads back, even if a label isn't UTF-8" (count: threads.Count) {
  map = concat(["1000-2000 r--p 0 08:01 7 /caf", [u8(0xe9)], "\nRss: 0 kB\nSwap: 0 kB\n"])
  expect write(count, map).ends_with(map)
  expect parse(write(count, map)) == ProcessMap { regions: smaps.parse(map), thread_count: count }
}

test "a bad count is damage" {
  value = each("", " ", "3", " 0", " -3", " 4194305", " 3 4", " 3 kB", " {"9".repeat(30)}")
  expect refusal("Threads:{value}\n{smaps_text(two_regions)}") == (1, :bad_count)
}

test "a count on any later line is damage" {
  var lines = "{each("", "\n", "Threads: 2\n")}{smaps_text(two_regions)}".lines()
  at = each(1..=lines.size)
  lines.insert(at, each("Threads: 2", "Threads:\t2", "Threads: many"))
  expect refusal("{lines.join("\n")}\n") == (at + 1, :misplaced_count)
}

test "line numbers count the line with the thread count" {
  expect refusal("Threads: 2\n{smaps_text(two_regions)}oops\n") == (12, :not_a_region)
}

test "a label that looks like a thread count is only a label" {
  text = smaps_text("rw-p 8 label=@").replace("@", "Threads: 3")
  expect parse(text).thread_count is none and parse(text).regions[0].label == "Threads: 3"
}
