// A map as it's kept in a file: the kernel's text, perhaps after a line with the thread count.
import ./memory { Region }
import ./smaps { Invalid }
import ./threads

const blanks = ascii_set(" \t")

pub data SavedMap { regions: List<Region>, thread_count: threads.Count? }

pub fn write(thread_count: threads.Count, map_text: [u8]) -> List<u8> {
  concat(["Threads: {thread_count}\n", map_text])
}

pub fn parse(text: [u8]) -> SavedMap {
  (thread_count, map_text) = cut_thread_count(text)
  regions = smaps.parse(map_text) catch e {
    fail Invalid { ..e, line_number: e.line_number + Int(thread_count is not none) }
  }

  SavedMap { regions, thread_count }
}

// Returns the count on the first line, if it has one, and the rest of the text.
fn cut_thread_count(text: [u8]) -> (threads.Count?, [u8]) {
  (first_line, rest) = text.cut('\n')
  value = first_line.trim().strip_prefix("Threads:") else return (none, text)
  count = parse_count(value) else fail Invalid { line_number: 1, problem: :bad_count }
  (count, rest else [])
}

fn parse_count(value: [u8]) -> threads.Count? {
  digits = value.trim_start_chars(blanks)
  if digits.size == value.size { return none }
  threads.Count.of(try digits.to_int())
}
