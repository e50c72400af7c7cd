// A map as it's kept in a file: the kernel's text, perhaps after a line with the thread count.
import ./memory
import ./process_map { ProcessMap }
import ./smaps { Invalid }
import ./threads

const blanks = ascii_set(" \t")

pub fn write(thread_count: threads.Count, map_text: [u8]) -> List<u8> {
  concat(["Threads: {thread_count}\n", map_text])
}

pub fn parse(text: [u8]) -> ProcessMap {
  // The regions are those of all the text, or of all that follows the line with the count.
  claim if succeeds {
    last smaps.parse(map_text) returned parsed
      and parsed == result.regions
      and if result.thread_count is none {
        map_text == text
      } else {
        map_text == (text.cut('\n').1 else [])
      }
  }

  claim if succeeds {
    last cut_thread_count(whole) returned cut and whole == text and cut.0 == result.thread_count
  }

  claim if succeeds { memory.is_in_order(result.regions) }

  (thread_count, map_text) = cut_thread_count(text)
  regions = smaps.parse(map_text) catch e {
    fail Invalid { ..e, line_number: e.line_number + Int(thread_count is not none) }
  }

  ProcessMap { regions, thread_count }
}

// Returns the count on the first line, if it has one, and the rest of the text.
fn cut_thread_count(text: [u8]) -> (threads.Count?, [u8]) {
  claim if succeeds {
    result.1 == if result.0 is none { text } else { text.cut('\n').1 else [] }
  }

  (first_line, rest) = text.cut('\n')
  value = first_line.trim().strip_prefix("Threads:") else return (none, text)
  count = parse_count(value) else fail Invalid { line_number: 1, problem: :bad_count }
  (count, rest else [])
}

fn parse_count(value: [u8]) -> threads.Count? {
  digits = value.trim_start_chars(blanks)
  if digits.size == value.size { return none }
  threads.Count.of(try digits.to_int())
}

// Nothing calls this. It's here for its claim, which proves that what's saved is never refused for
// its first line, and gives back the count and the map's bytes.
pub fn reads_back(thread_count: threads.Count, map_text: [u8]) -> Bool {
  claim succeeds and result

  saved = write(thread_count, map_text)
  (count, rest) = cut_thread_count(saved)
  count == thread_count and rest == map_text
}
