// What the text of a map says. Only claims use these rules, and they share no code with smaps.stet,
// so that each checks the other.
import ./memory { Region }

const spaces = ascii_set(" \t\n\r\u{c}")

// A region's first line, and the lines such as "Rss: 4 kB" that follow it.
pub spec data Section { heading: [u8], fields: [[u8]] }

pub spec fn sections(lines: [[u8]]) -> [Section] {
  last = lines.last() else return []
  with_line(sections(lines[..lines.size - 1]), last.trim())
}

pub spec fn with_line(earlier: [Section], line: [u8]) -> [Section] {
  if line.is_empty() { return earlier }
  if not first_word(line).ends_with(":") {
    return earlier + [Section { heading: line, fields: [] }]
  }

  open = earlier.last() else return []
  earlier[..earlier.size - 1] + [Section { heading: open.heading, fields: open.fields + [line] }]
}

// The region is just what its section says.
pub spec fn describes(section: Section, region: Region) -> Bool {
  fields = section.fields
  is_heading_of(section.heading, region)
    and has_flags(fields, region)
    and region.resident
      == (amount(fields, "Rss:") else 0)
        + (amount(fields, "Shared_Hugetlb:") else 0)
        + (amount(fields, "Private_Hugetlb:") else 0)
    and region.swapped
      == min(amount(fields, "Swap:") else 0, region.end - region.start - region.resident)
}

// A heading has addresses, permissions, an offset, a device and an inode. The rest is the label.
pub spec fn is_heading_of(heading: [u8], region: Region) -> Bool {
  (low, high) = first_word(heading).cut('-')
  is_address(low, region.start)
    and high is some(digits)
    and is_address(digits, region.end)
    and first_word(after_word(heading)) == region.permissions[..]
    and region.label
      == after_word(after_word(after_word(after_word(after_word(heading))))).utf8_lossy()
}

// The last three digits are within a page of 4 KiB.
spec fn is_address(digits: [u8], kib: Int) -> Bool {
  digits.strip_suffix("000") is some(front)
    and front.parse_digits(16) is some(page)
    and kib == 4 * page
}

pub spec fn has_flags(fields: [[u8]], region: Region) -> Bool {
  list = value(fields, "VmFlags:") else return region.flags.is_empty()
  region.flags == flags_in(list)
}

pub spec fn flags_in(list: [u8]) -> [Text] { list.word_list().map(word => word.utf8_lossy()) }

// The section has Rss and Swap, none of the lines that are read is repeated or garbled, and its
// Size agrees with the region's addresses.
pub spec fn is_sound(section: Section, region: Region) -> Bool {
  fields = section.fields
  count(fields, "Rss:") == 1
    and count(fields, "Swap:") == 1
    and are_readable(fields)
    and if amount(fields, "Size:") is some(stated) {
      excess = stated - (region.end - region.start)
      excess == 0
        or (excess is 4 | 16 | 64 and (region.flags.has("gd") or region.label == "[stack]"))
    }
}

pub spec fn are_readable(fields: [[u8]]) -> Bool {
  count(fields, "VmFlags:") <= 1
    and is_readable(fields, "Size:")
    and is_readable(fields, "Rss:")
    and is_readable(fields, "Swap:")
    and is_readable(fields, "Shared_Hugetlb:")
    and is_readable(fields, "Private_Hugetlb:")
}

spec fn is_readable(fields: [[u8]], key: [u8]) -> Bool {
  count(fields, key) == if amount(fields, key) is none { 0 } else { 1 }
}

// Of the lines that are read, and that a kernel may leave out, both have the same ones.
pub spec fn are_alike(one: Section, other: Section) -> Bool {
  count(one.fields, "VmFlags:") == count(other.fields, "VmFlags:")
    and count(one.fields, "Size:") == count(other.fields, "Size:")
    and count(one.fields, "Shared_Hugetlb:") == count(other.fields, "Shared_Hugetlb:")
    and count(one.fields, "Private_Hugetlb:") == count(other.fields, "Private_Hugetlb:")
}

pub spec fn count(fields: [[u8]], key: [u8]) -> Int {
  fields.count(line => first_word(line) == key)
}

pub spec fn amount(fields: [[u8]], key: [u8]) -> Int? {
  (try (try value(fields, key)).strip_suffix(" kB")).parse_digits(10)
}

pub spec fn value(fields: [[u8]], key: [u8]) -> [u8]? {
  claim (result is none) == (count(fields, key) == 0)

  line = try fields.last()
  if first_word(line) == key { after_word(line) } else { value(fields[..fields.size - 1], key) }
}

pub spec fn first_word(line: [u8]) -> [u8] {
  line[..line.find_where(byte => byte.is_space()) else line.size]
}

pub spec fn after_word(line: [u8]) -> [u8] {
  line[first_word(line).size..].trim_start_chars(spaces)
}
