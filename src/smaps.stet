// Reads the detailed memory map that Linux gives in /proc/PID/smaps.
import ./labels
import ./memory { Kib, Permissions, Region }
import ./smaps_rules as rules { Section }

pub table Problem | message: Str {
  not_a_region    | "expected a region, as in /proc/PID/smaps"
  bad_amount      | "expected an amount in kB"
  repeated        | "this region already has such a line"
  not_detailed    | "this region lacks its Rss or Swap line: the map is cut short, or isn't smaps"
  uneven          | "this region's lines aren't those of the first: the map is cut short, or damaged"
  unfinished      | "this line has no end: the map is cut short"
  wrong_size      | "this region's Size disagrees with its addresses"
  overfull        | "this region holds more memory than it has room for"
  out_of_order    | "this region begins before the previous one ends"
  rollup          | "this is smaps_rollup, which has no regions: use smaps"
  bad_count       | "expected a space, and then a thread count from 1 to 4194304"
  misplaced_count | "a thread count can only be on the first line of a saved map"
}

pub data Invalid { line_number: Int, problem: Problem }

// The lines of a region that say how large it is and where its pages are. Rss leaves out hugetlb
// pages.
table Amount      | key: Str {
  size            | "Size:"
  rss             | "Rss:"
  swap            | "Swap:"
  shared_hugetlb  | "Shared_Hugetlb:"
  private_hugetlb | "Private_Hugetlb:"
}

// A region whose lines are still being read.
data Draft {
  line_number: Int,
  region: Region,
  amounts: [Kib?; 5] = [none; 5],  // There's one for each `Amount`.
  has_flags: Bool = false,
}

// The draft holds all that the section has said so far.
spec fn Draft.is_from(self, section: Section) -> Bool {
  fields = section.fields
  rules.is_heading_of(section.heading, @region)
    and rules.has_flags(fields, @region)
    and rules.are_readable(fields)
    and @has_flags == (rules.count(fields, "VmFlags:") == 1)
    and @holds(:size, rules.amount(fields, "Size:"))
    and @holds(:rss, rules.amount(fields, "Rss:"))
    and @holds(:swap, rules.amount(fields, "Swap:"))
    and @holds(:shared_hugetlb, rules.amount(fields, "Shared_Hugetlb:"))
    and @holds(:private_hugetlb, rules.amount(fields, "Private_Hugetlb:"))
}

spec fn Draft.holds(self, line: Amount, amount: Int?) -> Bool {
  if @amounts[Int(line)] is some(kib) {
    amount is some(stated) and stated == kib
  } else {
    amount is none
  }
}

// Each region is what its section says, and those sections are undamaged.
spec fn are_read(regions: [Region], sections: [Section]) -> Bool {
  regions.size <= sections.size and every at in 0..regions.size {
    rules.describes(sections[at], regions[at])
      and rules.is_sound(sections[at], regions[at])
      and rules.are_alike(sections[at], sections[0])
  }
}

// Returns the regions in order of address.
pub fn parse(text: [u8]) -> List<Region> {
  // No byte is in two regions.
  claim if succeeds {
    every i in 1..result.size { result[i - 1].end <= result[i].start }
  }

  // No region is dropped or made up, and each has its own addresses, label, flags and amounts.
  spec sections = rules.sections(text.parts('\n'))
  claim if succeeds { result.size == sections.size and are_read(result, sections) }

  // The last line is whole.
  claim if succeeds and text.parts('\n').last() is some(tail) {
    tail.trim().is_empty() or tail.trim().ends_with(" kB")
  }

  // No line gives a thread count, which only belongs before a saved map.
  claim if succeeds {
    every line in text.parts('\n') { rules.first_word(line.trim()) != "Threads:".bytes }
  }

  var progress = Progress {}, line_number = 0
  for line in text.split('\n') {
    invariant 0 <= line_number <= text.parts('\n').size
      and _rest.remaining() == text.parts('\n')[line_number..]
    invariant progress.has_read(rules.sections(text.parts('\n')[..line_number]))
    invariant every earlier in text.parts('\n')[..line_number] {
      rules.first_word(earlier.trim()) != "Threads:".bytes
    }

    line_number += 1
    progress.add_line(line_number, line.trim())
  }

  if progress.draft.take() is some(last) { progress.append(last) }
  if ends_mid_line(text) { fail Invalid { line_number, problem: :unfinished } }
  progress.regions
}

// The regions so far. A kernel gives each the same lines, so the `first` is kept to compare with.
data Progress { regions: List<Region> = [], first: Draft? = none, draft: Draft? = none }

// These sections have been read, and the last of them is still a draft.
spec fn Progress.has_read(self, sections: [Section]) -> Bool {
  open = @draft else return sections.size == 0 and @has_finished(sections)
  sections.size == @regions.size + 1
    and open.is_from(sections[@regions.size])
    and @has_finished(sections)
}

spec fn Progress.has_finished(self, sections: [Section]) -> Bool {
  are_read(@regions, sections)
    and (every i in 1..@regions.size { @regions[i - 1].end <= @regions[i].start })
    and if @first is some(model) {
      @regions.size > 0 and model.is_from(sections[0])
    } else {
      @regions.size == 0
    }
}

fn Progress.add_line(edit self, line_number: Int, line: [u8]) {
  claim every sections: [Section] {
    if succeeds and (old self).has_read(sections) { @has_read(rules.with_line(sections, line)) }
  }

  claim if succeeds { rules.first_word(line) != "Threads:".bytes }

  if line.is_empty() { return }

  (first_word, rest) = cut_word(line)
  if first_word == "Threads:".bytes { fail Invalid { line_number, problem: :misplaced_count } }
  if first_word.ends_with(":") {
    edit current = @draft else fail Invalid { line_number, problem: :not_a_region }
    current.add_field(first_word, rest, proof_only(line)) catch problem {
      fail Invalid { line_number, problem }
    }
  } else {
    region = parse_heading(line) else fail Invalid { line_number, problem: :not_a_region }
    if region.label == "[rollup]" { fail Invalid { line_number, problem: :rollup } }
    if @draft.take() is some(previous) { @append(previous) }
    @draft = Draft { line_number, region }
  }
}

// The kernel ends every line. Without that, only an amount's unit shows that a line is whole.
fn ends_mid_line(text: [u8]) -> Bool {
  tail = text[(text.find_last('\n') else -1) + 1..].trim()
  not tail.is_empty() and not tail.ends_with(" kB")
}

fn cut_word(line: [u8]) -> ([u8], [u8]) {
  claim result.0 == rules.first_word(line) and result.1 == rules.after_word(line)

  end = line.find_where(byte => byte.is_space()) else line.size
  (line[..end], line[end..].trim_start())
}

// Reads a line such as "7f00-8f00 rw-p 00000000 00:00 0   [heap]".
pub fn parse_heading(line: [u8]) -> Region? {
  claim if result is some(region) {
    rules.is_heading_of(line, region) and region.flags.is_empty()
  }

  (range, after_range) = cut_word(line)
  (permissions, after_permissions) = cut_word(after_range)
  (offset, after_offset) = cut_word(after_permissions)
  (device, after_device) = cut_word(after_offset)
  (inode, label) = cut_word(after_device)
  if not is_hex(offset) or not device.has(':') or inode.to_u64() is none { return none }

  (low, high) = range.cut('-')
  start = try parse_address(low)
  end = try parse_address(try high)
  if start >= end { return none }

  Region { start, end, permissions: try parse_permissions(permissions), label: label.utf8_lossy() }
}

fn is_hex(word: [u8]) -> Bool {
  not word.is_empty() and word.all(byte => byte.to_digit(16) is not none)
}

// Pages are at least 4 KiB, so an address is a page number followed by three zeros.
fn parse_address(word: [u8]) -> Kib? {
  page = try (try word.strip_suffix("000")).parse_digits(16)
  Kib.of(try page.checked_mul(4))
}

fn parse_permissions(word: [u8]) -> Permissions? {
  ['r' | '-', 'w' | '-', 'x' | '-', 'p' | 's'] = word else return none
  [word[0], word[1], word[2], word[3]]
}

// Kernels keep adding fields, so those that aren't needed are skipped.
fn Draft.add_field(edit self, key: [u8], value: [u8], line: ProofOnly<[u8]>) {
  proved require key == rules.first_word(line), value == rules.after_word(line)
  claim every section: Section {
    if succeeds and (old self).is_from(section) {
      @is_from(Section { heading: section.heading, fields: section.fields + [line] })
    }
  }

  if key == "VmFlags:".bytes {
    if @has_flags { fail Problem.repeated }
    @has_flags = true
    @region.flags = parse_flags(value)
  } else if Amount.all.first_where(amount => amount.key.bytes == key) is some(amount) {
    if @amounts[Int(amount)] is not none { fail Problem.repeated }
    @amounts[Int(amount)] = parse_amount(value) else fail Problem.bad_amount
  }
}

fn parse_flags(value: [u8]) -> List<Text> {
  claim result == rules.flags_in(value)

  var flags = List<Text>()
  for word in value.words() { flags.push(word.utf8_lossy()) }

  flags
}

fn parse_amount(value: [u8]) -> Kib? {
  Kib.of(try (try value.strip_suffix(" kB")).parse_digits(10))
}

fn Draft.amount(self, amount: Amount) -> Kib? { @amounts[Int(amount)] }

fn Draft.finish(self) -> Region {
  claim every section: Section {
    if succeeds and @is_from(section) {
      rules.describes(section, result) and rules.is_sound(section, result)
    }
  }

  rss = @amount(:rss) else fail Problem.not_detailed
  swap = @amount(:swap) else fail Problem.not_detailed
  resident = rss + (@amount(:shared_hugetlb) else 0) + (@amount(:private_hugetlb) else 0)
  size = @region.size()
  if @amount(:size) is some(stated) and stated != size and not @hides_guard_page(stated - size) {
    fail Problem.wrong_size
  }

  // In a private mapping of shared memory, the kernel can count a page twice: the process's copy as
  // resident or swapped, and the original as swapped. Where that shows, the page counts once.
  has_copies = @region.permissions[3] == 'p' and @region.label.starts_with("/")
  most_swap = if has_copies { 2 * size - resident } else { size }
  if resident > size or swap > most_swap { fail Problem.overfull }

  Region { ..@region, resident, swapped: min(swap, size - resident) }
}

// Before 4.12, Linux counted a growing stack's guard page in its Size, but not in its addresses.
fn Draft.hides_guard_page(self, excess: Int) -> Bool {
  grows_down = if @has_flags {
    @region.flags.has("gd")
  } else {
    labels.is_main_stack(@region.label)
  }

  grows_down and excess is 4 | 16 | 64
}

fn Draft.has_same_lines(self, other: Draft) -> Bool {
  claim every mine: Section, theirs: Section {
    if result and @is_from(mine) and other.is_from(theirs) { rules.are_alike(mine, theirs) }
  }

  @has_flags == other.has_flags
    and every i in 0..@amounts.size { (@amounts[i] is none) == (other.amounts[i] is none) }
}

fn Progress.append(edit self, draft: Draft) {
  claim if succeeds { @regions.size == old @regions.size + 1 }
  claim every sections: [Section] {
    if succeeds
        and (old self).has_finished(sections)
        and sections.get(old @regions.size) is some(section)
        and draft.is_from(section) {
      @has_finished(sections)
    }
  }

  line_number = draft.line_number
  region = draft.finish() catch problem { fail Invalid { line_number, problem } }
  if @regions.last() is some(previous) and region.start < previous.end {
    fail Invalid { line_number, problem: :out_of_order }
  }

  if @first is none { @first = draft }
  if @first is some(model) and not draft.has_same_lines(model) {
    fail Invalid { line_number, problem: :uneven }
  }

  @regions.push(region)
}
