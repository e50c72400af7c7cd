import ./sketch { smaps_text }

const sample = """
  00400000-00402000 r-xp 00000000 fe:00 247026        /opt/laser/my program (deleted)
  Size:                  8 kB
  Rss:                   8 kB
  Swap:                  0 kB
  THPeligible:           0
  VmFlags: rd ex mr
  7f0000000000-7f0000100000 rw-p 00000000 00:00 0
  Size:               1024 kB
  Rss:                  12 kB
  Swap:                 40 kB
  SwapPss:              20 kB
  VmFlags: rd wr
  ffffffffff600000-ffffffffff601000 --xp 00000000 00:00 0   [vsyscall]
  Size:                  4 kB
  Rss:                   0 kB
  Swap:                  0 kB
  VmFlags: ex

  """

const heading = "00001000-00009000 rw-p 00000000 00:00 0\n"

test "reads addresses, labels, flags and amounts" {
  [program, buffer, vsyscall] = parse(sample) else panic("expected three regions")
  expect program == Region {
    start: 4096,
    end: 4104,
    permissions: ['r', '-', 'x', 'p'],
    label: "/opt/laser/my program (deleted)",
    flags: ["rd", "ex", "mr"],
    resident: 8,
  }

  expect (buffer.size(), buffer.resident, buffer.swapped, buffer.label) == (1024, 12, 40, "")
  expect memory.address_text(vsyscall.start) == "ffffffffff600000"
  expect parse(sample.replace("\n", "\r\n")) == parse(sample)
}

test "hugetlb pages are resident" {
  text = "{heading}Rss: 0 kB\nShared_Hugetlb: 8 kB\nPrivate_Hugetlb: 16 kB\nSwap: 0 kB"
  expect parse(text)[0].resident == 24
}

test "a page that's both resident and swapped counts once" {
  region = parse("{heading}Rss: 24 kB\nSwap: 32 kB")[0]
  expect (region.resident, region.swapped) == (24, 8)
}

// A program that runs from tmpfs has such a region, where the loader wrote and then took away `w`.
test "a page that's swapped twice over counts once" {
  region = parse("1000-9000 r--p 0 00:19 7 /tmp/laser\nRss: 0 kB\nSwap: 64 kB")[0]
  expect (region.resident, region.swapped) == (0, 32)
}

type Place = nowhere | in_memory | in_swap
data SharedPage { original: Place, own_copy: Place }
type SharedPages = List<SharedPage> where it.size >= 1

// For a read-only region, Linux adds in every swapped original, even one that has been copied.
test "a private mapping of shared memory is accepted, wherever its pages are" (pages: SharedPages) {
  rss = 4 * pages.count(page => {
    page.own_copy is :in_memory or (page.own_copy is :nowhere and page.original is :in_memory)
  })

  swap = 4 * pages.sum(page => Int(page.original is :in_swap) + Int(page.own_copy is :in_swap))
  range = "1000-{memory.address_text(4 + 4 * pages.size)}"
  region = parse("{range} r--p 0 00:19 7 /tmp/laser\nRss: {rss} kB\nSwap: {swap} kB")[0]
  expect (region.resident, region.in_use()) == (rss, min(rss + swap, 4 * pages.size))
}

test "more swap than copies can explain is refused" {
  expect refusal("1000-9000 r--p 0 00:19 7 /tmp/laser\nRss: 4 kB\nSwap: 64 kB") == (1, :overfull)
  expect refusal("1000-9000 r--s 0 00:19 7 /tmp/laser\nRss: 0 kB\nSwap: 36 kB") == (1, :overfull)
}

test "a label needn't be UTF-8" {
  text = concat(["1000-2000 r--p 0 08:01 7 /caf", [u8(0xe9)], "\nRss: 0 kB\nSwap: 0 kB"])
  expect parse(text)[0].label == "/caf\u{fffd}"
}

fn refusal(text: Str) -> (Int, Problem)? {
  _ = parse(text) catch e { return (e.line_number, e.problem) }
  none
}

test refusal {
  "hello"                                      => (1, :not_a_region)
  "Rss: 4 kB"                                  => (1, :not_a_region)
  "2000-1000 rw-p 0 00:00 0"                   => (1, :not_a_region)
  "1000-2001 rw-p 0 00:00 0"                   => (1, :not_a_region)
  "1000-2000 rwzp 0 00:00 0"                   => (1, :not_a_region)
  "1000-20000000000000000 rw-p 0 00:00 0"      => (1, :not_a_region)
  "1000-2000 ---p 0 00:00 0 [rollup]"          => (1, :rollup)
  "{heading}{heading}"                         => (1, :not_detailed)
  "{heading}Rss: 4 kB"                         => (1, :not_detailed)
  "{heading}Rss: 4 kB\nSwap: 1"                => (3, :bad_amount)
  "{heading}Rss: -4 kB"                        => (2, :bad_amount)
  "{heading}Rss: 4 kB\nRss: 4 kB"              => (3, :repeated)
  "{heading}Rss: 36 kB\nSwap: 0 kB"            => (1, :overfull)
  "{heading}Rss: 0 kB\nSwap: 36 kB"            => (1, :overfull)
  "{heading}Rss: 0 kB\nSwap: 0 kB\n".repeat(2) => (4, :out_of_order)
}

const amounts = "Rss: 0 kB\nSwap: 0 kB\n"
const next_heading = "00009000-0000a000 rw-p 00000000 00:00 0\n"

test "refuses lines that contradict each other" {
  expect refusal("{heading}Size: {each(0, 28, 36)} kB\n{amounts}") == (1, :wrong_size)
  expect refusal("{heading}Size: 32 kB\nSize: 32 kB\n{amounts}") == (3, :repeated)
  expect refusal("{heading}{amounts}VmFlags:{each("", " rd")}\nVmFlags: rd\n") == (5, :repeated)
}

test "refuses a map in which only some regions have a line" {
  line = each("VmFlags: rd\n", "Shared_Hugetlb: 0 kB\n", "Private_Hugetlb: 0 kB\n")
  expect refusal("{heading}{amounts}{line}{next_heading}{amounts}") == (5, :uneven)
  expect refusal("{heading}{amounts}{next_heading}{amounts}{line}") == (4, :uneven)
  expect refusal("{heading}{amounts}{line}{next_heading}{amounts}{line}") is none
}

test "refuses a last line that may have lost its end" {
  expect refusal("{heading}{amounts}{each("VmFlags: rd", "VmFlags: rd ", "SwapPss:  1")}")
    == (4, :unfinished)
}

test "an old kernel's stack may have one more page in its Size" {
  stack = "00001000-00022000 rw-p 00000000 00:00 0 [stack]\n{amounts}"
  flags = each("", "VmFlags: rd wr gd\n")
  expect parse("{stack}Size: {each(136, 148, 196)} kB\n{flags}")[0].size() == 132
  expect refusal("{stack}Size: {each(128, 140)} kB\n{flags}") == (1, :wrong_size)
  expect refusal("{stack}Size: 136 kB\nVmFlags: rd wr\n") == (1, :wrong_size)
}

fn three_regions() -> Text {
  smaps_text("r--p 4 label=/bin/laser, rw-p 8 rss=4 flag=nh flag=nr, rw-p 12 swap=4 flag=gd")
    .replace("VmFlags", "SwapPss: 0 kB\nLocked: 0 kB\nVmFlags")
}

// Until the first region is whole, there's nothing to show which lines the kernel writes.
test "a map that's cut at any byte is refused, unless the cut is between regions" {
  text = three_regions()
  whole = parse(text)
  first_size = text.lines()[..7].sum(line => line.size + 1)
  var accepted = List<List<Region>>()
  for size in first_size..=text.size {
    if refusal(text[..size]) is none { accepted.push(parse(text[..size])) }
  }

  expect accepted == [copy whole[..1], copy whole[..2], whole]
}

test "a line that's lost or doubled is refused, unless it's one that isn't read" {
  text = three_regions()
  var lines = text.lines()
  at = each(0..21)
  line = lines[at]
  if each(true, false) { lines.insert(at, line) } else { _ = lines.remove(at) }
  damaged = "{lines.join("\n")}\n"
  if line is "SwapPss: 0 kB" | "Locked: 0 kB" {
    expect parse(damaged) == parse(text)
  } else {
    expect refusal(damaged) is not none
  }
}

table Label | text: Str {
  blank     | ""
  stack     | "[stack]"
  deleted   | "/tmp/a b  (deleted)"
  like_key  | "/tmp/Rss: 4 kB"
  colon     | "anon_inode:"
  accented  | "[anon:café]"
}

type Pages = Int where 0 <= it < 1 << 40

data Piece {
  gap: Pages,
  spare: Pages,
  resident: Pages,
  swapped: Pages,
  label: Label,
  is_code: Bool,
}

// The claims on `parse` don't stop it from refusing a good map.
test "a map that's written as the kernel would is accepted, and reads back" (pieces: List<Piece>) {
  var regions = List<Region>(), address = 0
  for piece in pieces {
    start = address + 4 * piece.gap
    address = start + 4 * max(piece.spare + piece.resident + piece.swapped, 1)
    regions.push(Region {
      start,
      end: address,
      permissions: if piece.is_code { ['r', '-', 'x', 's'] } else { ['-', 'w', '-', 'p'] },
      label: piece.label.text,
      flags: if piece.is_code { ["rd", "ex"] } else { [] },
      resident: 4 * piece.resident,
      swapped: 4 * piece.swapped,
    })
  }

  expect parse(sketch.write(regions)) == regions
}
