const sample = """
  00400000-00402000 r-xp 00000000 fe:00 247026        /opt/laser/my program (deleted)
  Size:                  8 kB
  Rss:                   8 kB
  Swap:                  0 kB
  THPeligible:           0
  VmFlags: rd ex mr
  7f0000000000-7f0000100000 rw-p 00000000 00:00 0
  Rss:                  12 kB
  Swap:                 40 kB
  SwapPss:              20 kB
  ffffffffff600000-ffffffffff601000 --xp 00000000 00:00 0   [vsyscall]
  Rss:                   0 kB
  Swap:                  0 kB
  """

const heading = "00001000-00009000 rw-p 00000000 00:00 0\n"

test "reads addresses, labels, flags and amounts" {
  [program, buffer, vsyscall] = parse(sample) else panic("expected three regions")
  expect program == Region {
    start: 4096,
    end: 4104,
    permissions: ['r', '-', 'x', 'p'],
    label: "/opt/laser/my program (deleted)",
    flags: ["rd", "ex", "mr"],
    resident: 8,
  }

  expect (buffer.size(), buffer.resident, buffer.swapped, buffer.label) == (1024, 12, 40, "")
  expect memory.address_text(vsyscall.start) == "ffffffffff600000"
  expect parse(sample.replace("\n", "\r\n")) == parse(sample)
}

test "hugetlb pages are resident" {
  text = "{heading}Rss: 0 kB\nShared_Hugetlb: 8 kB\nPrivate_Hugetlb: 16 kB\nSwap: 0 kB"
  expect parse(text)[0].resident == 24
}

test "a page that's both resident and swapped counts once" {
  region = parse("{heading}Rss: 24 kB\nSwap: 32 kB")[0]
  expect (region.resident, region.swapped) == (24, 8)
}

test "a label needn't be UTF-8" {
  text = concat(["1000-2000 r--p 0 08:01 7 /caf", [u8(0xe9)], "\nRss: 0 kB\nSwap: 0 kB"])
  expect parse(text)[0].label == "/caf\u{fffd}"
}

fn refusal(text: Str) -> (Int, Problem)? {
  _ = parse(text) catch e { return (e.line_number, e.problem) }
  none
}

test refusal {
  "hello"                                      => (1, :not_a_region)
  "Rss: 4 kB"                                  => (1, :not_a_region)
  "2000-1000 rw-p 0 00:00 0"                   => (1, :not_a_region)
  "1000-2001 rw-p 0 00:00 0"                   => (1, :not_a_region)
  "1000-2000 rwzp 0 00:00 0"                   => (1, :not_a_region)
  "1000-20000000000000000 rw-p 0 00:00 0"      => (1, :not_a_region)
  "1000-2000 ---p 0 00:00 0 [rollup]"          => (1, :rollup)
  "{heading}{heading}"                         => (1, :not_detailed)
  "{heading}Rss: 4 kB"                         => (1, :not_detailed)
  "{heading}Rss: 4 kB\nSwap: 1"                => (3, :bad_amount)
  "{heading}Rss: -4 kB"                        => (2, :bad_amount)
  "{heading}Rss: 4 kB\nRss: 4 kB"              => (3, :repeated)
  "{heading}Rss: 36 kB\nSwap: 0 kB"            => (1, :overfull)
  "{heading}Rss: 0 kB\nSwap: 36 kB"            => (1, :overfull)
  "{heading}Rss: 0 kB\nSwap: 0 kB\n".repeat(2) => (4, :out_of_order)
}
