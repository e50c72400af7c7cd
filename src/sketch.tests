// Builds memory maps for tests from short sketches.
import ./memory { Region }

// Where a sketch begins unless it says otherwise. This isn't aligned to more than a page.
const default_start = 0x1f_c000_0004

// Each part of a sketch, between commas, is a region that touches the one before, as in
// "rw-p 8192 rss=8 swap=4 flag=nh label=[heap]", or "gap 64", or "at 65536". Numbers are in KiB.
pub fn sketch(text: Str) -> List<Region> {
  var regions = List<Region>(), address = default_start
  for part in text.split(',') {
    words = part.words().list()
    size = number(words[1])
    match words[0] {
      "at" => address = size
      "gap" => address += size
      else => {
        regions.push(region_from(words, address, size))
        address += size
      }
    }
  }

  regions
}

fn number(text: Str) -> Int { text.to_int() else panic("a sketch has a bad number") }

fn region_from(words: [Str], start: Int, size: Int) -> Region {
  letters = words[0].bytes
  permissions = [letters[0], letters[1], letters[2], letters[3]]
  var region = Region { start, end: start + size, permissions }
  for word in words[2..] {
    match word.cut('=') {
      ("rss", some(value)) => region.resident = number(value)
      ("swap", some(value)) => region.swapped = number(value)
      ("flag", some(value)) => region.flags.push(value)
      ("label", some(value)) => region.label = value
      else => panic("a sketch has a bad word")
    }
  }

  region
}

// Writes the sketch as the kernel would.
pub fn smaps_text(text: Str) -> Text { write(sketch(text)) }

pub fn write(regions: [Region]) -> Text {
  var output = ""
  for region in regions {
    range = "{memory.address_text(region.start)}-{memory.address_text(region.end)}"
    output.add("{range} {region.permissions.utf8_lossy()} 00000000 00:00 0    {region.label}\n")
    output.add("Size: {region.size()} kB\nRss: {region.resident} kB\nSwap: {region.swapped} kB\n")
    output.add("VmFlags: {region.flags.join(" ")}\n")
  }

  output
}
