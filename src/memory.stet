// A process's memory map. Addresses and sizes are in KiB, which the kernel's own figures use, and
// in which the whole 64-bit address space fits in an Int.

pub const address_space = 1 << 54

pub type Kib = Int where 0 <= it <= address_space

// The kernel's four letters for a region, such as "rw-p".
pub type Permissions = [u8; 4]

pub data Region {
  start: Kib,
  end: Kib,
  permissions: Permissions,
  label: Text = "",        // The kernel's name for the region, which is empty if it has none.
  flags: List<Text> = [],  // The kernel's two-letter VmFlags.
  resident: Kib = 0,
  swapped: Kib = 0,
} where start < end, resident + swapped <= end - start

pub fn Region.size(self) -> Kib { @end - @start }

pub fn Region.in_use(self) -> Kib { @resident + @swapped }

// What seems only reserved, but may be in use, since the kernel doesn't count a driver's pages.
pub fn Region.reserved_by_drivers(self) -> Kib {
  if @flags.has("pf") or @flags.has("io") { @size() - @in_use() } else { 0 }
}

pub spec fn is_in_order(regions: [Region]) -> Bool {
  every i in 1..regions.size { regions[i - 1].end <= regions[i].start }
}

// Writes an address in bytes, in hexadecimal, as the kernel does.
pub fn address_text(address: Kib) -> Text {
  // The two halves are written apart because the address in bytes may not fit in an Int.
  "{(address / 4).hex(5)}{(address % 4 * 1024).hex(3)}"
}

test address_text {
  0                   => "00000000"
  4096                => "00400000"
  5                   => "00001400"
  0x3f_ffff_ffff_d800 => "ffffffffff600000"
}
