// Maps and messages that the tests of several features use.

// This is a map's text, and the others are sketches.
pub const tiny_map = "00001000-00009000 rw-p 00000000 00:00 0\nRss: 4 kB\nSwap: 8 kB\n"

// The first stack is clear. The second has merged with a buffer, as on an older kernel.
pub const doubtful_map =
  "---p 4, rw-p 8192 rss=8, ---p 4, rw-p 8500 rss=316, gap 64, rw-p 132 rss=12 label=[stack]"

// Ends a sketch with a main stack, where Linux would put it.
pub const stack_at_top = "at {0x7ffc00000000 / 1024}, rw-p 132 rss=12 label=[stack]"

pub const may_be_cut =
  "anonmap: the map has no [stack], so it may be cut short and its totals too low\n"

pub const csv_heading = "purpose,source,regions,mapped_kib,reserved_kib,resident_kib,swapped_kib\n"
