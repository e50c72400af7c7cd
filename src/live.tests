import system { FakeDisk }
import ./sketch { smaps_text }

with Fs, Disk, FileInfo, FileControl = FakeDisk.new()

fn status(thread_count: Int) -> Text { "Name:\tlaser\nVmSize:\t  8 kB\nThreads:\t{thread_count}\n" }

fn good_map() -> Text { smaps_text("rw-p 8 rss=4") }

// The second region has grown over the first.
fn torn_map() -> Text { smaps_text("rw-p 4") + good_map() }

// Sets the three files that an attempt reads first. The map also has to be there to open.
fn next_read(before: Str, map: Str, after: Str) {
  Fs.files["/proc/7/smaps"] = good_map().bytes
  for text in [before, map, after] { Fs.read.answer_next(:ok(copy text.bytes)) }
}

// Sets those, with the map's own size, and a second look that agrees.
fn next_attempt(before: Str, map: Str, after: Str) {
  size = "{(smaps.parse(map) catch _ { [] }).sum(region => region.size())} kB"
  next_read(before.replace("8 kB", size), map, after.replace("8 kB", size))
  Fs.read.answer_next(:ok(sketch.as_plain_map(map).into_bytes()))
}

test "reads again if the map was torn or the threads changed" {
  next_attempt(status(2), torn_map(), status(2))
  next_attempt(status(2), good_map(), status(3))
  next_attempt(status(6), good_map(), status(5))
  next_attempt(status(4), good_map(), status(4))
  found = snapshot(7)
  expect (found.regions.size, found.thread_count, found.is_steady) == (1, 4, true)
}

test "reads again if a stack grew between its addresses and its Size" {
  next_attempt(status(2), good_map().replace("Size: 8", "Size: 12"), status(2))
  next_attempt(status(2), "", status(2))
  next_attempt(status(2), good_map(), status(2))
  expect snapshot(7).regions.size == 1
}

test "if the threads never settle, says so, and still gives the map" {
  for _ in 0..max_attempts { next_attempt(status(2), good_map(), status(3)) }
  found = snapshot(7)
  expect (found.regions.size, found.thread_count, found.is_steady) == (1, 3, false)
}

test "the text and the count are from the read that was accepted, even if it wasn't the last" {
  next_attempt(status(2), map_of(1), status(3))
  next_attempt(status(3), map_of(2), status(4))
  for _ in 2..max_attempts { next_attempt(status(5), torn_map(), status(5)) }
  found = snapshot(7)
  expect found.text == map_of(2).bytes and found.thread_count == 4
}

test "never uses a torn map" {
  for _ in 0..max_attempts { next_attempt(status(2), torn_map(), status(2)) }
  expect snapshot(7) fails :kept_changing
}

test "never uses the map of a process that exited while it was read" {
  next_read(status(2), good_map(), "Name:\tlaser\nState:\tZ (zombie)\nThreads:\t1\n")
  expect snapshot(7) fails :no_memory
}

test "tells a refusal from a missing process" {
  expect snapshot(7) fails :no_process
  Fs.read.answer_next(:failed(:denied))
  expect snapshot(7) fails :denied
}

test "refuses files that aren't as the kernel writes them" {
  next_attempt(status(2), "oops", status(2))
  expect snapshot(7) fails :unreadable("smaps: line 1: expected a region, as in /proc/PID/smaps")
  Fs.read.answer_next(:ok(copy "VmSize:\t8 kB\n".bytes))
  expect snapshot(7) fails :unreadable("status: there's no thread count")
}

type Fate = undisturbed | torn | replaced
type RegionCount = Int where 0 <= it <= 4
data Turn { fate: Fate, regions_read: RegionCount }
type Turns = List<Turn> where it.size < max_attempts

fn map_of(region_count: Int) -> Text {
  smaps_text("at 4096" + ", rw-p 8 rss=4".repeat(region_count))
}

// Once a program is replaced, Linux ends its map between two regions, and a file that was opened on
// that map reads as empty.
test "whatever befalls the earlier reads, the map that's used is a whole one" (turns: Turns) {
  for turn in turns + [Turn { fate: :undisturbed, regions_read: 0 }] {
    map = match turn.fate {
      :undisturbed => map_of(5)
      :torn => map_of(turn.regions_read + 1) + map_of(5)
      :replaced => map_of(turn.regions_read)
    }

    if turn.fate is :replaced {
      next_read(status(2), map, status(2))
    } else {
      next_attempt(status(2), map, status(2))
    }

    Disk.read_at.answer_next(:ok(if turn.fate is :replaced { 0 } else { 1 }))
  }

  expect snapshot(7).regions == smaps.parse(map_of(5))
}

test "after an exec, the new program is given time to load" {
  next_read(status(2), good_map(), status(2))
  next_attempt(status(2), good_map(), status(2))
  Disk.read_at.answer_next(:ok(0))
  started = Clock.monotonic()
  expect snapshot(7).regions.size == 1
  expect Clock.monotonic() - started >= 100ms
}

test "it's given that time too if the exec came during the second look" {
  next_read(status(2), map_of(3), status(2))
  Fs.read.answer_next(:ok([]))
  next_attempt(status(2), good_map(), status(2))
  for size in [1, 0] { Disk.read_at.answer_next(:ok(size)) }
  started = Clock.monotonic()
  expect snapshot(7).regions.size == 1
  expect Clock.monotonic() - started >= 100ms
}

test "only addresses have to hold still" {
  next_read(status(2), good_map(), status(2))
  Fs.read.answer_next(:ok(sketch.as_plain_map(smaps_text("r--p 8 label=[heap]")).into_bytes()))
  expect snapshot(7).held_still
}

test "a still process whose size is counted differently is trusted" {
  odd = status(2).replace("8 kB", each("12 kB", "many"))
  next_read(odd, good_map(), odd)
  Fs.files["/proc/7/maps"] = sketch.as_plain_map(good_map()).bytes
  expect snapshot(7).held_still
}

test "one more look is enough if the regions add up, without the kernel's own page" {
  map = smaps_text("rw-p 8, gap 4, --xp 4 label=[vsyscall]")
  next_read(status(2), map, status(2))
  Fs.read.answer_next(:ok(sketch.as_plain_map(map).into_bytes()))
  expect snapshot(7).held_still
}

test "a process that exits before the second look isn't refused" {
  next_read(status(2), good_map(), status(2))
  found = snapshot(7)
  expect (found.regions.size, found.held_still) == (1, false)
}
