import ./fake_process { Attempt, FakeProcess, disk_with_proc, fake_pid }
import ./sketch { smaps_text }

with Fs, Disk, FileInfo, FileControl = disk_with_proc()

fn good_map() -> Text { smaps_text("rw-p 8 rss=4") }

// The second region has grown over the first.
fn torn_map() -> Text { smaps_text("rw-p 4") + good_map() }

fn map_of(region_count: Int) -> Text {
  smaps_text("at 4096" + ", rw-p 8 rss=4".repeat(region_count))
}

fn snapshot_of(take process: FakeProcess) -> Snapshot {
  with Fs = take process { snapshot(fake_pid) }
}

// The process exits after these attempts.
fn snapshot_after(attempts: [Attempt]) -> Snapshot { snapshot_of(FakeProcess(attempts)) }

test "reads again if the map was torn or the threads changed" {
  found = snapshot_after([
    Attempt { map: torn_map() },
    Attempt { map: good_map(), threads: (2, 3) },
    Attempt { map: good_map(), threads: (6, 5) },
    Attempt { map: good_map(), threads: (4, 4) },
  ])
  expect (found.regions.size, found.thread_count, found.threads_held_still) == (1, 4, true)
}

test "reads again if a stack grew between its addresses and its Size" {
  maps = [good_map().replace("Size: 8", "Size: 12"), "", good_map()]
  expect snapshot_after(maps.map(map => Attempt { map })).regions.size == 1
}

test "if the threads never settle, says so, and still gives the map" {
  found = snapshot_after(List.filled(max_attempts, Attempt { map: good_map(), threads: (2, 3) }))
  expect (found.regions.size, found.thread_count, found.threads_held_still) == (1, 3, false)
}

test "the text and the count are from the read that was accepted, even if it wasn't the last" {
  var attempts: List<Attempt> = [
    Attempt { map: map_of(1), threads: (2, 3) },
    Attempt { map: map_of(2), threads: (3, 4) },
  ]
  attempts.grow_to(max_attempts, Attempt { map: torn_map(), threads: (5, 5) })
  found = snapshot_after(attempts)
  expect found.text == map_of(2).bytes and found.thread_count == 4
}

test "never uses a torn map" {
  expect snapshot_after(List.filled(max_attempts, Attempt { map: torn_map() })) fails :kept_changing
}

test "never uses the map of a process that exited while it was read" {
  var process = FakeProcess([Attempt { map: good_map() }])
  process.statuses[1] = "Name:\tlaser\nState:\tZ (zombie)\nThreads:\t1\n"
  expect snapshot_of(process) fails :no_memory
}

test "tells a refusal from a missing process" {
  expect snapshot(fake_pid) fails :no_process
  Fs.read.answer_next(:failed(:denied))
  expect snapshot(fake_pid) fails :denied
}

test "refuses files that aren't as the kernel writes them" {
  expect snapshot_after([Attempt { map: "oops" }]) fails :unreadable(
    "smaps: line 1: expected a region, as in /proc/PID/smaps"
  )
  expect snapshot_of(FakeProcess { statuses: ["VmSize:\t8 kB\n"] }) fails :unreadable(
    "status: there's no thread count"
  )
}

type Fate = undisturbed | torn | replaced
type RegionCount = Int where 0 <= it <= 4
data Turn { fate: Fate, regions_read: RegionCount }
type Turns = List<Turn> where it.size < max_attempts

// Once a program is replaced, Linux ends its map between two regions.
fn cut_by_exec(map: Str) -> Attempt { Attempt { map, later_looks: [], ends_in_exec: true } }

test "whatever befalls the earlier reads, the map that's used is a whole one" (turns: Turns) {
  attempts = turns.map(turn => match turn.fate {
    :undisturbed => Attempt { map: map_of(5) }
    :torn => Attempt { map: map_of(turn.regions_read + 1) + map_of(5) }
    :replaced => cut_by_exec(map_of(turn.regions_read))
  })

  expect snapshot_after(attempts + [Attempt { map: map_of(5) }]).regions == smaps.parse(map_of(5))
}

test "after an exec, the new program is given time to load" {
  started = Clock.monotonic()
  expect snapshot_after([cut_by_exec(good_map()), Attempt { map: good_map() }]).regions.size == 1
  expect Clock.monotonic() - started >= 100ms
}

test "it's given that time too if the exec came during the second look" {
  replaced = Attempt { map: map_of(3), later_looks: [""], ends_in_exec: true }
  started = Clock.monotonic()
  expect snapshot_after([replaced, Attempt { map: good_map() }]).regions.size == 1
  expect Clock.monotonic() - started >= 100ms
}

test "only addresses have to hold still" {
  changed = smaps_text("r--p 8 label=[heap]")
  expect snapshot_after([Attempt { map: good_map(), later_looks: [changed] }]).regions_held_still
}

test "a still process whose size is counted differently is trusted" {
  size = each("12 kB", "many")
  later_looks = List.filled(1 + extra_looks, good_map())
  expect snapshot_after([Attempt { map: good_map(), size, later_looks }]).regions_held_still
}

test "one more look is enough if the regions add up, without the kernel's own page" {
  map = smaps_text("rw-p 8, gap 4, --xp 4 label=[vsyscall]")
  expect snapshot_after([Attempt { map, size: "8 kB" }]).regions_held_still
}

test "a process that exits before the second look isn't refused" {
  found = snapshot_after([Attempt { map: good_map(), later_looks: [] }])
  expect (found.regions.size, found.regions_held_still) == (1, false)
}
