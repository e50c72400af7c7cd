// Reads a running process's map and thread count from /proc, without stopping the process.
import io
import tasks
import ./memory { Region }
import ./smaps
import ./threads

// The kernel writes a map a few regions at a time, so a busy process can change it partway through.
const max_attempts = 10

// An exec takes some milliseconds to free a large map, and until then the new one is all but empty.
const time_for_exec = 100ms

pub type Pid = Int where 1 <= it <= 1 << 22  // Linux has no more ids than this.

pub data Snapshot {
  text: List<u8>,  // The map as the kernel wrote it.
  regions: List<Region>,
  thread_count: threads.Count,
  is_steady: Bool,  // The thread count was the same before and after the map was read.
}

pub type Failure = no_process | denied | no_memory | kept_changing | unreadable(Text)

pub fn snapshot(pid: Pid) -> Snapshot {
  // The text and the regions come from one whole read that wasn't refused.
  claim if succeeds {
    any smaps.parse(text) returned parsed { text == result.text and parsed == result.regions }
  }

  claim if succeeds { memory.is_in_order(result.regions) }

  var latest: Snapshot? = none
  for _ in 0..max_attempts {
    attempt = read_once(pid) else continue
    if attempt.is_steady { return attempt }
    latest = attempt
  }

  latest else fail Failure.kept_changing
}

// Returns none if the process called exec during the read, or if regions overlap or a Size is off,
// as when they're resized.
fn read_once(pid: Pid) -> Snapshot? {
  path: Path = "/proc/{pid}/smaps"
  count_before = read_thread_count(pid)
  opened_before = io.open(path) catch e { fail failure_from(e) }
  text = read_file(path)
  thread_count = read_thread_count(pid)

  // If the process exits or execs, its map just ends early. But an open map stays tied to the
  // address space that it was opened on, and reads as empty once that's gone.
  first_byte = opened_before.read_exact(0, 1) catch e { fail failure_from(e) }
  if first_byte is none {
    _ = tasks.sleep(time_for_exec)
    return none
  }

  regions = smaps.parse(text) catch e {
    if e.problem is :out_of_order | :wrong_size { return none }
    fail Failure.unreadable("smaps: line {e.line_number}: {e.problem.message}")
  }

  if regions.is_empty() { return none }

  Snapshot { text, regions, thread_count, is_steady: thread_count == count_before }
}

fn read_thread_count(pid: Pid) -> threads.Count {
  status = read_file("/proc/{pid}/status")
  if field(status, "VmSize:") is none { fail Failure.no_memory }
  if field(status, "Threads:")?.to_int() is some(number)
      and threads.Count.of(number) is some(count) {
    return count
  }

  fail Failure.unreadable("status: there's no thread count")
}

fn field(status: [u8], key: Str) -> [u8]? {
  for line in status.split('\n') {
    if line.strip_prefix(key) is some(value) { return value.trim() }
  }

  none
}

fn read_file(path: Path) -> List<u8> {
  io.read(path) catch e { fail failure_from(e) }
}

fn failure_from(error: io.Error) -> Failure {
  match error.reason {
    :missing => :no_process
    :denied => :denied
    else => :unreadable(error.unquoted())
  }
}
