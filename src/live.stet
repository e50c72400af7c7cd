// Reads a running process's map and thread count from /proc, without stopping the process.
import io
import tasks
import ./memory { Region }
import ./smaps
import ./threads

// The kernel writes a map a few regions at a time, so a busy process can change it partway through.
const max_attempts = 10

// An exec takes some milliseconds to free a large map, and until then the new one is all but empty.
const time_for_exec = 100ms

// How many more looks have to agree with a map whose regions don't add up to the process's size.
// A buffer that moved without a pause spoiled up to 21 in a row.
const extra_looks = 60

pub type Pid = Int where 1 <= it <= 1 << 22  // Linux has no more ids than this.

pub data Snapshot {
  text: List<u8>,  // The map as the kernel wrote it.
  regions: List<Region>,
  thread_count: threads.Count,
  // The thread count was the same before and after the map was read.
  threads_held_still: Bool,
  // A second look found regions at just the same addresses. If they don't add up to the process's
  // size, so did each of the 60 `extra_looks`.
  regions_held_still: Bool,
}

pub type Failure = no_process | denied | no_memory | kept_changing | unreadable(Text)

pub fn snapshot(pid: Pid) -> Snapshot {
  // The text and the regions come from one whole read that wasn't refused.
  claim if succeeds {
    any smaps.parse(text) returned parsed { text == result.text and parsed == result.regions }
  }

  claim if succeeds { memory.is_in_order(result.regions) }

  // They only count as having held still if the plain map had their addresses.
  claim if succeeds and result.regions_held_still {
    any has_same_addresses(_, compared) returned true { compared == result.regions }
  }

  var best: Snapshot? = none
  for _ in 0..max_attempts {
    // A process that exits after a whole read still gets its report.
    outcome = read_once(pid) catch failure { return best else fail failure }
    attempt = outcome else continue
    if attempt.regions_held_still and attempt.threads_held_still { return attempt }
    if best is some(earlier) and earlier.trust() > attempt.trust() { continue }
    best = attempt
  }

  best else fail Failure.kept_changing
}

// Regions that moved can spoil the amounts, which matter more than the thread count.
fn Snapshot.trust(self) -> (Bool, Bool) { (@regions_held_still, @threads_held_still) }

// Makes one attempt. Returns none if that gave no whole map: if an exec cut it short, or if it's
// empty or torn, as `parse_whole` finds.
fn read_once(pid: Pid) -> Snapshot? {
  files = read_files(pid)

  // If the process exits or execs, its map just ends early.
  was_cut = wait_out_exec(files.open_map) catch e { fail failure_from(e) }
  if was_cut { return none }

  // This comes before parsing, so that regions have less time to move.
  second_look = look_again(pid)
  regions = try parse_whole(files.text)
  regions_held_still = has_same_addresses(second_look, regions)
    and (files.agree_on_size(regions) or extra_looks_agree(pid, regions))

  // An exec may be why the looks differ, and then the next attempt has to wait for it too.
  if not regions_held_still {
    _ = wait_out_exec(files.open_map) catch _ { let_program_load() }
  }

  Snapshot {
    text: files.text,
    regions,
    thread_count: files.after.thread_count,
    threads_held_still: files.after.thread_count == files.before.thread_count,
    regions_held_still,
  }
}

// The detailed map's text, between two readings of the status.
type Files {
  before: Status,
  open_map: io.File,  // This was opened before the text was read.
  text: List<u8>,
  after: Status,
}

fn read_files(pid: Pid) -> Files {
  path: Path = "/proc/{pid}/smaps"
  before = read_status(pid)
  open_map = io.open(path) catch e { fail failure_from(e) }
  text = read_file(path)
  Files { before, open_map, text, after: read_status(pid) }
}

// Returns true, after a wait, if the process has called exec or exited since its map was opened. An
// open map stays tied to the address space that it was opened on, and reads as empty once that's
// gone.
fn wait_out_exec(open_map: io.File) -> Bool {
  is_gone = open_map.read_exact(0, 1) is none
  if is_gone { let_program_load() }
  is_gone
}

fn let_program_load() { _ = tasks.sleep(time_for_exec) }

// Returns none if the map is empty, or if regions overlap or a Size is off, as when they're resized
// during the read. Another attempt may mend those, but no other damage.
fn parse_whole(text: [u8]) -> List<Region>? {
  regions = smaps.parse(text) catch e {
    if e.problem is :out_of_order | :wrong_size { return none }
    fail Failure.unreadable("smaps: line {e.line_number}: {e.problem.message}")
  }

  if regions.is_empty() { none } else { regions }
}

// Fast moves fall into step with a reader, and spoil one look after another in the same way. The
// process's size gives that away, but some kernels count it differently, so it only casts doubt.
fn Files.agree_on_size(self, regions: [Region]) -> Bool {
  // The kernel leaves its own page of system calls out of a process's size.
  size = regions.sum(region => if region.label == "[vsyscall]" { 0 } else { region.size() })
  @before.size == size and @after.size == size
}

// The plain map takes a tenth of the time, so a move that spoiled the first look is far less likely
// to spoil this one too. If it can't be had, it's empty, and confirms nothing.
fn look_again(pid: Pid) -> List<u8> {
  io.read("/proc/{pid}/maps") catch _ { [] }
}

// The pauses put the looks out of step with any moves.
fn extra_looks_agree(pid: Pid, regions: [Region]) -> Bool {
  for _ in 0..extra_looks {
    _ = tasks.sleep(1ms)
    if not has_same_addresses(look_again(pid), regions) { return false }
  }

  true
}

fn has_same_addresses(plain_map: [u8], regions: [Region]) -> Bool {
  lines = plain_map.trim().split('\n').list()
  lines.size == regions.size and every at, region in regions {
    smaps.parse_heading(lines[at]) is some(again)
      and again.start == region.start
      and again.end == region.end
  }
}

// The size is that of all the regions, in KiB.
data Status { size: Int?, thread_count: threads.Count }

fn read_status(pid: Pid) -> Status {
  status = read_file("/proc/{pid}/status")
  size = field(status, "VmSize:") else fail Failure.no_memory
  if field(status, "Threads:")?.to_int() is some(number)
      and threads.Count.of(number) is some(count) {
    return Status { size: size.strip_suffix(" kB")?.to_int(), thread_count: count }
  }

  fail Failure.unreadable("status: there's no thread count")
}

fn field(status: [u8], key: Str) -> [u8]? {
  for line in status.split('\n') {
    if line.strip_prefix(key) is some(value) { return value.trim() }
  }

  none
}

fn read_file(path: Path) -> List<u8> {
  io.read(path) catch e { fail failure_from(e) }
}

fn failure_from(error: io.Error) -> Failure {
  match error.reason {
    :missing => :no_process
    :denied => :denied
    else => :unreadable(error.unquoted())
  }
}
