// The one fake of /proc: a process whose files may differ from one read to the next.
import system { At, FakeDisk, Fs }
import server/scenarios { write_file }
import ./smaps

pub const fake_pid = 41

const file_names: List<Text> = ["status", "smaps", "maps"]

// Each read takes the next item of its list. Once that has run out, the process has exited.
pub type FakeProcess {
  pub statuses: List<Text>,
  pub looks: List<Look> = [],
  pub has_called_exec: Bool = false,  // It did so during the latest look.
}

// What a read of either map finds. The plain map has just the headings of this text.
pub data Look { map: Text, ends_in_exec: Bool = false }

// What one attempt to read the process finds. By default, all of it agrees with the map.
pub data Attempt {
  map: Text,
  threads: (Int, Int) = (2, 2),     // The counts before and after the map is read.
  size: Text? = none,               // VmSize, as in "8 kB".
  later_looks: List<Text>? = none,  // These take the place of one second look.
  ends_in_exec: Bool = false,       // It comes during the attempt's last look.
}

pub fn FakeProcess.new(attempts: [Attempt]) -> FakeProcess {
  var statuses = List<Text>(), looks = List<Look>()
  for attempt in attempts {
    size = attempt.size else "{mapped_size(attempt.map)} kB"
    statuses.append([status(size, attempt.threads.0), status(size, attempt.threads.1)])
    looks.push(Look { map: attempt.map })
    for map in attempt.later_looks else [attempt.map] { looks.push(Look { map }) }
    looks[looks.size - 1].ends_in_exec = attempt.ends_in_exec
  }

  FakeProcess { statuses, looks }
}

// The process's name looks like a thread count, and mustn't be taken for one.
pub fn status(size: Str, thread_count: Int) -> Text {
  "Name:\tThreads: 9\nVmSize:\t  {size}\nThreads:\t{thread_count}\n"
}

fn mapped_size(map: Str) -> Int {
  map.lines().sum(line => smaps.parse_heading(line)?.size() else 0)
}

fn FakeProcess.next_text(edit self, name: Str) -> Text? {
  if name == "status" {
    return if @statuses.is_empty() { none } else { @statuses.remove(0) }
  }

  if @looks.is_empty() { return none }

  look = @looks.remove(0)
  @has_called_exec = look.ends_in_exec
  if name == "smaps" { return look.map }
  look.map.lines().filter(line => line.contains(" 00:00 ")).map(line => "{line}\n").join("")
}

// A map is opened as well as read, so there has to be a file for it.
pub fn disk_with_proc() -> FakeDisk {
  var disk = FakeDisk.new()
  disk.files["/proc/{fake_pid}/smaps"] = []
  disk
}

// For a test that calls the code itself. This is provided on top of `disk_with_proc`.
pub FakeProcess is Fs {
  forward begin,
    write,
    list,
    list_with_stat,
    stat_path,
    prefetch,
    mkdir,
    mkdir_above,
    rename,
    remove

  fn read(edit self, at: At, _max_bytes: Int) -> Fs.read {
    :path(path) = at else panic("expected a path")
    name = file_names.first_where(file => "{path}".contains("/proc/{fake_pid}/{file}"))
      else panic("expected a file of the process")
    text = @next_text(name) else return :failed(:missing)

    // After an exec, a map that was already open reads as empty.
    open_map = if @has_called_exec { "" } else { "a map" }
    :done = Fs.write("/proc/{fake_pid}/smaps", open_map) else panic("expected disk_with_proc")
    :ok(text.into_bytes())
  }
}

// For a test that runs main on a simulated machine, where every attempt then finds the same.
pub fn FakeProcess.write_files(take self) {
  var process = self
  for name in file_names {
    if process.next_text(name) is some(text) { write_file("/proc/{fake_pid}/{name}", text) }
  }
}

// The same, for a process that holds still.
pub fn write_process(map: Str, thread_count: Int) {
  FakeProcess([Attempt { map, threads: (thread_count, thread_count) }]).write_files()
}
