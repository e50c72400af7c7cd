// anonmap: says what a process's unlabeled memory is probably for.
import cli
import io
import system
import ./analysis
import ./live
import ./memory { Region }
import ./pattern_file
import ./patterns { Pattern }
import ./report
import ./rivals
import ./smaps
import ./threads

// Says what a process's unlabeled memory is probably for.
data Options {
  file: cli.File?,  // a saved copy of /proc/PID/smaps; with no FILE or --pid, standard input
  pid: live.Pid?,  // read this running process
  threads: threads.Count?,  // how many threads the process had when its map was saved
  regions: Bool,  // list every region, with the evidence for its purpose
  margin: rivals.Margin = 10,  // show rivals that are at most N points behind
  patterns: cli.File?,  // use the patterns in this file, in place of the built-in ones
  print_patterns: Bool,  // print the built-in patterns, as a start for your own
}
  where pid is none or (file is none and threads is none),
    "--pid can't be used with FILE or --threads"

Options is cli.Cli { file as "FILE", pid as "-p --pid" }

// Why the input can't be used, in words for the user.
data Refusal { message: Text }

fn read_map(file: cli.File?) -> List<Region> {
  name = file?.text() else "standard input"
  text = io.reader_or_stdin(file?.path()).read_all() catch e {
    fail Refusal { message: e.unquoted() }
  }

  regions = smaps.parse(text) catch e {
    fail Refusal { message: "{name}: line {e.line_number}: {e.problem.message}" }
  }

  if regions.is_empty() { fail Refusal { message: "{name}: the map has no regions" } }

  regions
}

fn read_process(pid: live.Pid) -> (List<Region>, threads.Count?) {
  snapshot = live.snapshot(pid) catch failure {
    fail Refusal { message: "process {pid}: {failure_text(failure)}" }
  }

  if not snapshot.is_steady {
    Log.line("anonmap: threads kept starting or ending, so the thread count may not fit the map")
  }

  (snapshot.regions, snapshot.thread_count)
}

fn failure_text(failure: live.Failure) -> Text {
  match failure {
    :no_process => "no such process"
    :denied => "permission denied: run this as the process's user, or as root"
    :no_memory => "it has no memory: it's a kernel thread, or it or its main thread has exited"
    :kept_changing => "its map kept changing as it was read: pause it, or try again"
    :unreadable(reason) => reason
  }
}

fn read_patterns(file: cli.File) -> List<Pattern> {
  text = io.read_text(file.path()) catch e { fail Refusal { message: e.unquoted() } }
  pattern_file.parse(text) catch e {
    fail Refusal { message: "{file.text()}: line {e.line_number}: {e.message}" }
  }
}

fn run(options: Options) -> Text {
  if options.print_patterns { return pattern_file.builtin_text }

  all_patterns = if options.patterns is some(file) {
    read_patterns(file)
  } else {
    pattern_file.builtin()
  }

  (regions, thread_count) = match options.pid {
    some(pid) => read_process(pid)
    none => (read_map(options.file), options.threads)
  }

  found = analysis.analyze(regions, all_patterns, thread_count, options.margin)
  summary = report.summary(found)
  if options.regions { "{report.listing(found, all_patterns)}\n{summary}" } else { summary }
}

fn main() -> u8 {
  options = cli.read<Options>("anonmap") catch e { return cli.report(e) }
  output = run(options) catch refusal {
    return io.report(2, "anonmap: {system.unquoted_line(refusal.message)}")
  }

  io.with_stdout(add => add(output)) catch e {
    return io.report(3, "anonmap: output was lost: {e}")
  }

  0
}
