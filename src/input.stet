// Reads the maps and the patterns that the options name, or refuses them.
import cli
import io
import ./live
import ./memory
import ./options { Options }
import ./pattern_file
import ./patterns { Pattern }
import ./process_map { ProcessMap }
import ./saved_map
import ./warnings { warn }

// Why the input can't be used, in words for the user.
pub data Refusal { message: Text }

// Reads the process, the file or standard input.
pub fn read_input(options: Options) -> ProcessMap {
  claim if succeeds {
    if options.pid is none {
      last read_map returned saved
        and result.regions == saved.regions
        and result.thread_count == (options.threads else saved.thread_count)
    } else {
      last read_process returned seen
        and result.regions == seen.regions
        and result.thread_count == seen.thread_count
    }
  }

  claim if succeeds { memory.is_in_order(result.regions) }

  if options.pid is some(pid) {
    snapshot = read_process(pid)
    return ProcessMap { regions: snapshot.regions, thread_count: snapshot.thread_count }
  }

  saved = read_map(options.file)
  ProcessMap { regions: saved.regions, thread_count: options.threads else saved.thread_count }
}

pub fn read_map(file: cli.File?) -> ProcessMap {
  // All that was read is parsed, and all that was parsed is used.
  claim before saved_map.parse(parsed) {
    last io.Reader.read_all returned whole and whole == parsed
  }

  claim if succeeds { last saved_map.parse returned parsed and parsed == result }

  name = file?.text() else "standard input"
  text = io.reader_or_stdin(file?.path()).read_all() catch e {
    fail Refusal { message: e.unquoted() }
  }

  saved = saved_map.parse(text) catch e {
    fail Refusal { message: "{name}: line {e.line_number}: {e.problem.message}" }
  }

  if saved.regions.is_empty() { fail Refusal { message: "{name}: the map has no regions" } }

  saved
}

pub fn read_process(pid: live.Pid) -> live.Snapshot {
  // If the regions or the thread count are in doubt, the user is told.
  claim if succeeds {
    last live.snapshot returned seen
      and result == seen
      and (seen.regions_held_still or warn(:regions_moved) called)
      and (seen.threads_held_still or warn(:threads_changed) called)
  }

  snapshot = live.snapshot(pid) catch failure {
    fail Refusal { message: "process {pid}: {failure_text(failure)}" }
  }

  if not snapshot.regions_held_still { warn(:regions_moved) }
  if not snapshot.threads_held_still { warn(:threads_changed) }

  snapshot
}

fn failure_text(failure: live.Failure) -> Text {
  match failure {
    :no_process => "no such process"
    :denied => "permission denied: run this as the process's user, or as root"
    :no_memory => "it has no memory: it's a kernel thread, or it or its main thread has exited"
    :kept_changing => "its map kept changing as it was read: pause it, or try again"
    :unreadable(reason) => reason
  }
}

pub fn read_patterns(file: cli.File) -> List<Pattern> {
  claim before pattern_file.parse(parsed) { last io.read_text returned whole and whole == parsed }
  claim if succeeds { last pattern_file.parse returned parsed and parsed == result }

  text = io.read_text(file.path()) catch e { fail Refusal { message: e.unquoted() } }
  pattern_file.parse(text) catch e {
    fail Refusal { message: "{file.text()}: line {e.line_number}: {e.message}" }
  }
}
