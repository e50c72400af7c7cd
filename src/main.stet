// anonmap: says what a process's unlabeled memory is probably for.
import cli
import io
import system
import ./analysis { Analysis }
import ./change_report
import ./live
import ./memory { Region }
import ./overlaps
import ./pattern_file
import ./patterns { Pattern }
import ./report
import ./rivals { Margin }
import ./saved_map { SavedMap }
import ./threads

// Says what a process's unlabeled memory is probably for.
data Options {
  file: cli.File?,  // a saved copy of /proc/PID/smaps; with no FILE or --pid, standard input
  pid: live.Pid?,  // read this running process
  threads: threads.Count?,  // how many threads the process had when its map was saved
  save: Bool,  // with --pid, print the thread count and the map, in place of a report
  since: cli.File?,  // show what changed since this saved map
  regions: Bool,  // list every region, with the evidence for its purpose
  csv: Bool,  // print the table of purposes as comma-separated values, in place of a report
  margin: Margin = 10,  // show rivals that are at most N points behind
  patterns: cli.File?,  // use the patterns in this file, in place of the built-in ones
  print_patterns: Bool,  // print the built-in patterns, as a start for your own
}
  where pid is none or (file is none and threads is none),
    "--pid can't be used with FILE or --threads",
    not csv or not (save or since is not none or regions or print_patterns),
    "--csv can't be used with --save, --since, --regions or --print-patterns",
    not save or pid is not none, "--save needs --pid",
    not save or (since is none and not regions), "--save can't be used with --since or --regions"

Options is cli.Cli { file as "FILE", pid as "-p --pid" }

// Why the input can't be used, in words for the user.
data Refusal { message: Text }

// Why a report may mislead.
type Warning = regions_moved | threads_changed | no_main_stack | driver_memory(Int)

// Only an earlier map needs a name.
fn warn(warning: Warning, name: Str? = none) {
  claim Log.line called

  prefix = if name is some(known) { "{known}: " } else { "" }
  text = match warning {
    :regions_moved =>
      "the regions didn't hold still as they were read, so memory may be missed or counted twice"
    :threads_changed => "threads kept starting or ending, so the thread count may not fit the map"
    :no_main_stack => "the map has no [stack], so it may be cut short and its totals too low"
    :driver_memory(kib) =>
      "{kib.with_commas()} KiB that's shown as reserved is mapped by drivers, and may be in use"
  }

  Log.line("anonmap: {system.unquoted_line(prefix + text)}")
}

fn read_map(file: cli.File?) -> SavedMap {
  // All that was read is parsed, and all that was parsed is used.
  claim before saved_map.parse(parsed) {
    last io.Reader.read_all returned whole and whole == parsed
  }

  claim if succeeds { last saved_map.parse returned parsed and parsed == result }

  name = file?.text() else "standard input"
  text = io.reader_or_stdin(file?.path()).read_all() catch e {
    fail Refusal { message: e.unquoted() }
  }

  saved = saved_map.parse(text) catch e {
    fail Refusal { message: "{name}: line {e.line_number}: {e.problem.message}" }
  }

  if saved.regions.is_empty() { fail Refusal { message: "{name}: the map has no regions" } }

  saved
}

pub fn read_process(pid: live.Pid) -> live.Snapshot {
  // If the regions or the thread count are in doubt, the user is told.
  claim if succeeds {
    last live.snapshot returned seen
      and result == seen
      and (seen.regions_held_still or warn(:regions_moved) called)
      and (seen.threads_held_still or warn(:threads_changed) called)
  }

  snapshot = live.snapshot(pid) catch failure {
    fail Refusal { message: "process {pid}: {failure_text(failure)}" }
  }

  if not snapshot.regions_held_still { warn(:regions_moved) }
  if not snapshot.threads_held_still { warn(:threads_changed) }

  snapshot
}

fn failure_text(failure: live.Failure) -> Text {
  match failure {
    :no_process => "no such process"
    :denied => "permission denied: run this as the process's user, or as root"
    :no_memory => "it has no memory: it's a kernel thread, or it or its main thread has exited"
    :kept_changing => "its map kept changing as it was read: pause it, or try again"
    :unreadable(reason) => reason
  }
}

fn read_patterns(file: cli.File) -> List<Pattern> {
  claim before pattern_file.parse(parsed) { last io.read_text returned whole and whole == parsed }
  claim if succeeds { last pattern_file.parse returned parsed and parsed == result }

  text = io.read_text(file.path()) catch e { fail Refusal { message: e.unquoted() } }
  pattern_file.parse(text) catch e {
    fail Refusal { message: "{file.text()}: line {e.line_number}: {e.message}" }
  }
}

// Reads the process, the file or standard input.
fn read_input(options: Options) -> SavedMap {
  claim if succeeds {
    if options.pid is none {
      last read_map returned saved
        and result.regions == saved.regions
        and result.thread_count == (options.threads else saved.thread_count)
    } else {
      last read_process returned seen
        and result.regions == seen.regions
        and result.thread_count == seen.thread_count
    }
  }

  claim if succeeds { memory.is_in_order(result.regions) }

  if options.pid is some(pid) {
    snapshot = read_process(pid)
    return SavedMap { regions: snapshot.regions, thread_count: snapshot.thread_count }
  }

  saved = read_map(options.file)
  SavedMap { regions: saved.regions, thread_count: options.threads else saved.thread_count }
}

// The user has been told if the map has no main stack, and how much drivers map, if that's much.
spec fn is_warned_of(regions: [Region]) -> Bool {
  by_drivers = regions.sum(region => if region.flags.has("pf") or region.flags.has("io") {
    region.end - region.start - region.resident - region.swapped
  } else {
    0
  })

  (regions.any(region => region.label == "[stack]") or warn(:no_main_stack) called)
    and (by_drivers < 1024
      or any warn(warning) returned _ { warning is :driver_memory(kib) and kib == by_drivers })
}

fn warn_of_map(regions: [Region], name: Str?) {
  // A whole map has the main stack near its end.
  if not regions.any(region => region.label == "[stack]") { warn(:no_main_stack, name) }

  by_drivers = regions.sum(region => region.uncounted())
  if by_drivers >= 1024 { warn(:driver_memory(by_drivers), name) }
}

fn analyze_map(map: SavedMap, name: Str?, all_patterns: [Pattern], margin: Margin) -> Analysis {
  claim before analysis.analyze(regions, _, _, _) { is_warned_of(regions) }

  claim if memory.is_in_order(map.regions) { overlaps.is_in_order(result.entries) }

  warn_of_map(map.regions, name)
  analysis.analyze(map.regions, all_patterns, map.thread_count, margin)
}

fn full_report(found: Analysis, all_patterns: [Pattern], lists_regions: Bool) -> Text {
  summary = report.summary(found)
  if lists_regions { "{report.listing(found, all_patterns)}\n{summary}" } else { summary }
}

fn describe(options: Options, all_patterns: [Pattern]) -> Text {
  // What's analyzed is what was read, with the user's options. Refused input never gets this far.
  claim before analysis.analyze(regions, _, count, margin) {
    margin == options.margin
      and last read_input returned map
      and map.regions == regions
      and map.thread_count == count
  }

  // The output ends with the summary of that analysis.
  claim before report.summary(shown) {
    last analysis.analyze returned found and identical(found, shown)
  }

  claim if succeeds and not options.csv {
    last report.summary returned summary and result.ends_with(summary)
  }

  // With --csv, the output is just the table of that analysis.
  claim before report.as_csv(shown) {
    last analysis.analyze returned found and identical(found, shown)
  }

  claim if succeeds and options.csv { last report.as_csv returned text and result == text }

  found = analyze_map(read_input(options), none, all_patterns, options.margin)
  if options.csv {
    // The table has no room for these, and the user still has to be told.
    for caution in report.cautions(found) { io.print_error("anonmap: {caution.trim_end()}") }

    return report.as_csv(found)
  }

  full_report(found, all_patterns, options.regions)
}

fn compare(old_file: cli.File, options: Options, all_patterns: [Pattern]) -> Text {
  // Nothing is analyzed until both maps are accepted, and the patterns and the margin apply to
  // both.
  claim before analysis.analyze(_, used, _, margin) {
    read_input returned _ and used == all_patterns and margin == options.margin
  }

  old_map = read_map(old_file)
  new_map = read_input(options)
  before = analyze_map(old_map, old_file.text(), all_patterns, options.margin)
  now = analyze_map(new_map, none, all_patterns, options.margin)
  "Before:\n{report.summary(before)}\n"
    + "Now:\n{full_report(now, all_patterns, options.regions)}\n"
    + change_report.sections(before.entries, now.entries)
}

fn save_process(pid: live.Pid) -> List<u8> {
  // The count and the text are from one read, and the user has its warnings.
  claim before saved_map.write(count, text) {
    last read_process returned seen
      and seen.thread_count == count
      and seen.text == text
      and is_warned_of(seen.regions)
  }

  claim if succeeds { last saved_map.write returned saved and saved == result }

  snapshot = read_process(pid)
  warn_of_map(snapshot.regions, none)
  saved_map.write(snapshot.thread_count, snapshot.text)
}

fn run(options: Options) -> List<u8> {
  claim before analysis.analyze(_, used, _, _) {
    options.patterns is none or (last read_patterns returned theirs and theirs == used)
  }

  // No job gets around the warnings in `analyze_map`.
  claim before analysis.analyze(regions, _, _, _) { is_warned_of(regions) }

  // For one map, the output is just its report.
  claim if succeeds and not options.print_patterns and not options.save and options.since is none {
    last describe returned text and result == text.bytes
  }

  claim if succeeds and not options.print_patterns and options.save {
    last save_process returned saved and result == saved
  }

  if options.print_patterns { return pattern_file.builtin_text.bytes }

  all_patterns = if options.patterns is some(file) {
    read_patterns(file)
  } else {
    pattern_file.builtin()
  }

  if options.save and options.pid is some(pid) { return save_process(pid) }
  if options.since is some(old_file) {
    return compare(old_file, options, all_patterns).into_bytes()
  }

  describe(options, all_patterns).into_bytes()
}

fn main() -> u8 {
  // After a refusal there's no report, and the exit code is 2.
  claim before io.with_stdout(_) { run returned _ }
  claim if run failed _ { result == 2 }

  options = cli.read<Options>("anonmap") catch e { return cli.report(e) }
  output = run(options) catch refusal {
    return io.report(2, "anonmap: {system.unquoted_line(refusal.message)}")
  }

  io.with_stdout(add => add(output)) catch e {
    return io.report(3, "anonmap: output was lost: {e}")
  }

  0
}
