// anonmap: says what a process's unlabeled memory is probably for.
import cli
import io
import system
import ./analysis
import ./memory { Region }
import ./pattern_file
import ./patterns { Pattern }
import ./report
import ./rivals
import ./smaps
import ./threads

// Says what a process's unlabeled memory is probably for.
data Options {
  file: cli.File?,             // a saved copy of /proc/PID/smaps, or else standard input is read
  threads: threads.Count?,     // how many threads the process had when its map was saved
  regions: Bool,               // list every region, with the evidence for its purpose
  margin: rivals.Margin = 10,  // show rivals that are at most N points behind
  patterns: cli.File?,         // use the patterns in this file, in place of the built-in ones
  print_patterns: Bool,        // print the built-in patterns, as a start for your own
}

Options is cli.Cli { file as "FILE" }

// Why the input can't be used, in words for the user.
data Refusal { message: Text }

fn read_map(file: cli.File?) -> List<Region> {
  name = file?.text() else "standard input"
  text = io.reader_or_stdin(file?.path()).read_all() catch e {
    fail Refusal { message: e.unquoted() }
  }

  regions = smaps.parse(text) catch e {
    fail Refusal { message: "{name}: line {e.line_number}: {e.problem.message}" }
  }

  if regions.is_empty() { fail Refusal { message: "{name}: the map has no regions" } }

  regions
}

fn read_patterns(file: cli.File) -> List<Pattern> {
  text = io.read_text(file.path()) catch e { fail Refusal { message: e.unquoted() } }
  pattern_file.parse(text) catch e {
    fail Refusal { message: "{file.text()}: line {e.line_number}: {e.message}" }
  }
}

fn run(options: Options) -> Text {
  if options.print_patterns { return pattern_file.builtin_text }

  all_patterns = if options.patterns is some(file) {
    read_patterns(file)
  } else {
    pattern_file.builtin()
  }

  regions = read_map(options.file)
  found = analysis.analyze(regions, all_patterns, options.threads, options.margin)
  summary = report.summary(found)
  if options.regions { "{report.listing(found, all_patterns)}\n{summary}" } else { summary }
}

fn main() -> u8 {
  options = cli.read<Options>("anonmap") catch e { return cli.report(e) }
  output = run(options) catch refusal {
    return io.report(2, "anonmap: {system.unquoted_line(refusal.message)}")
  }

  io.with_stdout(add => add(output)) catch e {
    return io.report(3, "anonmap: output was lost: {e}")
  }

  0
}
