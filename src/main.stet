// anonmap: says what a process's unlabeled memory is probably for.
import cli
import io
import system
import ./report
import ./smaps
import ./totals

// Says what a process's unlabeled memory is probably for.
data Options {
  file: cli.File?,  // a saved copy of /proc/PID/smaps, or else standard input is read
}

Options is cli.Cli { file as "FILE" }

// Why the input can't be used, in words for the user.
data Refusal { message: Text }

fn run(options: Options) -> Text {
  name = options.file?.text() else "standard input"
  text = io.reader_or_stdin(options.file?.path()).read_all() catch e {
    fail Refusal { message: e.unquoted() }
  }

  regions = smaps.parse(text) catch e {
    fail Refusal { message: "{name}: line {e.line_number}: {e.problem.message}" }
  }

  if regions.is_empty() { fail Refusal { message: "{name}: the map has no regions" } }

  report.summary(totals.add_up(regions.map(region => totals.Entry { region })))
}

fn main() -> u8 {
  options = cli.read<Options>("anonmap") catch e { return cli.report(e) }
  output = run(options) catch refusal {
    return io.report(2, "anonmap: {system.unquoted_line(refusal.message)}")
  }

  io.with_stdout(add => add(output)) catch e {
    return io.report(3, "anonmap: output was lost: {e}")
  }

  0
}
