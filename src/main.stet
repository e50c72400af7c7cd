// anonmap: says what a process's unlabeled memory is probably for.
import cli
import io
import system
import ./jobs
import ./options { Options }

fn main() -> u8 {
  // After a refusal there's no report, and the exit code is 2.
  claim before io.with_stdout(_) { jobs.run returned _ }
  claim if jobs.run failed _ { result == 2 }

  options = cli.read<Options>("anonmap") catch e { return cli.report(e) }
  output = jobs.run(options) catch refusal {
    return io.report(2, "anonmap: {system.unquoted_line(refusal.message)}")
  }

  io.with_stdout(add => add(output)) catch e {
    return io.report(3, "anonmap: output was lost: {e}")
  }

  0
}
