// The command line. The comments in `Options` are the text of --help.
import cli
import ./live
import ./rivals { Margin }
import ./threads

// Says what a process's unlabeled memory is probably for.
pub data Options {
  file: cli.File?,  // a saved copy of /proc/PID/smaps; with no FILE or --pid, standard input
  pid: live.Pid?,  // read this running process
  threads: threads.Count?,  // how many threads the process had when its map was saved
  save: Bool,  // with --pid, print the thread count and the map, in place of a report
  since: cli.File?,  // show what changed since this saved map
  regions: Bool,  // list every region, with the evidence for its purpose
  csv: Bool,  // print the table of purposes as comma-separated values, in place of a report
  margin: Margin = 10,  // show rivals that are at most N points behind
  patterns: cli.File?,  // use the patterns in this file, in place of the built-in ones
  print_patterns: Bool,  // print the built-in patterns, as a start for your own
}
  where pid is none or (file is none and threads is none),
    "--pid can't be used with FILE or --threads",
    not csv or not (save or since is not none or regions or print_patterns),
    "--csv can't be used with --save, --since, --regions or --print-patterns",
    not save or pid is not none, "--save needs --pid",
    not save or (since is none and not regions), "--save can't be used with --since or --regions"

pub Options is cli.Cli { file as "FILE", pid as "-p --pid" }
