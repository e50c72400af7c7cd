// Runs the real main on a simulated machine. Each feature has its tests in end_to_end/.
import server/scenarios { CommandResult, start_command, write_file }
import ./end_to_end/samples { tiny_map }
import ./sketch { as_plain_map }

pub fn with_tool(scene: fn()) {
  scenarios.run(main, autostart: false, files: [("tiny", tiny_map)], scene)
}

// Makes a process whose id is 41. Its name looks like a thread count.
pub fn write_process(map: Str, thread_count: Int) {
  write_file("/proc/41/smaps", map)
  write_file("/proc/41/maps", as_plain_map(map))
  write_file("/proc/41/status", "Name:\tThreads: 9\nVmSize:\t16832 kB\nThreads:\t{thread_count}\n")
}

pub fn refused(message: Str) -> CommandResult {
  CommandResult { exit_code: 2, stderr: "anonmap: {message}\n" }
}

test "a reader that goes away ends the tool with 141" with scenarios {
  with_tool(() => {
    process = start_command("tiny")
    process.close_output()
    expect process.wait_for_exit(1m) == 141
  })
}
