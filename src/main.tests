// These tests run the real main on a simulated machine.
import server/scenarios { CommandResult, run_command, start_command }

const tiny_map = "00001000-00009000 rw-p 00000000 00:00 0\nRss: 4 kB\nSwap: 8 kB\n"

fn with_tool(scene: fn()) {
  scenarios.run(main, autostart: false, files: [("tiny", tiny_map)], scene)
}

fn refused(message: Str) -> CommandResult {
  CommandResult { exit_code: 2, stderr: "anonmap: {message}\n" }
}

test "reads a map from a file or from standard input" with scenarios {
  with_tool(() => {
    expect run_command("tiny") == CommandResult { stdout: "1 region\n" }
    expect run_command("", input: tiny_map) == run_command("tiny")
  })
}

test "refuses a map that's missing, empty or damaged" with scenarios {
  with_tool(() => {
    expect run_command("absent") == refused("absent: no such file or folder")
    expect run_command("", input: "\n") == refused("standard input: the map has no regions")
    expect run_command("", input: "{tiny_map}oops")
      == refused("standard input: line 4: expected a region, as in /proc/PID/smaps")
  })
}

test "a reader that goes away ends the tool with 141" with scenarios {
  with_tool(() => {
    process = start_command("tiny")
    process.close_output()
    expect process.wait_for_exit(1m) == 141
  })
}
