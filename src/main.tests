// Runs the real main on a simulated machine. Each feature has its tests in end_to_end/.
import server/scenarios { CommandResult, start_command }
import ./end_to_end/samples { tiny_map }

pub fn with_tool(scene: fn()) {
  scenarios.run(main, autostart: false, files: [("tiny", tiny_map)], scene)
}

pub fn refused(message: Str) -> CommandResult {
  CommandResult { exit_code: 2, stderr: "anonmap: {message}\n" }
}

test "a reader that goes away ends the tool with 141" with scenarios {
  with_tool(() => {
    process = start_command("tiny")
    process.close_output()
    expect process.wait_for_exit(1m) == 141
  })
}
