// Runs the real main on a simulated machine, for the tests in commands/.
import server/scenarios { CommandResult, run_command }
import ./commands/samples { small_rules }

pub fn with_tool(scene: fn()) { scenarios.run(main, autostart: false, scene) }

pub fn run_small(command: Str, input: Str = "") -> CommandResult {
  run_command("{small_rules} {command}", input: input)
}

pub fn printed(stdout: Str) -> CommandResult { CommandResult { stdout } }

pub fn rejected(message: Str, stdout: Str = "") -> CommandResult {
  CommandResult { exit_code: 1, stdout, stderr: "stripes: {message}\n" }
}

pub fn refused(message: Str) -> CommandResult {
  CommandResult { exit_code: 2, stderr: "stripes: {message}\n" }
}
