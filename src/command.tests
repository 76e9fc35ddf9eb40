// Runs the real main on a simulated machine, for the tests of what the command prints.
import server/scenarios { run_command }
import ./main

pub fn with_tool(scene: fn()) { scenarios.run(main.main, autostart: false, scene) }

// Returns the exit code and the report.
pub fn report_on(options: Str, input: Str) -> (Int, Text) {
  result = run_command(options, input: input)
  (result.exit_code, result.stdout)
}
