// Helpers for the tests that run the real main on a simulated machine.
import server/scenarios { CommandResult }
import ./main as tracer
import ./samples { mill }

// Runs a test's commands on a machine that has `mill` in j.txt.
pub fn with_tool(scene: fn()) {
  scenarios.run(tracer.main, autostart: false, files: [("j.txt", mill)], scene)
}

pub fn printed(lines: [Str]) -> CommandResult {
  CommandResult { stdout: lines.map(line => "{line}\n").join("") }
}

pub fn failure(exit_code: Int, message: Str) -> CommandResult {
  CommandResult { exit_code, stderr: "{message}\n" }
}
