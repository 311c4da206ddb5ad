// Runs the real main on a simulated machine, for other files' tests.
//
// The command's tests are in command/, with a file for each subject. Those of blank rows, odd
// columns and stray quotes are in sheet.tests, and the corridors that they share in samples.tests.
import server/scenarios { CommandResult, run_command }

// Runs the command on a new machine, where line.csv has these stations and plans.csv has any plans.
pub fn bunching(arguments: Str, stations: Str, own_plans: Str? = none) -> CommandResult {
  var files: List<(Str, [u8])> = [("line.csv", stations.bytes)], result = CommandResult {}
  if own_plans is some(text) { files.push(("plans.csv", text.bytes)) }
  scenarios.run(main, autostart: false, files: files, () => { result = run_command(arguments) })
  result
}

pub fn printed(report: Str) -> CommandResult { CommandResult { stdout: "{report}\n" } }

pub fn refusal(message: Str) -> CommandResult {
  CommandResult { exit_code: 2, stderr: "bunching: {message}\n" }
}
