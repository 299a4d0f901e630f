// Helpers for the tests that run the real main, on a simulated machine.
import server/scenarios { CommandResult, run_command }
import ./main
import ./samples

// Plays a scene on a machine whose one file is called `family`.
pub fn with_file(file: Str, scene: fn()) {
  scenarios.run(main.main, autostart: false, files: [("family", file)], scene)
}

// Runs the command on a whole file. The arguments follow the file's name.
pub fn run_file(file: Str, arguments: Str) -> CommandResult {
  var outcome = CommandResult {}
  with_file(file, () => { outcome = run_command("family {arguments}") })
  outcome
}

// Runs the command on languages that have the sample declarations. They begin on line 34.
pub fn run(languages: Str, arguments: Str) -> CommandResult {
  run_file(samples.header() + languages, arguments)
}

pub fn printed(text: Str) -> CommandResult { CommandResult { stdout: "{text}\n" } }

pub fn refused(message: Str) -> CommandResult {
  CommandResult { exit_code: 2, stderr: "centuries: {message}\n" }
}
