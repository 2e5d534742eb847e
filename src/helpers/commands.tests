// Lets a test run the real main on a simulated machine, and say what a run should print.
import server/scenarios { CommandResult }
import ../main

pub fn with_files(files: [(Str, [u8])], scene: fn()) {
  scenarios.run(main.main, autostart: false, files: files, scene)
}

// Only a run with a baseline has a `summary`.
pub fn found(findings: Str, summary: Str? = none) -> CommandResult {
  stderr = if summary is some(counts) { "terms: {counts}\n" } else { "" }
  CommandResult { exit_code: 1, stdout: "{findings}\n", stderr }
}

pub fn passed(summary: Str) -> CommandResult { CommandResult { stderr: "terms: {summary}\n" } }

pub fn refused(message: Str) -> CommandResult {
  CommandResult { exit_code: 2, stderr: "terms: {message}\n" }
}
