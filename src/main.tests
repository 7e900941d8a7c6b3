// Runs the real main on a simulated machine, for the tests in end_to_end/.
import server/scenarios { CommandResult, run_command }

// Runs a scene on a machine that has the program, and just these files.
pub fn with_files(files: [(Str, [u8])], scene: fn()) {
  scenarios.run(main, autostart: false, files: files, scene)
}

// Runs one command, with the show on its standard input.
pub fn result_for(command: Str, show: Str) -> CommandResult {
  var result = CommandResult {}
  with_files([], () => { result = run_command("{command} -", input: show) })

  result
}

pub fn output_for(command: Str, show: Str) -> Text { result_for(command, show).stdout }
