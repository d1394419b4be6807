// The tests in this folder run the whole command, on a simulated machine. A test goes in the file
// for its subject, whether it expects a report or a refusal. The owner gave most of the reports
// that are written out in full.
import server/scenarios { CommandResult, run_command }
import ../main
import ../samples { clocks_text }

// Runs the command on a new machine that has just these files.
pub fn run_with_files(files: [(Str, [u8])], arguments: Str) -> CommandResult {
  var result: CommandResult? = none
  scenarios.run(main.main, autostart: false, files: files, () => {
    result = run_command(arguments)
  })

  result else panic("the command has run")
}

// Runs the command on one roster, whose file is called `roster`.
pub fn strips(roster: Str, options: Str, clocks: Str = clocks_text) -> CommandResult {
  files: List<(Str, [u8])> = [("clocks", clocks.bytes), ("roster", roster.bytes)]
  run_with_files(files, "roster --clocks clocks {options}")
}

pub fn refused(message: Str) -> CommandResult {
  CommandResult { exit_code: 2, stderr: "strips: {message}\n" }
}
