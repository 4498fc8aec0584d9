// Runs the real main on a simulated machine. The tests in this folder all start it from here.
import server/scenarios { CommandResult, run_command }
import ../main as whylate

// Runs the command on a new machine that has just these files.
pub fn run_with_files(arguments: Str, files: [(Str, [u8])], input: [u8] = []) -> CommandResult {
  var outcome = CommandResult {}
  scenarios.run(whylate.main, autostart: false, files: files, () => {
    outcome = run_command(arguments, input: input)
  })

  outcome
}

// The files are called tasks.txt and trace.txt.
pub fn run_on(tasks: [u8], trace: [u8], options: Str = "") -> CommandResult {
  run_with_files("tasks.txt trace.txt {options}", [("tasks.txt", tasks), ("trace.txt", trace)])
}

// Like `run_on`, with the trace on standard input.
pub fn run_piped(tasks: [u8], trace: [u8], options: Str = "") -> CommandResult {
  run_with_files("tasks.txt - {options}", [("tasks.txt", tasks)], input: trace)
}

pub fn printed(stdout: Str) -> CommandResult { CommandResult { stdout } }

pub fn not_passed(stdout: Str) -> CommandResult { CommandResult { exit_code: 4, stdout } }

pub fn stopped(exit_code: u8, message: Str) -> CommandResult {
  CommandResult { exit_code, stderr: "whylate: {message}\n" }
}
