// These tests run the real main on a simulated machine.
import server/scenarios { CommandResult, run_command, write_file }

const task_file = "log priority 1 deadline 900\npitch priority 30 deadline 40\n"

fn with_tool(scene: fn()) {
  scenarios.run(main, autostart: false, files: [("tasks", task_file)], scene)
}

fn stopped(exit_code: u8, message: Str) -> CommandResult {
  CommandResult { exit_code, stderr: "whylate: {message}\n" }
}

test "the tasks are listed, most urgent first" with scenarios {
  with_tool(() => {
    expect run_command("tasks").stdout == """
      task   priority  deadline
      pitch        30        40
      log           1       900

      """
  })
}

test "a bad task file is named, with the line" with scenarios {
  with_tool(() => {
    write_file("twice", "a priority 1 deadline 2\n\na priority 1 deadline 2\n")
    write_file("empty", "# nothing\n")
    expect run_command("twice") == stopped(1, "twice:3: a is declared twice")
    expect run_command("empty") == stopped(1, "empty: there are no tasks")
    expect run_command("x") == stopped(2, "\"x\": no such file or folder")
  })
}
