// Choosing one task with --task.
import server/scenarios
import ./harness { printed, run_on, run_piped, run_with_files }
import ./samples { high_low, log_pitch }

test "a second --task is a bad option" with scenarios {
  trace = "0 release high 1\n0 switch high\n20 finish high 1\n"
  outcome = run_on(high_low, trace, "--check --task high --task low")
  expect outcome.exit_code == 2 and outcome.stdout == "" and outcome.stderr.contains("--task")
}

test "one --task is answered, and of several, none is dropped in silence" with scenarios {
  names = List.filled_by(each(1, 2, 3), _ => each("pitch", "log"))
  options = names.map(name => "--task{each(" ", "=")}{name}").join(" ")
  view = each("", " --check", " --list", " --activation 1")
  trace = "0 release pitch 1\n0 release log 1\n50 end\n"
  outcome = run_piped(log_pitch, trace, "{options}{view}")
  if names is [name] {
    expect outcome.stderr == "" and outcome.stdout.contains(name)
  } else {
    expect outcome.exit_code == 2 and outcome.stdout == "" and outcome.stderr.contains("--task")
  }
}

test "a file that's called --task isn't a second --task" with scenarios {
  expect run_with_files("--check --task log -- tasks --task", [
    ("tasks", log_pitch),
    ("--task", "0 end\n"),
  ]) == printed("log: no activations to check\n")
}
