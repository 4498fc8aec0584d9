// How the two files are read, and what is said of a bad one.
import server/scenarios
import ./harness { printed, run_on, run_piped, run_with_files, stopped }
import ./samples { high_low, log_pitch }

test "a bad trace is named, with the line, and nothing is reported" with scenarios {
  expect run_on(log_pitch, "# bench 4\n9 switch log\n8 end\n")
    == stopped(1, "trace.txt:3: time goes backward, from 9 to 8")
  expect run_piped(log_pitch, "\n") == stopped(1, "-: there are no events")
  expect run_with_files("tasks x", [("tasks", log_pitch)])
    == stopped(2, "\"x\": no such file or folder")
}

test "a bad task file is named, with the line" with scenarios {
  expect run_piped("a priority 1 deadline 2\n\na priority 1 deadline 2\n", "")
    == stopped(1, "tasks.txt:3: a is declared twice")
  expect run_piped("# nothing\n", "") == stopped(1, "tasks.txt: there are no tasks")
  expect run_with_files("x -", []) == stopped(2, "\"x\": no such file or folder")
}

test "either file may have a byte order mark, and CR LF" with scenarios {
  tasks = "\u{feff}log priority 1 deadline 9\r\n"
  trace = each("\u{feff}# bench 4\r\n5 switch log\r\n", "\u{feff}5 end")
  expect run_piped(tasks, trace, "--check") == printed("log: no activations to check\n")
}

test "a name with a # in it is refused, and isn't merged with another" with scenarios {
  trace = """
    0 switch low # boot
    0 lock low uart#1
    0 sleep low dma
    5 wake low
    5 unlock low uart#1
    5 lock low uart#2
    5 sleep low dma
    8 wake low

    """

  outcome = run_on(high_low, trace)
  expect outcome.exit_code == 1 and outcome.stdout == ""
  expect outcome.stderr.starts_with("whylate: trace.txt:2: 'uart#1' isn't a name")
}
