// The one case, with its timeline, that --activation prints.
import server/scenarios
import ../syntax { Tick }
import ./harness { run_piped, stopped }
import ./samples { log_pitch, three_activations }

test "--activation explains one activation, with its timeline" with scenarios {
  expect run_piped(log_pitch, three_activations, "--task pitch --activation 3").stdout == """
    pitch #3: met its deadline of 40, with 20 to spare
      released at 100, finished at 120
      response 20 = 20 running + 0 waiting
      20  100.0%  running

      from   to  ticks
       100  120     20  running

    """

  expect run_piped(log_pitch, three_activations, "--task pitch --activation 4")
    == stopped(2, "the trace doesn't show activation 4 of pitch")
  expect run_piped(log_pitch, "", "--activation 3").stderr.contains("--activation needs --task")
  expect run_piped(log_pitch, "", "--task pitch --activation 3 --list").stderr.contains("together")
}

test "--activation takes the largest number that a trace may have" with scenarios {
  last = Int.max_value()
  expect run_piped(log_pitch, "0 release pitch {last}\n", "--task pitch --activation {last}").stdout
    .starts_with("pitch #{last}: unknown")
}

test "any activation that the report names can be asked for" (number: Tick) with scenarios {
  trace = "0 switch pitch\n0 release pitch {number}\n9 finish pitch {number}\n"
  title = "pitch #{number}: met its deadline of 40, with 31 to spare\n"
  expect run_piped(log_pitch, trace).stdout.contains(title)
  expect run_piped(log_pitch, trace, "--task pitch --activation {number}").stdout.starts_with(title)
}
