// The one case, with its timeline, that --activation prints.
import server/scenarios
import ../syntax { Tick }
import ./harness { printed, run_on, run_piped, stopped }
import ./samples { log_pitch, pitch_roll_nav_logger, three_activations }

test "--activation explains one activation, with its timeline" with scenarios {
  expect run_piped(log_pitch, three_activations, "--task pitch --activation 3").stdout == """
    pitch #3: met its deadline of 40, with 20 to spare
      released at 100, finished at 120
      response 20 = 20 running + 0 waiting
      20  100.0%  running

      from   to  ticks
       100  120     20  running

    """

  expect run_piped(log_pitch, three_activations, "--task pitch --activation 4")
    == stopped(2, "the trace doesn't show activation 4 of pitch")
  expect run_piped(log_pitch, "", "--activation 3").stderr.contains("--activation needs --task")
  expect run_piped(log_pitch, "", "--task pitch --activation 3 --list").stderr.contains("together")
}

test "--activation takes the largest number that a trace may have" with scenarios {
  last = Int.max_value()
  expect run_piped(log_pitch, "0 release pitch {last}\n", "--task pitch --activation {last}").stdout
    .starts_with("pitch #{last}: unknown")
}

test "any activation that the report names can be asked for" (number: Tick) with scenarios {
  trace = "0 switch pitch\n0 release pitch {number}\n9 finish pitch {number}\n"
  title = "pitch #{number}: met its deadline of 40, with 31 to spare\n"
  expect run_piped(log_pitch, trace).stdout.contains(title)
  expect run_piped(log_pitch, trace, "--task pitch --activation {number}").stdout.starts_with(title)
}

test "a queued activation's timeline shows an equal task and nested interrupts" with scenarios {
  trace = """
    0 release pitch 1
    0 switch pitch
    4 switch roll
    10 release pitch 2
    12 switch pitch
    15 finish pitch 1
    16 enter timer
    17 enter radio
    17 switch roll
    19 exit radio
    20 exit timer
    23 switch pitch
    31 finish pitch 2

    """

  expect run_on(pitch_roll_nav_logger, trace, "--task pitch --activation 2") == printed("""
    pitch #2: missed its deadline of 20, by 1
      released at 10, queued until 15, finished at 31
      response 21 = 9 running + 12 waiting
      9  42.9%  running
      5  23.8%  behind roll, of equal priority
      3  14.3%  behind its own earlier activation
      2   9.5%  interrupted by timer
      2   9.5%  interrupted by radio

      from  to  ticks
        10  12      2  behind roll, of equal priority
        12  15      3  behind its own earlier activation
        15  16      1  running
        16  17      1  interrupted by timer
        17  19      2  interrupted by radio
        19  20      1  interrupted by timer
        20  23      3  behind roll, of equal priority
        23  31      8  running

    """)
}

test "a timeline follows a chain as it grows, becomes a deadlock and comes apart" with scenarios {
  trace = """
    0 switch logger
    0 lock logger table
    0 switch nav
    0 lock nav bus
    0 release pitch 1
    0 switch pitch
    1 wait pitch bus
    1 switch nav
    2 wait nav table
    5 switch logger
    7 wait logger bus
    9 switch idle
    12 timeout logger bus
    14 end

    """

  expect run_on(pitch_roll_nav_logger, trace, "--task pitch --activation 1") == printed("""
    pitch #1: unknown, since the trace ends first
      released at 0, still open when the trace ends at 14
      response 14+ = 1 running + 13 waiting
      5  35.7%  needs bus, held by nav, which needs table, held by logger, which needs bus, held by nav; deadlock
      4  28.6%  needs bus, held by nav; nav ran
      2  14.3%  needs bus, held by nav, which needs table, held by logger; logger ran
      2  14.3%  needs bus, held by nav, which needs table, held by logger; nothing ran
      1   7.1%  running

      from  to  ticks
         0   1      1  running
         1   5      4  needs bus, held by nav; nav ran
         5   7      2  needs bus, held by nav, which needs table, held by logger; logger ran
         7  12      5  needs bus, held by nav, which needs table, held by logger, which needs bus, held by nav; deadlock
        12  14      2  needs bus, held by nav, which needs table, held by logger; nothing ran

    """)
}

test "an activation that a gap hid can't be asked for" with scenarios {
  trace = "0 release pitch 1\n1 gap\n50 resume idle\n60 release pitch 3\n"
  expect run_on(pitch_roll_nav_logger, trace, "--task pitch --activation 2")
    == stopped(2, "the trace doesn't show activation 2 of pitch")
}
