// The report's sections, and the options that say what goes in them.
import server/scenarios
import ./harness { printed, run_on, run_piped, stopped }
import ./samples {
  example_report, example_tasks, example_trace, high_low, log_pitch, pitch_roll_nav_logger,
  three_activations,
}

test "the example gives its report, and each other view of it runs" with scenarios {
  expect run_on(example_tasks, example_trace) == printed(example_report.utf8_lossy())
  expect run_on(example_tasks, example_trace, "--list").stdout
    .contains("\npitch,4,unknown,150,162,12,true,6,0,0,0,0,0,0,6,0\n")
  expect run_on(example_tasks, example_trace, "--task pitch --activation 3").stdout
    .contains("queued until 110")
}

test "every tick is in the processor's time" with scenarios {
  trace = "100 switch log\n110 enter timer\n112 exit timer\n120 gap\n125 resume idle\n150 end\n"
  expect run_piped(log_pitch, trace).stdout.starts_with("""
    PROCESSOR TIME
    50 ticks, from 100 to 150, with 1 gap
       0   0.0%  task pitch
      18  36.0%  task log
       2   4.0%  interrupt timer
      25  50.0%  idle
       5  10.0%  trace gap

    """)
}

test "each task's activations are counted by verdict" with scenarios {
  trace = """
    0 switch pitch
    0 release pitch 1
    10 finish pitch 1
    50 release pitch 2
    55 gap
    200 state open pitch 5
    200 resume pitch
    245 finish pitch 5

    """

  expect run_piped(log_pitch, trace).stdout.contains("""
    DEADLINES
      task   priority  deadline  met  missed  unknown  unseen  worst
      pitch        30        40    1       1        1       2    45+
      log           1       900    0       0        0       0      -

    """)
}

test "the worst response includes the time behind an earlier activation" with scenarios {
  // The first has the longer turn, and the second the longer response.
  trace = """
    0 switch pitch
    0 release pitch 1
    5 release pitch 2
    30 finish pitch 1
    50 finish pitch 2

    """

  expect run_piped(log_pitch, trace).stdout
    .contains("\n  pitch        30        40    1       1        0       0     45\n")
}

// Returns the first line of each case that the report explains.
fn case_titles(options: Str = "") -> List<Text> {
  report = run_piped(log_pitch, three_activations, options).stdout
  report.lines().filter(line => line.starts_with("pitch #")).map(line => "{line}")
}

test "--worst says how many cases to explain" with scenarios {
  missed = "pitch #2: missed its deadline of 40, by 5"
  expect case_titles() == [missed]
  expect case_titles("--worst 2") == [missed, "pitch #3: met its deadline of 40, with 20 to spare"]
  expect case_titles("--worst 0").is_empty()
  expect case_titles("--worst 0 --worst 1") == [missed]
  expect run_piped(log_pitch, "", "--worst -1").exit_code == 2
}

test "the worst cases say none only if no task has an activation" with scenarios {
  expect run_piped(log_pitch, three_activations).stdout.contains("\nWORST CASES\npitch #2")
  expect run_piped(log_pitch, three_activations, "--task log").stdout
    .contains("\nWORST CASES\nnone\n\nDELAYS")
}

test "every episode is counted, and --episodes says how many to explain" with scenarios {
  trace = """
    0 switch log
    0 lock log bus
    1 release pitch 1
    3 switch pitch
    4 wait pitch bus
    4 switch log
    6 enter timer
    7 exit timer
    10 end
    """

  worst = """
    DELAYS BY LESS URGENT WORK
      task   episodes  ticks lost  worst
      pitch         2           7      5

    pitch #1: lost 5 ticks to less urgent work, from 4 to 10
      5  83.3%  needs bus, held by log; log ran
      1  16.7%  needs bus, held by log; interrupt timer ran

    """

  second = """
    pitch #1: lost 2 ticks to less urgent work, from 1 to 3
      2  100.0%  ready, but less urgent log ran, holding bus

    """

  expect run_piped(log_pitch, trace).stdout.ends_with(worst)
  expect run_piped(log_pitch, trace, "--episodes 9").stdout.ends_with("{worst}\n{second}")
  expect run_piped(log_pitch, three_activations).stdout.ends_with("URGENT WORK\nnone\n")
}

test "the worst episode is the one that lost most, and not the longest" with scenarios {
  trace = """
    0 switch log
    0 release pitch 1
    1 enter timer
    9 exit timer
    10 switch pitch
    11 switch log
    14 switch pitch
    15 switch log
    18 end
    """

  expect run_piped(log_pitch, trace).stdout.ends_with("""
      task   episodes  ticks lost  worst
      pitch         3           8      3

    pitch #1: lost 3 ticks to less urgent work, from 11 to 14
      3  100.0%  ready, but less urgent log ran

    """)
}

test "--task leaves the other tasks out" with scenarios {
  expect case_titles("--task pitch").size == 1
  expect case_titles("--task log").is_empty()
  expect run_piped(log_pitch, three_activations, "--task log --list").stdout.lines().size == 1
  expect run_piped(log_pitch, "", "--task yaw") == stopped(2, "'yaw' isn't in the task file")
}

test "a deadlock in which a task spins is a deadlock, and not a loss" with scenarios {
  trace = """
    0 switch low
    0 lock low a
    1 release high 1
    1 switch high
    1 lock high b
    2 wait high a
    2 switch low
    3 wait low b
    100 end

    """

  expect run_on(high_low, trace, "--task high") == printed("""
    PROCESSOR TIME
    100 ticks, from 0 to 100, with 0 gaps
       1   1.0%  task high
      99  99.0%  task low
       0   0.0%  idle
       0   0.0%  trace gap

    DEADLINES
      task  priority  deadline  met  missed  unknown  unseen  worst
      high         3        10    0       1        0       0    99+

    WORST CASES
    high #1: missed its deadline of 10, by at least 89
      released at 1, still open when the trace ends at 100
      response 99+ = 1 running + 98 waiting
      97  98.0%  needs a, held by low, which needs b, held by high; deadlock
       1   1.0%  running
       1   1.0%  needs a, held by low; low ran

    DELAYS BY LESS URGENT WORK
      task  episodes  ticks lost  worst
      high         1           1      1

    high #1: lost 1 tick to less urgent work, from 2 to 3
      1  100.0%  needs a, held by low; low ran

    """)
}

test "the worst cases say what the gaps and the trace's end leave unknown" with scenarios {
  trace = """
    0 release pitch 1
    0 switch pitch
    5 release pitch 2
    8 gap
    12 state open pitch 2
    12 resume pitch
    15 finish pitch 2
    20 gap
    60 state open pitch 5
    60 resume pitch
    85 finish pitch 5
    90 release pitch 6
    93 end

    """

  expect run_on(pitch_roll_nav_logger, trace, "--task pitch --worst 9") == printed("""
    PROCESSOR TIME
    93 ticks, from 0 to 93, with 2 gaps
      49  52.7%  task pitch
       0   0.0%  task roll
       0   0.0%  task nav
       0   0.0%  task logger
       0   0.0%  idle
      44  47.3%  trace gap

    DEADLINES
      task   priority  deadline  met  missed  unknown  unseen  worst
      pitch        30        20    0       1        3       2    25+

    WORST CASES
    pitch #5: missed its deadline of 20, by at least 5
      released in the gap that ends at 60, finished at 85
      response 25+ = 25 running + 0 waiting
      25  100.0%  running

    pitch #2: unknown, since it touches a trace gap
      released at 5, queued until at least 8, finished at 15
      response 10 = 3 running + 7 waiting
      4  40.0%  unknown, in a trace gap
      3  30.0%  behind its own earlier activation
      3  30.0%  running

    pitch #1: unknown, since it touches a trace gap
      released at 0, lost in the gap that starts at 8
      response 8+ = 8 running + 0 waiting
      8  100.0%  running

    pitch #6: unknown, since the trace ends first
      released at 90, still open when the trace ends at 93
      response 3+ = 3 running + 0 waiting
      3  100.0%  running

    DELAYS BY LESS URGENT WORK
    none

    """)
}

test "an interrupt, a lock and what's slept on may share a name, and are kept apart"
    with scenarios {
  trace = """
    0 switch logger
    0 lock logger table
    0 lock logger bus
    1 release pitch 1
    3 unlock logger table
    4 switch pitch
    4 sleep pitch table
    4 switch logger
    5 enter bus
    6 wake pitch
    6 exit bus
    6 switch pitch
    7 wait pitch bus
    7 switch nav
    11 switch logger
    12 sleep logger bus
    12 switch idle
    13 enter table
    14 exit table
    15 timeout pitch bus
    15 switch pitch
    17 finish pitch 1
    18 wake logger

    """

  expect run_on(pitch_roll_nav_logger, trace, "--worst 0 --episodes 2") == printed("""
    PROCESSOR TIME
    18 ticks, from 0 to 18, with 0 gaps
      4  22.2%  task pitch
      0   0.0%  task roll
      4  22.2%  task nav
      6  33.3%  task logger
      1   5.6%  interrupt bus
      1   5.6%  interrupt table
      2  11.1%  idle
      0   0.0%  trace gap

    DEADLINES
      task    priority  deadline  met  missed  unknown  unseen  worst
      pitch         30        20    1       0        0       0     16
      roll          30        40    0       0        0       0      -
      nav           20       100    0       0        0       0      -
      logger         1       400    0       0        0       0      -

    DELAYS BY LESS URGENT WORK
      task   episodes  ticks lost  worst
      pitch         2          11      8

    pitch #1: lost 8 ticks to less urgent work, from 7 to 15
      4  50.0%  needs bus, held by logger; nav ran instead
      3  37.5%  needs bus, held by logger, which is asleep on bus
      1  12.5%  needs bus, held by logger; logger ran

    pitch #1: lost 3 ticks to less urgent work, from 1 to 4
      2  66.7%  ready, but less urgent logger ran, holding table and bus
      1  33.3%  ready, but less urgent logger ran, holding bus

    SLEEPS WITH A LOCK HELD
      task    lock  asleep on  sleeps  ticks  longest  from
      logger  bus   bus             1      6        6    12

    """)
}

test "a count of ticks has no commas, though the count of gaps does" with scenarios {
  gaps = "0 gap\n0 resume log\n".repeat(1000)
  report = run_piped(log_pitch, "{gaps}0 release pitch 1\n1200 end\n").stdout
  expect report.contains("\n1200 ticks, from 0 to 1200, with 1,000 gaps\n")
  expect report.contains("\npitch #1: lost 1200 ticks to less urgent work")
}
