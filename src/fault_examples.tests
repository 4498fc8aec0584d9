// The owner's examples of traces and options that could mislead, run through the real main.
import server/scenarios
import ./command/harness { not_passed, printed, run_on }
import ./command/samples { high_low, high_low_mid }

test "no task passes if the recorder died, and one that missed still fails" with scenarios {
  trace = """
    0 release high 1
    0 release mid 1
    0 switch high
    5 finish high 1
    5 switch mid
    60 finish mid 1
    60 switch idle
    66 gap
    1000000 end

    """

  expect run_on(high_low_mid, trace, "--check") == not_passed("""
    high: UNKNOWN, the gap at 66 may hide a miss
    mid: FAIL, 1 of 1 missed the deadline of 50, worst 60 (#1)
    low: UNKNOWN, the gap at 66 may hide a miss

    """)
}

test "each task is told of the earliest gap that may hide a miss of its own" with scenarios {
  trace = """
    0 gap
    4 resume idle
    10 release high 1
    10 release low 1
    10 switch high
    15 finish high 1
    15 switch low
    18 finish low 1
    18 switch idle
    20 gap
    30 resume idle
    40 release mid 9
    40 switch mid
    45 finish mid 9
    45 switch idle
    50 gap
    1000 state open high 2
    1000 resume high
    1002 release high 3
    1003 release low 2
    1005 end

    """

  expect run_on(high_low_mid, trace, "--check") == not_passed("""
    high: UNKNOWN, the gap at 50 may hide a miss
    mid: UNKNOWN, the gap at 20 may hide a miss
    low: PASS, 1 of 1 met the deadline of 1000, worst 8 (#1)

    """)
}

test "a run may join a running system, and neither file needs a newline after an end"
    with scenarios {
  trace = """
    # joins a running system
    0 gap
    500 resume idle
    510 release high 7 # first#1
    510 switch high
    515 finish high 7
    515 switch idle
    520 gap
    525 resume idle
    530 release high 8
    530 switch high
    537 finish high 8
    540 end
    """

  expect run_on(high_low.trim_end(), trace, "--check --task high")
    == printed("high: PASS, 2 of 2 met the deadline of 10, worst 7 (#8)\n")
}

const late_high = "0 release high 1\n0 switch high\n20 finish high 1\n"

test "a second --task is a bad option" with scenarios {
  outcome = run_on(high_low, late_high, "--check --task high --task low")
  expect outcome.exit_code == 2 and outcome.stdout == "" and outcome.stderr.contains("--task")
}

test "a deadlock in which a task spins is a deadlock, and not a loss" with scenarios {
  trace = """
    0 switch low
    0 lock low a
    1 release high 1
    1 switch high
    1 lock high b
    2 wait high a
    2 switch low
    3 wait low b
    100 end

    """

  expect run_on(high_low, trace, "--task high") == printed("""
    PROCESSOR TIME
    100 ticks, from 0 to 100, with 0 gaps
       1   1.0%  task high
      99  99.0%  task low
       0   0.0%  idle
       0   0.0%  trace gap

    DEADLINES
      task  priority  deadline  met  missed  unknown  unseen  worst
      high         3        10    0       1        0       0    99+

    WORST CASES
    high #1: missed its deadline of 10, by at least 89
      released at 1, still open when the trace ends at 100
      response 99+ = 1 running + 98 waiting
      97  98.0%  needs a, held by low, which needs b, held by high; deadlock
       1   1.0%  running
       1   1.0%  needs a, held by low; low ran

    DELAYS BY LESS URGENT WORK
      task  episodes  ticks lost  worst
      high         1           1      1

    high #1: lost 1 tick to less urgent work, from 2 to 3
      1  100.0%  needs a, held by low; low ran

    """)
}

test "a name with a # in it is refused, and isn't merged with another" with scenarios {
  trace = """
    0 switch low # boot
    0 lock low uart#1
    0 sleep low dma
    5 wake low
    5 unlock low uart#1
    5 lock low uart#2
    5 sleep low dma
    8 wake low

    """

  outcome = run_on(high_low, trace)
  expect outcome.exit_code == 1 and outcome.stdout == ""
  expect outcome.stderr.starts_with("whylate: trace.txt:2: 'uart#1' isn't a name")
}
