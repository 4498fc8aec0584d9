// The owner's examples of traces and options that could mislead, run through the real main.
import server/scenarios
import ./command/harness { printed, run_on }
import ./command/samples { high_low }

const late_high = "0 release high 1\n0 switch high\n20 finish high 1\n"

test "a second --task is a bad option" with scenarios {
  outcome = run_on(high_low, late_high, "--check --task high --task low")
  expect outcome.exit_code == 2 and outcome.stdout == "" and outcome.stderr.contains("--task")
}

test "a deadlock in which a task spins is a deadlock, and not a loss" with scenarios {
  trace = """
    0 switch low
    0 lock low a
    1 release high 1
    1 switch high
    1 lock high b
    2 wait high a
    2 switch low
    3 wait low b
    100 end

    """

  expect run_on(high_low, trace, "--task high") == printed("""
    PROCESSOR TIME
    100 ticks, from 0 to 100, with 0 gaps
       1   1.0%  task high
      99  99.0%  task low
       0   0.0%  idle
       0   0.0%  trace gap

    DEADLINES
      task  priority  deadline  met  missed  unknown  unseen  worst
      high         3        10    0       1        0       0    99+

    WORST CASES
    high #1: missed its deadline of 10, by at least 89
      released at 1, still open when the trace ends at 100
      response 99+ = 1 running + 98 waiting
      97  98.0%  needs a, held by low, which needs b, held by high; deadlock
       1   1.0%  running
       1   1.0%  needs a, held by low; low ran

    DELAYS BY LESS URGENT WORK
      task  episodes  ticks lost  worst
      high         1           1      1

    high #1: lost 1 tick to less urgent work, from 2 to 3
      1  100.0%  needs a, held by low; low ran

    """)
}

test "a name with a # in it is refused, and isn't merged with another" with scenarios {
  trace = """
    0 switch low # boot
    0 lock low uart#1
    0 sleep low dma
    5 wake low
    5 unlock low uart#1
    5 lock low uart#2
    5 sleep low dma
    8 wake low

    """

  outcome = run_on(high_low, trace)
  expect outcome.exit_code == 1 and outcome.stdout == ""
  expect outcome.stderr.starts_with("whylate: trace.txt:2: 'uart#1' isn't a name")
}
