// The lines that --check prints, and its exit codes.
import server/scenarios
import ./harness { not_passed, printed, run_on, stopped }
import ./samples { high_low, high_low_mid, logger_pitch_nav, pitch_roll_nav_logger }

const late_pitch = """
  0 release pitch 1
  0 release nav 1
  0 switch pitch
  12 finish pitch 1
  12 switch nav
  20 lock nav bus
  45 sleep nav dma
  45 switch idle
  50 release pitch 2
  50 switch pitch
  54 wait pitch bus
  54 switch idle
  95 wake nav
  95 switch nav
  100 release pitch 3
  100 unlock nav bus
  100 finish nav 1
  100 lock pitch bus
  100 switch pitch
  105 unlock pitch bus
  110 finish pitch 2
  141 finish pitch 3
  141 switch idle
  150 end
  """

// The deadline of pitch #2 is at 90.
const left_open = """
  0 release pitch 1
  0 switch pitch
  12 finish pitch 1
  12 switch idle
  45 release nav 1
  45 switch nav
  50 release pitch 2
  50 switch pitch
  """

test "--check prints a line for each task, and exits with 4 if one missed" with scenarios {
  expect run_on(logger_pitch_nav, late_pitch, "--check") == not_passed("""
    pitch: FAIL, 2 of 3 missed the deadline of 40, worst 60 (#2)
    nav: PASS, 1 of 1 met the deadline of 120, worst 100 (#1)
    logger: no activations to check

    """)
}

test "--check exits with 0 if all met, and ignores --worst and --episodes" with scenarios {
  equals = "yaw priority 5 deadline 20\nroll priority 5 deadline 30\n"
  trace = """
    0 release yaw 7
    0 release roll 1
    0 switch yaw
    10 finish yaw 7
    10 switch roll
    25 finish roll 1
    25 switch idle
    50 release yaw 8
    50 switch yaw
    55 enter radio
    60 exit radio
    70 finish yaw 8
    70 switch idle
    100 release yaw 9
    100 switch yaw
    120 finish yaw 9
    120 switch idle

    """

  expect run_on(equals, trace, "--check --worst 0 --episodes 5") == printed("""
    yaw: PASS, 3 of 3 met the deadline of 20, worst 20 (#8)
    roll: PASS, 1 of 1 met the deadline of 30, worst 25 (#1)

    """)
}

test "--check leaves out what's open at the end and not yet late" with scenarios {
  expect run_on(logger_pitch_nav, "{left_open}\n90 end\n", "--check") == printed("""
    pitch: PASS, 1 of 1 met the deadline of 40, worst 12 (#1)
    nav: no activations to check
    logger: no activations to check

    """)
}

test "--check fails what's open at the end and already late" with scenarios {
  expect run_on(logger_pitch_nav, "{left_open}\n91 end\n", "--check") == not_passed("""
    pitch: FAIL, 1 of 2 missed the deadline of 40, worst 41+ (#2)
    nav: no activations to check
    logger: no activations to check

    """)
}

test "with --task, only that task is printed and decides the exit code" with scenarios {
  expect run_on(logger_pitch_nav, late_pitch, "--check --task nav")
    == printed("nav: PASS, 1 of 1 met the deadline of 120, worst 100 (#1)\n")
  expect run_on(logger_pitch_nav, late_pitch, "--check --task pitch")
    == not_passed("pitch: FAIL, 2 of 3 missed the deadline of 40, worst 60 (#2)\n")
}

test "--check can't be used with --list or --activation" with scenarios {
  other = each("--list", "--activation 1", "--task pitch --activation 1")
  outcome = run_on(logger_pitch_nav, late_pitch, "--check {other}")
  expect outcome.exit_code == 2 and outcome.stdout == ""
  expect outcome.stderr.contains("--check and --")
}

test "a bad line comes before a missed deadline" with scenarios {
  trace = "0 release pitch 1\n0 switch pitch\n60 finish pitch 1\n61 finish pitch 2\n"
  expect run_on(logger_pitch_nav, trace, "--check")
    == stopped(1, "trace.txt:4: pitch has no open activation")
}

test "without --check, a missed deadline still exits with 0" with scenarios {
  expect run_on(logger_pitch_nav, "{left_open}\n91 end\n", "--list --task pitch") == printed("""
    task,activation,verdict,release,end,response,whole,running,earlier_activation,preempted,interrupted,blocked,passed_over,idle,gap,asleep
    pitch,1,met,0,12,12,true,12,0,0,0,0,0,0,0,0
    pitch,2,missed,50,91,41,false,41,0,0,0,0,0,0,0,0

    """)
}

test "--check exits with 4 if a gap may hide a miss in a checked task" with scenarios {
  trace = "{left_open}\n55 gap\n100 state open nav 1\n100 resume nav\n"
  expect run_on(logger_pitch_nav, trace, "--check") == not_passed("""
    pitch: UNKNOWN, 1 met the deadline of 40, 1 unknown, 0 unseen, worst 12 (#1)
    nav: UNKNOWN, the gap at 55 may hide a miss
    logger: UNKNOWN, the gap at 55 may hide a miss

    """)

  expect run_on(logger_pitch_nav, "{trace}101 release nav 2\n", "--check --task nav")
    == printed("nav: no activations to check\n")
}

test "no task passes if the recorder died, and one that missed still fails" with scenarios {
  trace = """
    0 release high 1
    0 release mid 1
    0 switch high
    5 finish high 1
    5 switch mid
    60 finish mid 1
    60 switch idle
    66 gap
    1000000 end

    """

  expect run_on(high_low_mid, trace, "--check") == not_passed("""
    high: UNKNOWN, the gap at 66 may hide a miss
    mid: FAIL, 1 of 1 missed the deadline of 50, worst 60 (#1)
    low: UNKNOWN, the gap at 66 may hide a miss

    """)
}

test "each task is told of the earliest gap that may hide a miss of its own" with scenarios {
  trace = """
    0 gap
    4 resume idle
    10 release high 1
    10 release low 1
    10 switch high
    15 finish high 1
    15 switch low
    18 finish low 1
    18 switch idle
    20 gap
    30 resume idle
    40 release mid 9
    40 switch mid
    45 finish mid 9
    45 switch idle
    50 gap
    1000 state open high 2
    1000 resume high
    1002 release high 3
    1003 release low 2
    1005 end

    """

  expect run_on(high_low_mid, trace, "--check") == not_passed("""
    high: UNKNOWN, the gap at 50 may hide a miss
    mid: UNKNOWN, the gap at 20 may hide a miss
    low: PASS, 1 of 1 met the deadline of 1000, worst 8 (#1)

    """)
}

test "a run may join a running system, and neither file needs a newline after an end"
    with scenarios {
  trace = """
    # joins a running system
    0 gap
    500 resume idle
    510 release high 7 # first#1
    510 switch high
    515 finish high 7
    515 switch idle
    520 gap
    525 resume idle
    530 release high 8
    530 switch high
    537 finish high 8
    540 end
    """

  expect run_on(high_low.trim_end(), trace, "--check --task high")
    == printed("high: PASS, 2 of 2 met the deadline of 10, worst 7 (#8)\n")
}

test "a recording that joins within an activation can't pass for that task, but can for another"
    with scenarios {
  trace = """
    0 gap
    5 state open logger 7
    5 resume logger
    6 finish logger 7
    10 release pitch 3
    10 release roll 3
    10 switch pitch
    12 finish pitch 3
    12 switch roll
    15 finish roll 3
    15 switch idle
    30 release roll 4
    30 gap
    30 state open roll 4
    30 resume idle
    30 release pitch 4
    31 release logger 8
    33 end

    """

  expect run_on(pitch_roll_nav_logger, trace, "--check") == not_passed("""
    pitch: PASS, 1 of 1 met the deadline of 20, worst 2 (#3)
    roll: UNKNOWN, the gap at 30 may hide a miss
    nav: UNKNOWN, the gap at 30 may hide a miss
    logger: UNKNOWN, 0 met the deadline of 400, 1 unknown, 0 unseen, worst 1+ (#7)

    """)
}
