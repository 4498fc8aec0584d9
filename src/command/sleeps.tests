// Sleeping tasks, as the report, a timeline and the CSV show them.
import server/scenarios
import ./harness { printed, run_on, run_piped, stopped }
import ./samples { log_pitch, pitch_logger, pitch_nav_logger }

test "a task's own sleep isn't blamed on what ran meanwhile" with scenarios {
  trace = """
    0 release pitch 1
    0 release logger 1
    0 switch pitch
    2 sleep pitch dma
    3 switch logger
    8 enter dma
    9 wake pitch
    10 exit dma
    12 switch pitch
    16 finish pitch 1
    16 switch logger
    20 finish logger 1

    """

  expect run_on(pitch_logger, trace) == printed("""
    PROCESSOR TIME
    20 ticks, from 0 to 20, with 0 gaps
       7  35.0%  task pitch
      11  55.0%  task logger
       2  10.0%  interrupt dma
       0   0.0%  idle
       0   0.0%  trace gap

    DEADLINES
      task    priority  deadline  met  missed  unknown  unseen  worst
      pitch         30        40    1       0        0       0     16
      logger         1       400    1       0        0       0     20

    WORST CASES
    pitch #1: met its deadline of 40, with 24 to spare
      released at 0, finished at 16
      response 16 = 7 running + 9 waiting
      7  43.8%  running
      6  37.5%  asleep on dma
      2  12.5%  ready, but less urgent logger ran
      1   6.3%  interrupted by dma

    logger #1: met its deadline of 400, with 380 to spare
      released at 0, finished at 20
      response 20 = 11 running + 9 waiting
      11  55.0%  running
       7  35.0%  preempted by pitch
       2  10.0%  interrupted by dma

    DELAYS BY LESS URGENT WORK
      task   episodes  ticks lost  worst
      pitch         1           2      2

    pitch #1: lost 2 ticks to less urgent work, from 10 to 12
      2  100.0%  ready, but less urgent logger ran

    """)
}

test "the CSV gives a sleep to each open activation, queued or not" with scenarios {
  trace = """
    0 switch pitch
    0 sleep pitch timer
    0 switch logger
    5 release pitch 1
    8 wake pitch
    8 switch pitch
    10 sleep pitch dma
    10 switch logger
    45 release pitch 2
    50 wake pitch
    51 switch pitch
    54 finish pitch 1
    60 finish pitch 2

    """

  expect run_on(pitch_logger, trace, "--list") == printed("""
    task,activation,verdict,release,end,response,whole,running,earlier_activation,preempted,interrupted,blocked,passed_over,idle,gap,asleep
    pitch,1,missed,5,54,49,true,5,0,0,0,0,1,0,0,43
    pitch,2,met,45,60,15,true,6,3,0,0,0,1,0,0,5

    """)
}

test "a switch to a sleeper is refused, even after a release" with scenarios {
  trace = """
    0 release pitch 1
    0 switch pitch
    2 sleep pitch dma
    2 switch idle
    40 release pitch 2
    40 switch pitch
    45 finish pitch 1

    """

  expect run_on(pitch_logger, trace) == stopped(1, "trace.txt:6: pitch is asleep on dma")
}

test "a task can't be stated both to sleep and to wait" with scenarios {
  trace = """
    0 gap
    5 state holds logger bus
    5 state sleeps pitch dma
    5 state waits pitch bus
    5 resume logger
    9 end
    """

  expect run_on(pitch_logger, trace) == stopped(1, "trace.txt:4: pitch is asleep on dma")
}

test "a timeline shows when a chain ends at a sleeper" with scenarios {
  trace = """
    0 switch logger
    0 lock logger table
    1 release nav 1
    1 switch nav
    1 lock nav bus
    2 wait nav table
    2 switch logger
    3 release pitch 1
    3 switch pitch
    4 wait pitch bus
    4 switch logger
    5 sleep logger flash
    7 switch idle
    9 enter radio
    11 exit radio
    15 wake logger
    17 switch logger
    18 unlock logger table
    18 lock nav table
    18 switch nav
    20 unlock nav table
    20 unlock nav bus
    20 lock pitch bus
    20 switch pitch
    22 unlock pitch bus
    23 finish pitch 1

    """

  expect run_on(pitch_nav_logger, trace, "--task pitch --activation 1") == printed("""
    pitch #1: met its deadline of 40, with 20 to spare
      released at 3, finished at 23
      response 20 = 4 running + 16 waiting
      8  40.0%  needs bus, held by nav, which needs table, held by logger, which is asleep on flash
      4  20.0%  running
      4  20.0%  needs bus, held by nav, which needs table, held by logger; logger ran
      2  10.0%  needs bus, held by nav, which needs table, held by logger; nothing ran
      2  10.0%  needs bus, held by nav; nav ran

      from  to  ticks
         3   4      1  running
         4   7      3  needs bus, held by nav, which needs table, held by logger; logger ran
         7  15      8  needs bus, held by nav, which needs table, held by logger, which is asleep on flash
        15  17      2  needs bus, held by nav, which needs table, held by logger; nothing ran
        17  18      1  needs bus, held by nav, which needs table, held by logger; logger ran
        18  20      2  needs bus, held by nav; nav ran
        20  23      3  running

    """)
}

test "a less urgent holder that sleeps causes an episode, even on an idle processor"
    with scenarios {
  trace = """
    0 switch logger
    2 lock logger bus
    4 sleep logger flash
    4 switch idle
    10 release pitch 1
    10 switch pitch
    12 wait pitch bus
    12 switch idle
    33 enter spi
    34 wake logger
    34 exit spi
    34 switch logger
    35 sleep logger flash
    35 switch idle
    40 wake logger
    40 switch logger
    42 unlock logger bus
    42 lock pitch bus
    42 switch pitch
    50 unlock pitch bus
    52 finish pitch 1

    """

  expect run_on(pitch_logger, trace, "--worst 0") == printed("""
    PROCESSOR TIME
    52 ticks, from 0 to 52, with 0 gaps
      12  23.1%  task pitch
       7  13.5%  task logger
       1   1.9%  interrupt spi
      32  61.5%  idle
       0   0.0%  trace gap

    DEADLINES
      task    priority  deadline  met  missed  unknown  unseen  worst
      pitch         30        40    0       1        0       0     42
      logger         1       400    0       0        0       0      -

    DELAYS BY LESS URGENT WORK
      task   episodes  ticks lost  worst
      pitch         1          30     30

    pitch #1: lost 30 ticks to less urgent work, from 12 to 42
      27  90.0%  needs bus, held by logger, which is asleep on flash
       3  10.0%  needs bus, held by logger; logger ran

    SLEEPS WITH A LOCK HELD
      task    lock  asleep on  sleeps  ticks  longest  from
      logger  bus   flash           2     35       30     4

    """)
}

test "a more urgent holder that sleeps causes no episode, and has a row for each lock"
    with scenarios {
  trace = """
    0 release pitch 1
    0 release nav 1
    0 switch pitch
    1 lock pitch table
    1 lock pitch bus
    2 sleep pitch adc
    2 switch nav
    4 wait nav bus
    4 switch logger
    14 wake pitch
    14 switch pitch
    15 unlock pitch bus
    15 lock nav bus
    15 unlock pitch table
    16 finish pitch 1
    16 switch nav
    18 unlock nav bus
    20 finish nav 1

    """

  expect run_on(pitch_nav_logger, trace) == printed("""
    PROCESSOR TIME
    20 ticks, from 0 to 20, with 0 gaps
       4  20.0%  task pitch
       6  30.0%  task nav
      10  50.0%  task logger
       0   0.0%  idle
       0   0.0%  trace gap

    DEADLINES
      task    priority  deadline  met  missed  unknown  unseen  worst
      pitch         30        40    1       0        0       0     16
      nav           20       120    1       0        0       0     20
      logger         1       400    0       0        0       0      -

    WORST CASES
    pitch #1: met its deadline of 40, with 24 to spare
      released at 0, finished at 16
      response 16 = 4 running + 12 waiting
      12  75.0%  asleep on adc
       4  25.0%  running

    nav #1: met its deadline of 120, with 100 to spare
      released at 0, finished at 20
      response 20 = 6 running + 14 waiting
      10  50.0%  needs bus, held by pitch, which is asleep on adc
       6  30.0%  running
       3  15.0%  preempted by pitch
       1   5.0%  needs bus, held by pitch; pitch ran

    DELAYS BY LESS URGENT WORK
    none

    SLEEPS WITH A LOCK HELD
      task   lock   asleep on  sleeps  ticks  longest  from
      pitch  bus    adc             1     12       12     2
      pitch  table  adc             1     12       12     2

    """)
}

test "a sleep that a gap interrupts counts twice, and its length is a lower bound" with scenarios {
  trace = """
    0 release logger 1
    0 release pitch 1
    0 switch pitch
    0 lock pitch bus
    0 sleep pitch dma
    0 switch logger
    1 lock logger table
    2 sleep logger flash
    2 switch idle
    6 gap
    10 state open logger 1
    10 state holds logger table
    10 state sleeps logger flash
    10 resume idle
    17 wake logger
    17 switch logger
    18 unlock logger table
    20 finish logger 1

    """

  expect run_on(pitch_logger, trace, "--task logger") == printed("""
    PROCESSOR TIME
    20 ticks, from 0 to 20, with 1 gap
       0   0.0%  task pitch
       5  25.0%  task logger
      11  55.0%  idle
       4  20.0%  trace gap

    DEADLINES
      task    priority  deadline  met  missed  unknown  unseen  worst
      logger         1       400    0       0        1       0     20

    WORST CASES
    logger #1: unknown, since it touches a trace gap
      released at 0, finished at 20
      response 20 = 5 running + 15 waiting
      11  55.0%  asleep on flash
       5  25.0%  running
       4  20.0%  unknown, in a trace gap

    DELAYS BY LESS URGENT WORK
    none

    SLEEPS WITH A LOCK HELD
      task    lock   asleep on  sleeps  ticks  longest  from
      logger  table  flash           2     11       7+    10

    """)
}

test "sleeps with a lock held end the report, unless --task leaves them out" with scenarios {
  trace = "0 switch log\n0 lock log bus\n2 sleep log flash\n9 end\n"
  options = each("", "--worst 0 --episodes 0", "--task log")
  expect run_piped(log_pitch, trace, options).stdout.ends_with("""
    none

    SLEEPS WITH A LOCK HELD
      task  lock  asleep on  sleeps  ticks  longest  from
      log   bus   flash           1      7       7+     2

    """)

  expect run_piped(log_pitch, trace, "--task pitch").stdout.ends_with("URGENT WORK\nnone\n")
}
