PROCESSOR TIME
200 ticks, from 0 to 200, with 1 gap
  42  21.0%  task pitch
  25  12.5%  task nav
  27  13.5%  task telemetry
  49  24.5%  task logger
   3   1.5%  interrupt radio
  48  24.0%  idle
   6   3.0%  trace gap

DEADLINES
  task       priority  deadline  met  missed  unknown  unseen  worst
  pitch            30        40    2       1        1       0     60
  nav              20       120    1       0        0       0    100
  telemetry        10       150    1       0        0       0     30
  logger            1       400    1       0        0       0    140

WORST CASES
pitch #2: missed its deadline of 40, by 20
  released at 50, finished at 110
  response 60 = 12 running + 48 waiting
  27  45.0%  needs bus, held by nav, which needs table, held by logger; telemetry ran instead
  12  20.0%  running
  11  18.3%  needs bus, held by nav, which needs table, held by logger; logger ran
   7  11.7%  needs bus, held by nav; nav ran
   3   5.0%  needs bus, held by nav, which needs table, held by logger; interrupt radio ran

nav #1: met its deadline of 120, with 20 to spare
  released at 30, finished at 130
  response 100 = 25 running + 75 waiting
  27  27.0%  needs table, held by logger; telemetry ran instead
  25  25.0%  running
  21  21.0%  needs table, held by logger; logger ran
  20  20.0%  preempted by pitch
   4   4.0%  needs table, held by logger; pitch ran instead
   3   3.0%  needs table, held by logger; interrupt radio ran

telemetry #1: met its deadline of 150, with 120 to spare
  released at 58, finished at 88
  response 30 = 27 running + 3 waiting
  27  90.0%  running
   3  10.0%  interrupted by radio

logger #1: met its deadline of 400, with 260 to spare
  released at 0, finished at 140
  response 140 = 49 running + 91 waiting
  49  35.0%  running
  36  25.7%  preempted by pitch
  27  19.3%  preempted by telemetry
  25  17.9%  preempted by nav
   3   2.1%  interrupted by radio

DELAYS BY LESS URGENT WORK
  task   episodes  ticks lost  worst
  pitch         1          45     45
  nav           1          48     48

pitch #2: lost 45 ticks to less urgent work, from 54 to 102
  27  56.3%  needs bus, held by nav, which needs table, held by logger; telemetry ran instead
  11  22.9%  needs bus, held by nav, which needs table, held by logger; logger ran
   7  14.6%  needs bus, held by nav; nav ran
   3   6.3%  needs bus, held by nav, which needs table, held by logger; interrupt radio ran

nav #1: lost 48 ticks to less urgent work, from 40 to 95
  27  49.1%  needs table, held by logger; telemetry ran instead
  21  38.2%  needs table, held by logger; logger ran
   4   7.3%  needs table, held by logger; pitch ran instead
   3   5.5%  needs table, held by logger; interrupt radio ran
