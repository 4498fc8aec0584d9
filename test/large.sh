#!/bin/sh
# Runs traces that would take hours if any work grew with the square of their length.
set -e

# A task that needs 12 ticks is released every 10, so it ends up 50,000 activations behind.
printf 'loop priority 2 deadline 10\nlog priority 1 deadline 10\n' > tasks
awk 'BEGIN {
  print "0 switch loop"
  for (tick = 0; tick <= 3600000; tick += 2) {
    if (tick > 0 && tick % 12 == 0) print tick, "finish loop", tick / 12
    if (tick < 3000000 && tick % 10 == 0) print tick, "release loop", tick / 10 + 1
    if (tick % 12 == 4) print tick, "enter timer"
    if (tick % 12 == 6) print tick, "exit timer"
  }
}' > backlog

"$PROGRAM" tasks backlog > out
grep -qxF '  response 600010 = 10 running + 600000 waiting' out
"$PROGRAM" tasks backlog --list > out
awk -F, 'NR > 1 && $6 != $8 + $9 + $10 + $11 + $12 + $13 + $14 + $15 + $16 { exit 1 }' out
[ "$(tail -n 1 out)" = loop,300000,missed,2999990,3600000,600010,true,10,499998,0,100002,0,0,0,0,0 ]
code=0
"$PROGRAM" tasks backlog --check --task loop > out || code=$?
[ "$code" = 4 ]
[ "$(cat out)" = 'loop: FAIL, 300000 of 300000 missed the deadline of 10, worst 600010 (#300000)' ]

# Every period has an episode and a gap.
awk 'BEGIN {
  for (n = 1; n <= 100000; n++) {
    tick = n * 20
    print tick, "switch log"
    print tick, "release loop", n
    print tick + 3, "switch loop"
    print tick + 5, "finish loop", n
    print tick + 10, "gap"
    print tick + 12, "resume idle"
  }
}' > gaps

"$PROGRAM" tasks gaps > out
grep -qE '^  loop +2 +10 +100000 +0 +0 +0 +5$' out
grep -qE '^  loop +100000 +300000 +3$' out
code=0
"$PROGRAM" tasks gaps --check > out || code=$?
[ "$code" = 4 ]
grep -qxF 'loop: UNKNOWN, the gap at 2000010 may hide a miss' out
echo '2000020 release loop 100001' >> gaps
"$PROGRAM" tasks gaps --check --task loop > out
grep -qxF 'loop: PASS, 100000 of 100000 met the deadline of 10, worst 5 (#1)' out

# Each of 200 tasks waits for the one before it.
awk 'BEGIN { for (n = 0; n < 200; n++) print "t" n, "priority", n, "deadline 10" }' > tasks
awk 'BEGIN {
  for (n = 0; n < 200; n++) {
    print n, "release t" n, 1
    print n, "switch t" n
    print n, "lock t" n, "l" n
    if (n > 0) print n, "wait t" n, "l" (n - 1)
    print n, "switch t0"
  }
  print 300, "end"
}' > chain

"$PROGRAM" tasks chain > out
grep -q '101  100.0%  needs l198, held by t198, .*, which needs l0, held by t0; t0 ran$' out

# Then the first of them spins on the last one's lock.
{ grep -v ' end$' chain; echo '250 wait t0 l199'; echo '300 end'; } > circle
"$PROGRAM" tasks circle > out
grep -q '50  49.5%  needs l198, held by t198, .*, which needs l199, held by t199; deadlock$' out

# In every period, log sleeps with the lock that loop needs, and nothing runs meanwhile.
printf 'loop priority 2 deadline 10\nlog priority 1 deadline 10\n' > tasks
awk 'BEGIN {
  for (n = 1; n <= 100000; n++) {
    tick = n * 20
    print tick, "switch log"
    print tick, "lock log bus"
    print tick, "sleep log flash"
    print tick + 1, "release loop", n
    print tick + 1, "switch loop"
    print tick + 1, "wait loop bus"
    print tick + 1, "switch idle"
    print tick + 5, "wake log"
    print tick + 5, "switch log"
    print tick + 5, "unlock log bus"
    print tick + 5, "lock loop bus"
    print tick + 5, "switch loop"
    print tick + 6, "sleep loop dma" n
    print tick + 6, "switch idle"
    print tick + 9, "wake loop"
    print tick + 9, "switch loop"
    print tick + 9, "unlock loop bus"
    print tick + 9, "finish loop", n
  }
}' > sleeps

"$PROGRAM" tasks sleeps > out
grep -qE '^  loop +100000 +400000 +4$' out
grep -qE '^  log +bus +flash +100000 +500000 +5 +20$' out
[ "$(grep -cE '^  loop +bus +dma[0-9]+ +1 +3 +3 ' out)" = 100000 ]
"$PROGRAM" tasks sleeps --list > out
[ "$(tail -n 1 out)" = loop,100000,met,2000001,2000009,8,true,1,0,0,0,4,0,0,0,3 ]
