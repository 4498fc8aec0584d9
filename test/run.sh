#!/bin/sh
# Runs the built program, $PROGRAM, in an empty folder.
set -e

echo 'pitch priority 30 deadline 40' > tasks
printf '0 switch pitch\n7 end\n' | "$PROGRAM" tasks - > out
grep -q '7  100.0%  task pitch' out
