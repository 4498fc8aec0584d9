#!/bin/sh
# Runs the built program, $PROGRAM, in an empty folder.
set -e

echo 'pitch priority 30 deadline 40' > tasks
"$PROGRAM" tasks > out
grep -q '^pitch  *30  *40$' out
