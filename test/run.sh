#!/bin/sh
# Tests the output and exit codes of the built program, $PROGRAM. It runs in an empty folder.
set -e

cp "$(dirname "$0")"/../example/*.txt .

expect_exit() {
  expected=$1
  shift
  code=0
  "$PROGRAM" "$@" 2> err || code=$?
  [ "$code" = "$expected" ] || { echo "$*: exit code $code, not $expected: $(cat err)" >&2; exit 1; }
}

expect_exit 0 tasks.txt trace.txt > out
diff report.txt out
cat trace.txt | expect_exit 0 tasks.txt - > out
diff report.txt out

# A trace that lost an event, and doesn't say so, gets no report.
grep -v '^95 unlock' trace.txt > damaged
expect_exit 1 tasks.txt damaged > out
[ ! -s out ]
grep -qxF 'whylate: damaged:27: table is held by logger' err

# A writer that dies in the middle of a line gets a warning, and a report of the lines before it.
head -n 27 trace.txt | expect_exit 0 tasks.txt - > whole
{ head -n 27 trace.txt; printf '95 swi'; } | expect_exit 0 tasks.txt - > out
diff whole out
grep -q '^whylate: -:28: the trace was cut short' err

expect_exit 2 tasks.txt missing
if [ -w /dev/full ]; then expect_exit 3 tasks.txt trace.txt > /dev/full; fi

# The example has a missed deadline, but lost output comes before that.
expect_exit 4 tasks.txt trace.txt --check > out
grep -q '^pitch: FAIL, ' out
if [ -w /dev/full ]; then expect_exit 3 tasks.txt trace.txt --check > /dev/full; fi
