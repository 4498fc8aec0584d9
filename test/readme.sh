#!/bin/sh
# Runs each example in README.md as it's shown. Any other indented line, apart from a stet command,
# has to be in the output of the example before it, or else in one of the example's two files.
set -e

project=$(dirname "$0")/..
mkdir example tmp
cp "$project"/example/*.txt example
ln -s "$PROGRAM" tmp/whylate

sed -n 's/^    //p' "$project/README.md" > shown
grep -q tmp/whylate shown

while IFS= read -r line; do
  case $line in
    'stet '*) ;;
    *tmp/whylate*)
      code=0
      sh -c "$line" < /dev/null > out || code=$?
      if grep -qE ': (FAIL|UNKNOWN), ' out; then expected=4; else expected=0; fi
      [ "$code" = "$expected" ] || { echo "exit code $code, not $expected: $line" >&2; exit 1; }
      ;;
    *)
      grep -qxF -e "$line" out example/tasks.txt example/trace.txt \
        || { echo "README.md shows a line that isn't printed: $line" >&2; exit 1; }
      ;;
  esac
done < shown
