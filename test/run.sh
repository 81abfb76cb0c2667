#!/bin/sh
# Tries the built program, $PROGRAM, on the example and on bad input.
set -eu
examples=$(dirname "$0")/../examples

# Runs a command, saves what it prints in the files out and err, and checks its exit code.
expect_exit() {
  expected=$1
  shift
  code=0
  "$@" > out 2> err || code=$?
  [ "$code" = "$expected" ] || { echo "$*: exit code $code, not $expected: $(cat err)"; exit 1; }
}

expect_exit 1 "$PROGRAM" --hours 24 - < "$examples/station.json"
diff "$examples/station.txt" out

expect_exit 0 "$PROGRAM" --hours 24 - < "$examples/ring.json"
diff "$examples/ring.txt" out

expect_exit 2 "$PROGRAM" missing
grep -q 'no such file or folder' err

# A report that's lost mustn't pass for one that was read.
if [ -w /dev/full ]; then
  expect_exit 3 sh -c '"$PROGRAM" - > /dev/full' < "$examples/station.json"
  grep -q 'the report is incomplete' err
  expect_exit 3 sh -c '"$PROGRAM" - --card 23:49 > /dev/full' < "$examples/ring.json"
fi
