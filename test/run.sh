#!/bin/sh
# Tests the output and exit codes of the built program, $PROGRAM.
set -e

expect_exit() {
  expected=$1
  shift
  code=0
  "$@" > out 2> err || code=$?
  [ "$code" = "$expected" ] || { echo "$*: exited with $code, not $expected: $(cat err)"; exit 1; }
}

cp "$(dirname "$0")/../examples/science.json" .

expect_exit 0 "$PROGRAM" summary science.json
grep -qx 'Chemistry  *1  *0' out
expect_exit 0 "$PROGRAM" detail science.json --program Physics
grep -qx 'Physics has 6 timetables.' out
expect_exit 0 "$PROGRAM" moves - < science.json
grep -qx 'Recommended: Start the physics lecture at 10:30' out
expect_exit 0 "$PROGRAM" plan science.json --steps 1
grep -qx 'Step 1: Start the physics lecture at 10:30' out

head -n 12 science.json > cut.json
expect_exit 1 "$PROGRAM" summary cut.json
grep -q 'line 1[23]: ' err
[ ! -s out ]

expect_exit 2 "$PROGRAM" summary missing.json
[ ! -c /dev/full ] || expect_exit 3 sh -c '"$PROGRAM" summary science.json > /dev/full'
