#!/bin/sh
# Runs the built program, $PROGRAM, on the examples in README.md, and checks its exit codes.
set -eu
examples=$(dirname "$0")/../examples

# Runs the program, saves its messages in the file err, and checks its exit code.
expect_exit() {
  expected_code=$1
  shift
  code=0
  "$PROGRAM" "$@" 2> err || code=$?
  if [ "$code" != "$expected_code" ]; then
    echo "$*: expected exit code $expected_code, but got $code: $(cat err)" >&2
    exit 1
  fi
}

expect_exit 0 "$examples/breakers.csv" "$examples/storm.log" > out
diff "$examples/storm.txt" out
expect_exit 0 "$examples/breakers.csv" "$examples/storm.log" --outages 5m > out
diff "$examples/storm-outages.txt" out
expect_exit 0 "$examples/breakers.csv" "$examples/storm.log" --outages 5m \
  --from '2027-01-08 04:00' --until '2027-01-08 12:00' > out
diff "$examples/storm-shift.txt" out

echo noise | expect_exit 1 "$examples/breakers.csv" > out
expect_exit 2 "$examples/breakers.csv" missing
grep -q 'no such file or folder' err

if [ -w /dev/full ]; then
  expect_exit 3 "$examples/breakers.csv" "$examples/storm.log" > /dev/full
fi
