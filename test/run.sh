#!/bin/sh
# Runs the built program, $PROGRAM, on the examples in README.md, and checks its exit codes.
set -eu
. "$(dirname "$0")/helpers.sh"
examples=$(dirname "$0")/../examples

expect_exit 0 "$examples/breakers.csv" "$examples/storm.log" > out
diff "$examples/storm.txt" out
expect_exit 0 "$examples/breakers.csv" "$examples/storm.log" --outages 5m > out
diff "$examples/storm-outages.txt" out
expect_exit 0 "$examples/breakers.csv" "$examples/storm.log" --outages 5m \
  --from '2027-01-08 04:00' --until '2027-01-08 12:00' > out
diff "$examples/storm-shift.txt" out

echo noise | expect_exit 1 "$examples/breakers.csv" > out
expect_exit 2 "$examples/breakers.csv" missing
grep -q 'no such file or folder' err

if [ -w /dev/full ]; then
  expect_exit 3 "$examples/breakers.csv" "$examples/storm.log" > /dev/full
fi
