#!/bin/sh
# Runs the built program, $PROGRAM, on the owner's cases for --from.
set -eu
cases=$(dirname "$0")/shifts

# Takes a case's name, how many of the table's breakers it has, its exit code and its options.
expect_report() {
  name=$1 breakers=$2 expected_code=$3
  shift 3
  head -n $((breakers + 1)) "$cases/breakers.csv" > table
  code=0
  "$PROGRAM" table "$@" < "$cases/$name.log" > out 2> err || code=$?
  if [ "$code" != "$expected_code" ]; then
    echo "$name: expected exit code $expected_code, but got $code: $(cat err)" >&2
    exit 1
  fi

  diff -u "$cases/$name.out" out
}

expect_report one_shift 2 0 --from '2027-01-08 06:00' --until '2027-01-08 14:00' --outages 5m
expect_report json 1 0 --from '2027-01-08 06:00' --until '2027-01-08 14:00' --outages 5m --json
expect_report old_leftovers 1 0 --from '2027-01-08 06:00' --until '2027-01-08 07:00'
expect_report late_lines 2 1 --from '2027-01-08 06:00'
expect_report at_first_line 1 0 --from '2027-01-08 00:00' --until '2027-01-08 02:00' --outages 5m
expect_report after_last_line 1 0 --from '2027-01-08 06:00'
