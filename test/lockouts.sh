#!/bin/sh
# Runs the built program, $PROGRAM, on the owner's cases of lockouts that are easy to miss.
set -eu
cases=$(dirname "$0")/lockouts

# Takes a case's name, how many of the table's breakers it has, and its options.
expect_report() {
  name=$1 breakers=$2
  shift 2
  head -n $((breakers + 1)) "$cases/breakers.csv" > table
  "$PROGRAM" table "$@" < "$cases/$name.log" > out
  diff -u "$cases/$name.out" out
}

expect_report handover 3 --from '2027-01-08 14:00' --until '2027-01-08 22:00' --outages 5m
expect_report handover_limits 4 --from '2027-01-08 14:00' --until '2027-01-08 22:00' --outages 5m
expect_report blinks 3 --until '2027-01-08 14:00' --outages 5m
expect_report blink_limits 3 --until '2027-01-08 14:00'
expect_report repeated_command 4 --until '2027-01-08 14:00' --outages 5m
expect_report first_lines 4 --until '2027-01-08 14:00' --outages 5m
expect_report doubt_twice 3 --until '2027-01-08 14:00'
