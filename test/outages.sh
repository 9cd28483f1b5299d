#!/bin/sh
# Runs the built program, $PROGRAM, on the owner's cases for --outages.
set -eu
cases=$(dirname "$0")/outages

# Takes a case's name, how many of the table's breakers it has, its exit code and its options.
expect_report() {
  name=$1 breakers=$2 expected_code=$3
  shift 3
  head -n $((breakers + 1)) "$cases/breakers.csv" > table
  code=0
  "$PROGRAM" table "$@" < "$cases/$name.log" > out 2> err || code=$?
  if [ "$code" != "$expected_code" ]; then
    echo "$name: expected exit code $expected_code, but got $code: $(cat err)" >&2
    exit 1
  fi

  diff -u "$cases/$name.out" out
}

expect_report lockouts 3 0 --outages 5m --until '2027-01-08 04:00:00.000'
expect_report limits 4 0 --outages 10s --until '2027-01-08 03:03:01.060'
expect_report doubt 4 0 --outages 5m --until '2027-01-08 04:00:00.000'
expect_report no_outages 5 1 --outages 5m
expect_report flicker 2 0 --outages 5m --until '2027-01-08 03:20:00.000'
expect_report planned 2 0 --outages 5m --until '2027-01-08 03:42:10.000' --json
expect_report open_at_first 4 0 --outages 3m --until '2027-01-08 03:10:00.000' --json
