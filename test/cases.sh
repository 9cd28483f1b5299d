#!/bin/sh
# Runs the built program, $PROGRAM, on the owner's cases. Each is a NAME.log and a NAME.out.
set -eu
. "$(dirname "$0")/helpers.sh"
cases=$(dirname "$0")/cases

# Takes a case's name, its table's name, its exit code and its options.
expect_report() {
  name=$1 table=$2 exit_code=$3
  shift 3
  expect_exit "$exit_code" "$cases/tables/$table.csv" "$@" < "$cases/$name.log" > out ||
    { echo "in the case $name" >&2; exit 1; }
  diff -u "$cases/$name.out" out
}

expect_report outages/lockouts three 0 --outages 5m --until '2027-01-08 04:00:00.000'
expect_report outages/limits four_ridge 0 --outages 10s --until '2027-01-08 03:03:01.060'
expect_report outages/doubt four_ridge 0 --outages 5m --until '2027-01-08 04:00:00.000'
expect_report outages/no_outages five 1 --outages 5m
expect_report outages/flicker two 0 --outages 5m --until '2027-01-08 03:20:00.000'
expect_report outages/planned two 0 --outages 5m --until '2027-01-08 03:42:10.000' --json
expect_report outages/open_at_first four_ridge 0 --outages 3m --until '2027-01-08 03:10:00.000' --json

expect_report shifts/one_shift two 0 --from '2027-01-08 06:00' --until '2027-01-08 14:00' --outages 5m
expect_report shifts/json one 0 --from '2027-01-08 06:00' --until '2027-01-08 14:00' --outages 5m --json
expect_report shifts/old_leftovers one 0 --from '2027-01-08 06:00' --until '2027-01-08 07:00'
expect_report shifts/late_lines two 1 --from '2027-01-08 06:00'
expect_report shifts/at_first_line one 0 --from '2027-01-08 00:00' --until '2027-01-08 02:00' --outages 5m
expect_report shifts/after_last_line one 0 --from '2027-01-08 06:00'

# These lockouts are easy to miss.
expect_report lockouts/handover three 0 --from '2027-01-08 14:00' --until '2027-01-08 22:00' --outages 5m
expect_report lockouts/handover_limits four_depot 0 --from '2027-01-08 14:00' --until '2027-01-08 22:00' --outages 5m
expect_report lockouts/blinks three 0 --until '2027-01-08 14:00' --outages 5m
expect_report lockouts/blink_limits three 0 --until '2027-01-08 14:00'
expect_report lockouts/repeated_command four_depot 0 --until '2027-01-08 14:00' --outages 5m
expect_report lockouts/first_lines four_depot 0 --until '2027-01-08 14:00' --outages 5m
expect_report lockouts/doubt_twice three 0 --until '2027-01-08 14:00'

# These are at the edge of a rule, or show one of README.md's limits.
expect_report edges/time_limits four_depot 0 --until '2027-01-08 14:00'
expect_report edges/handover_in_flicker two 0 --from '2027-01-08 14:00' --until '2027-01-08 22:00' --outages 5m
expect_report edges/unseen_closing three 0 --until '2027-01-08 14:00' --outages 5m
expect_report edges/slow_settle slow_settle 0 --until '2027-01-08 14:00'
expect_report edges/replay one 0 "$cases/edges/replay.log" --until '2027-01-08 14:00' --json
expect_report edges/begins_with_closing no_commands 0 --until '2027-01-08 14:00'
expect_report edges/joined_lines one 1 --until '2027-01-08 14:00'
grep -qF malformed err
expect_report edges/shared_contact shared_contact 2
grep -qF Mill.B err
