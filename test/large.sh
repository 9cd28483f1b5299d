#!/bin/sh
# Runs the built program, $PROGRAM, on logs that are far larger than a storm's.
set -eu

awk 'BEGIN {
  print "breaker,a_contact,b_contact,open_command,close_command,settle,travel,reclose_wait,reclaim,command_wait,chatter_gap,chatter_changes"
  for (n = 0; n < 1000; n++) printf "CB%d,A%d,B%d,,,10ms,100ms,20s,1m,2s,1s,6\n", n, n, n
}' > table

line='function line(ms, contact, state) {
  printf "2027-01-08 %02d:%02d:%02d.%03d %-20s %-3s GOOD\n",
    ms / 3600000, ms / 60000 % 60, ms / 1000 % 60, ms % 1000, contact, state
}'

# Condenses standard input into the file out, with any more options.
condense() { "$PROGRAM" table --json --until '2027-01-09 00:00' "$@" > out; }

# Checks that out has so many records of this type, all with this word. A type of '.*' takes in all.
expect_records() {
  count=$1 type=$2 word=$3
  grep "\"record\":\"$type\"" out > records || true
  if [ "$(wc -l < records)" -ne "$count" ] || grep -qv ":\"$word\"" records; then
    echo "expected $count records of $word, but got $(wc -l < records): $(head -c 500 records)"
    exit 1
  fi
}

# A million lines: each breaker recloses 250 times.
recloses() {
  awk "$line"' BEGIN {
    for (t = 0; t < 250 * 120000; t += 120000) for (n = 0; n < 1000; n++) {
      line(t, "A" n, "OFF"); line(t + 40, "B" n, "ON")
      line(t + 500, "B" n, "OFF"); line(t + 540, "A" n, "ON")
    }
  }'
}

recloses | condense
expect_records 250000 '.*' reclosed

# One episode of 200,000 lines, of each kind that has no bound.
for pause in 1 20; do
  awk -v pause=$pause "$line"' BEGIN {
    for (i = 0; i < 200000; i++) line(i * pause, "A0", i % 2 ? "ON" : "OFF")
  }' | condense
  expect_records 1 '.*' chatter
done

awk "$line"' BEGIN {
  for (t = 0; t < 50000 * 16; t += 16) {
    line(t, "A0", "OFF"); line(t + 2, "A0", "ON"); line(t + 8, "B0", "ON"); line(t + 10, "B0", "OFF")
  }
}' | condense
expect_records 1 '.*' chatter

awk "$line"' BEGIN {
  for (t = 0; t < 50000 * 1000; t += 1000) {
    line(t, "A0", "OFF"); line(t + 40, "B0", "ON"); line(t + 500, "B0", "OFF"); line(t + 540, "A0", "ON")
  }
}' | condense
expect_records 1 '.*' reclosed

# The first opening bounces 400,000 times, and 80,000 attempts follow it.
awk "$line"' BEGIN {
  line(0, "A0", "OFF")
  for (t = 1; t <= 400001; t++) line(t, "B0", t % 2 ? "ON" : "OFF")
  for (t = 401000; t < 80401000; t += 1000) {
    line(t, "B0", "OFF"); line(t + 40, "A0", "ON"); line(t + 500, "A0", "OFF"); line(t + 540, "B0", "ON")
  }
}' | condense
expect_records 1 '.*' unknown

# A recorder whose clock has stopped: 200,001 changes with one time leave the contacts agreeing.
awk "$line"' BEGIN {
  line(0, "B0", "ON")
  for (i = 0; i <= 200000; i++) line(0, "A0", i % 2 ? "ON" : "OFF")
  line(0, "B0", "OFF")
}' | "$PROGRAM" table --json > out
expect_records 1 episode moving

recloses | condense --outages 5m
expect_records 250000 outage momentary

# One outage of 50,000 attempts, with a flicker after each.
awk "$line"' BEGIN {
  for (t = 0; t < 50000 * 1000; t += 1000) {
    line(t, "A0", "OFF"); line(t + 40, "B0", "ON"); line(t + 500, "B0", "OFF"); line(t + 540, "A0", "ON")
    line(t + 700, "A0", "OFF"); line(t + 720, "A0", "ON")
  }
}' | condense --outages 5m
expect_records 1 outage sustained

# Takes a time that leaves the second half of the million lines, and how many lines are before it.
try_shift() {
  recloses | condense --outages 5m --from "$1"
  expect_records 125000 episode reclosed
  expect_records "$2" leftover before_start
  expect_records 125000 outage momentary
}

try_shift '2027-01-08 04:10:00.300' 502000  # Every breaker is in the middle of a reclosure.
try_shift '2027-01-08 04:10:10' 504000      # Every breaker is ten seconds into its reclaim time.
