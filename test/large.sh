#!/bin/sh
# Runs the built program, $PROGRAM, on logs that are far larger than a storm's.
set -eu

awk 'BEGIN {
  print "breaker,a_contact,b_contact,open_command,close_command,settle,travel,reclose_wait,reclaim,command_wait,chatter_gap,chatter_changes"
  for (n = 0; n < 1000; n++) printf "CB%d,A%d,B%d,,,10ms,100ms,20s,1m,2s,1s,6\n", n, n, n
}' > table

line='function line(ms, contact, state) {
  printf "2027-01-08 %02d:%02d:%02d.%03d %-20s %-3s GOOD\n",
    ms / 3600000, ms / 60000 % 60, ms / 1000 % 60, ms % 1000, contact, state
}'

# Condenses standard input, and checks that it has so many episodes, all with this outcome.
expect_episodes() {
  "$PROGRAM" table --json --until '2027-01-09 00:00' > out
  if [ "$(grep -c "\"outcome\":\"$2\"" out)" -ne "$1" ] || [ "$(wc -l < out)" -ne "$1" ]; then
    echo "expected $1 records of $2, but got: $(head -c 500 out)"
    exit 1
  fi
}

# A million lines: each breaker recloses 250 times.
recloses() {
  awk "$line"' BEGIN {
    for (t = 0; t < 250 * 120000; t += 120000) for (n = 0; n < 1000; n++) {
      line(t, "A" n, "OFF"); line(t + 40, "B" n, "ON")
      line(t + 500, "B" n, "OFF"); line(t + 540, "A" n, "ON")
    }
  }'
}

recloses | expect_episodes 250000 reclosed

# One episode of 200,000 lines, of each kind that has no bound.
for pause in 1 20; do
  awk -v pause=$pause "$line"' BEGIN {
    for (i = 0; i < 200000; i++) line(i * pause, "A0", i % 2 ? "ON" : "OFF")
  }' | expect_episodes 1 chatter
done

awk "$line"' BEGIN {
  for (t = 0; t < 50000 * 16; t += 16) {
    line(t, "A0", "OFF"); line(t + 2, "A0", "ON"); line(t + 8, "B0", "ON"); line(t + 10, "B0", "OFF")
  }
}' | expect_episodes 1 chatter

awk "$line"' BEGIN {
  for (t = 0; t < 50000 * 1000; t += 1000) {
    line(t, "A0", "OFF"); line(t + 40, "B0", "ON"); line(t + 500, "B0", "OFF"); line(t + 540, "A0", "ON")
  }
}' | expect_episodes 1 reclosed

# The first opening bounces 400,000 times, and 80,000 attempts follow it.
awk "$line"' BEGIN {
  line(0, "A0", "OFF")
  for (t = 1; t <= 400001; t++) line(t, "B0", t % 2 ? "ON" : "OFF")
  for (t = 401000; t < 80401000; t += 1000) {
    line(t, "B0", "OFF"); line(t + 40, "A0", "ON"); line(t + 500, "A0", "OFF"); line(t + 540, "B0", "ON")
  }
}' | expect_episodes 1 unknown

# A recorder whose clock has stopped: 200,001 changes with one time leave the contacts agreeing.
awk "$line"' BEGIN {
  line(0, "B0", "ON")
  for (i = 0; i <= 200000; i++) line(0, "A0", i % 2 ? "ON" : "OFF")
  line(0, "B0", "OFF")
}' | "$PROGRAM" table --json > out
if [ "$(grep -c '"record":"episode"' out)" -ne 1 ] || ! grep -q '"position":"moving"' out; then
  echo "expected one episode that's moving, but got: $(head -c 500 out)"
  exit 1
fi

# Reports the outages in standard input, and checks that there are so many, all of this kind.
expect_outages() {
  "$PROGRAM" table --json --outages 5m --until '2027-01-09 00:00' | grep '"record":"outage"' > out
  if [ "$(grep -c "\"kind\":\"$2\"" out)" -ne "$1" ] || [ "$(wc -l < out)" -ne "$1" ]; then
    echo "expected $1 $2 outages, but got: $(head -c 500 out)"
    exit 1
  fi
}

recloses | expect_outages 250000 momentary

# One outage of 50,000 attempts, with a flicker after each.
awk "$line"' BEGIN {
  for (t = 0; t < 50000 * 1000; t += 1000) {
    line(t, "A0", "OFF"); line(t + 40, "B0", "ON"); line(t + 500, "B0", "OFF"); line(t + 540, "A0", "ON")
    line(t + 700, "A0", "OFF"); line(t + 720, "A0", "ON")
  }
}' | expect_outages 1 sustained

# The second half of the million lines, from the middle of a reclosure of every breaker.
recloses | "$PROGRAM" table --json --outages 5m --from '2027-01-08 04:10:00.300' --until '2027-01-09 00:00' > out
counts=$(for word in reclosed before_start '"kind":"momentary"'; do grep -c "$word" out; done | paste -sd ' ' -)
if [ "$counts" != "125000 502000 125000" ]; then
  echo "expected 125000 reclosures, 502000 old lines and 125000 outages, but got: $counts"
  exit 1
fi

# The same, from ten seconds into every breaker's reclaim time.
recloses | "$PROGRAM" table --json --outages 5m --from '2027-01-08 04:10:10' --until '2027-01-09 00:00' > out
counts=$(for word in reclosed before_start '"kind":"momentary"'; do grep -c "$word" out; done | paste -sd ' ' -)
if [ "$counts" != "125000 504000 125000" ]; then
  echo "expected 125000 reclosures, 504000 old lines and 125000 outages, but got: $counts"
  exit 1
fi
