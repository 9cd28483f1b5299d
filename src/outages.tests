import ./fixtures { at, blinks, closes, condensed, log_of, opens }

// North settles in 10 ms, travels in 100 ms and reclaims in a minute. A flicker may last for 1 s.
fn north(script: Str, end_ms: Int = 900_000, limit: Duration = 5m) -> BreakerOutages {
  result = condensed(log_of(script), at(end_ms), outage_limit: limit)
  (result.breakers else panic("outages were asked for"))[0]
}

// Gives each outage as "0-540" in milliseconds, with "..." after one that hasn't ended.
fn spans(script: Str, end_ms: Int = 900_000) -> Text {
  north(script, end_ms).outages
    .map(o => "{o.start.ms()}-{o.until.ms()}{if o.has_ended { "" } else { "..." }}")
    .join(" ")
}

const found_closed = "0 A ON STATUS; 0 B OFF STATUS;"

test "a lockout's outage lasts until it's restored, even through a closing onto the fault" {
  lockout = opens(0) + closes(500) + opens(600)
  retry = "200000 CLOSE ON; {closes(200_100)} {opens(200_200)}"
  expect north(lockout + retry + closes(500_000)).outages.map(o => (o.start, o.until, o.openings))
    == [(at(0), at(500_040), 3)]
}

test "an outage ends only if no movement begins within the reclaim time" {
  expect spans(opens(0) + closes(500) + opens(60_540)) == "0-900000..."
  expect spans(opens(0) + closes(500) + opens(60_541)) == "0-540 60541-900000..."
  expect spans(opens(0) + closes(500) + "60540 A ON BAD; 70000 A ON STATUS") == "0-70000"
  expect spans(opens(0) + closes(500) + "60541 A ON BAD; 70000 A ON STATUS") == "0-540"
}

test "an outage ends only if the log goes on for the reclaim time" {
  expect spans(opens(0) + closes(500), 60_539) == "0-540..."
  expect spans(opens(0) + closes(500), 60_540) == "0-540"
  expect spans(opens(0) + closes(500) + "60500 A OFF", 60_540) == "0-60540..."
}

test "a planned outage ends as soon as the breaker is closed" {
  work = "0 OPEN ON; {opens(100)} {closes(5000)}"
  expect spans(work, 5040) == "100-5040"
  expect spans(work + opens(5100)) == "100-5040 5100-900000..."
}

test "an outage is planned only if it begins with a planned_open" {
  slow = "0 OPEN ON; 100 A OFF; 201 B ON;"
  late = "{opens(100)} {closes(500)} 900 OPEN ON; {opens(1000)}"
  expect spans(each(slow, late) + closes(5000) + opens(5100)) == "100-900000..."
}

test "chatter and flickers affect no outage, but a contact that sticks does" {
  noise =
    each(blinks(9000), "9000 A OFF; 10000 A ON", blinks(60_400) + blinks(60_520) + blinks(61_000))
  expect spans(opens(0) + closes(500) + noise) == "0-540"
  expect spans(found_closed + noise) == ""
  expect spans(opens(0) + closes(500) + "9000 A OFF; 10001 A ON") == "0-10001"
}

test "a breaker that was open beforehand is out from its first line" {
  expect spans("100 B ON STATUS; 300 A OFF STATUS") == "100-900000..."
  expect spans(closes(100)) == "100-140"
  expect spans("100 A ON; 120 A OFF;" + closes(5000)) == "100-5040"
  expect spans("100 A ON; 101 B OFF; 104 B ON; 105 A OFF") == "100-900000..."
  expect spans("100 B OFF; 140 A ON STATUS") == ""
}

test "doubt starts an outage only if it leaves the breaker open" {
  expect spans(found_closed + "100 A ON BAD; 900 B ON STATUS; 900 A OFF STATUS") == "100-900000..."
  expect spans(found_closed + "100 A OFF BAD;" + each("", "900 A ON STATUS")) == ""
  expect spans(found_closed + "100 A OFF") == ""
}

test "a breaker's position is the one at the log's end" {
  (script, position) = each(
    ("", Position.unknown),
    (found_closed, Position.closed),
    ("0 A OFF; 1 B ON; 4 B OFF; 5 A ON", Position.closed),
    (opens(0), Position.open),
    (opens(0) + "900 B OFF", Position.moving),
    (opens(0) + "899 B OFF", Position.unknown),
    (opens(0) + "999 B ON BAD", Position.unknown),
  )
  expect north(script, 1000).position == position
}

test "every breaker is listed, even if the log is empty" {
  expect condensed([], outage_limit: 5m).breakers
    == [BreakerOutages { name: "North" }, BreakerOutages { name: "South" }]
}
