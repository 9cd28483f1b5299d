import ./testing/fixtures { at, blinks, closes, condensed, log_of, north_row, opens }
import ./testing/movement_model { position_at }
import ./testing/noise { condense_steps, noise, noise_for_models, replay_of }
import ./testing/outage_model { model_outages }

// North settles in 10 ms, travels in 100 ms and reclaims in a minute. A flicker may last for 1 s.
fn row_of(script: Str, end_ms: Int = 900_000, limit: Duration = 5m) -> BreakerOutages {
  north_row(condensed(log_of(script), at(end_ms), outage_limit: limit))
}

// Gives each outage as "0-540" in milliseconds, with "..." after one that hasn't ended.
fn spans(script: Str, end_ms: Int = 900_000) -> Text {
  row_of(script, end_ms).outages
    .map(o => "{o.start.ms()}-{o.until.ms()}{if o.has_ended { "" } else { "..." }}")
    .join(" ")
}

const found_closed = "0 A ON STATUS; 0 B OFF STATUS;"

test "a lockout's outage lasts until it's restored, even through a closing onto the fault" {
  lockout = opens(0) + closes(500) + opens(600)
  retry = "200000 CLOSE ON; {closes(200_100)} {opens(200_200)}"
  expect row_of(lockout + retry + closes(500_000)).outages.map(o => (o.start, o.until, o.openings))
    == [(at(0), at(500_040), 3)]
}

test "an outage ends only if no movement begins within the reclaim time" {
  expect spans(opens(0) + closes(500) + opens(60_540)) == "0-900000..."
  expect spans(opens(0) + closes(500) + opens(60_541)) == "0-540 60541-900000..."
  expect spans(opens(0) + closes(500) + "60540 A ON BAD; 70000 A ON STATUS") == "0-70000"
  expect spans(opens(0) + closes(500) + "60541 A ON BAD; 70000 A ON STATUS") == "0-540"
}

test "an outage ends only if the log goes on for the reclaim time" {
  expect spans(opens(0) + closes(500), 60_539) == "0-540..."
  expect spans(opens(0) + closes(500), 60_540) == "0-540"
  expect spans(opens(0) + closes(500) + "60500 A OFF", 60_540) == "0-60540..."
}

test "a planned outage ends as soon as the breaker is closed" {
  work = "0 OPEN ON; {opens(100)} {closes(5000)}"
  expect spans(work, 5040) == "100-5040"
  expect spans(work + opens(5100)) == "100-5040 5100-900000..."
}

test "an outage is planned only if it begins with a planned_open" {
  slow = "0 OPEN ON; 100 A OFF; 201 B ON;"
  late = "{opens(100)} {closes(500)} 900 OPEN ON; {opens(1000)}"
  expect spans(each(slow, late) + closes(5000) + opens(5100)) == "100-900000..."
}

test "chatter and flickers affect no outage, but a contact that sticks does" {
  flutter =
    each(blinks(9000), "9000 A OFF; 10000 A ON", blinks(60_400) + blinks(60_520) + blinks(61_000))
  expect spans(opens(0) + closes(500) + flutter) == "0-540"
  expect spans(found_closed + flutter) == ""
  expect spans(opens(0) + closes(500) + "9000 A OFF; 10001 A ON") == "0-10001"
}

test "a breaker that was open beforehand is out from its first line" {
  expect spans("100 B ON STATUS; 300 A OFF STATUS") == "100-900000..."
  expect spans(closes(100)) == "100-140"
  expect spans("100 A ON; 120 A OFF;" + closes(5000)) == "100-5040"
  expect spans("100 A ON; 101 B OFF; 104 B ON; 105 A OFF") == "100-900000..."
  expect spans("100 B OFF; 140 A ON STATUS") == ""
}

test "doubt starts an outage only if it leaves the breaker open" {
  expect spans(found_closed + "100 A ON BAD; 900 B ON STATUS; 900 A OFF STATUS") == "100-900000..."
  expect spans(found_closed + "100 A OFF BAD;" + each("", "900 A ON STATUS")) == ""
  expect spans(found_closed + "100 A OFF") == ""
}

test "a breaker's position is the one at the log's end" {
  (script, position) = each(
    ("", Position.unknown),
    (found_closed, Position.closed),
    ("0 A OFF; 1 B ON; 4 B OFF; 5 A ON", Position.closed),
    (opens(0), Position.open),
    (opens(0) + "900 B OFF", Position.moving),
    (opens(0) + "899 B OFF", Position.unknown),
    (opens(0) + "999 B ON BAD", Position.unknown),
  )
  expect row_of(script, 1000).position == position
}

test "every breaker is listed, even if the log is empty" {
  expect condensed([], outage_limit: 5m).breakers
    == [BreakerOutages { name: "North" }, BreakerOutages { name: "South" }]
}

fn doubts_ms(script: Str) -> List<Int> { row_of(script).outages.map(outage => outage.doubt.ms()) }

test "an operation is doubt only if it takes longer than the travel time" {
  expect doubts_ms("0 A OFF; 100 B ON; 500 B OFF; 600 A ON") == [0]
  expect doubts_ms("0 A OFF; 101 B ON; 500 B OFF; 602 A ON") == [203]
}

test "doubt that begins with a bad line, while it's open, doesn't reach back" {
  expect doubts_ms(opens(0) + "5000 B ON BAD; 7000 B ON STATUS") == [2000]
  expect doubts_ms(opens(0) + "5000 B ON BAD") == [895_000]
}

test "doubt that begins with a status line reaches back, past flickers and repeats" {
  between = each("", "2000 B OFF; 2020 B ON;", "2000 A OFF STATUS; 2000 B ON STATUS;")
  expect doubts_ms(opens(0) + between + "5000 A ON STATUS; 5000 B OFF STATUS") == [4960]
}

test "doubt that begins with the breaker closed reaches back" {
  attempt = opens(0) + closes(500)
  expect doubts_ms(attempt + "5000 A ON BAD; 7000 A ON STATUS") == [6460]
  expect doubts_ms(attempt + "5000 A OFF; 5101 B ON") == [4561]
  expect doubts_ms(attempt + opens(5000)) == [0]
}

test "doubt reaches back no further than the outage's start" {
  expect doubts_ms(found_closed + "5000 A OFF STATUS; 5300 B ON STATUS") == [300]

  flickers = "100 A ON; 120 A OFF; 200 B OFF; 220 B ON;"
  expect doubts_ms(flickers + "5000 A ON STATUS; 5000 B OFF STATUS") == [4900]
}

fn kinds(script: Str, limit: Duration, end_ms: Int = 900_000) -> List<OutageKind> {
  row_of(script, end_ms, limit).outages.map(outage => outage.kind)
}

test "an outage is sustained or momentary only if its doubt can't change that" {
  // It lasts for 9,040 ms, of which 2,000 are in doubt.
  script = opens(0) + "5000 B ON BAD; 7000 B ON STATUS;" + closes(9000)
  expect kinds(script, 7039ms) == [:sustained]
  expect kinds(script, each(7040ms, 9039ms)) == [:unknown]
  expect kinds(script, 9040ms) == [:momentary]
}

test "a short outage is unknown unless it was seen to begin and has ended" {
  expect kinds(opens(0) + closes(500), 5m, 60_539) == [:unknown]
  expect kinds(each(closes(0), "0 A OFF STATUS; 0 B ON STATUS;" + closes(500)), 5m) == [:unknown]
  expect kinds("0 OPEN ON; 100 A OFF; 201 B ON;" + closes(500), 5m) == [:momentary]
}

test "a planned outage is planned at any length, and a fault after it is not" {
  work = "0 OPEN ON; {opens(100)} {closes(5000)}"
  expect kinds(work + opens(5100), each(0s, 5m)) == [:planned, :sustained]
}

test "a breaker's total has only its sustained outages, less their doubt" {
  momentary = opens(0) + closes(500)
  planned = "100000 OPEN ON; {opens(100_000)} {closes(200_000)}"
  doubted = opens(300_000) + "301000 B ON BAD; 303000 B ON STATUS;" + closes(320_000)
  row = row_of(momentary + planned + doubted + opens(800_000), limit: 10s)
  expect OutageKind.all.map(kind => row.count(kind)) == [1, 2, 1, 0]
  expect row.sustained_time() == 118_040ms
}

test "outages are those of the model" (seed: u32, has_ties: Bool, skip: u8) {
  // Noise begins with the breaker closed, so the log is also joined partway through.
  drawn = noise_for_models(seed, has_ties)
  steps = drawn[min(Int(skip) % 8, drawn.size)..]
  limit = each(0s, 80ms, 21s, 5m)
  result = condense_steps(steps, limit: limit)
  planned = result.episodes.filter(e => e.outcome == :planned_open).map(e => e.start)
  north = north_row(result)
  expect north.outages == model_outages(steps, planned, limit)

  match position_at(steps, at((steps.last() else return).ms)) {
    some(position) => expect north.position == position
    none => expect north.position is :moving | :unknown
  }
}

test "asking for outages changes no episode or leftover" (seed: u32) {
  steps = noise(seed, true)
  (plain, result) = (condense_steps(steps), condense_steps(steps, limit: 5m))
  expect (result.episodes, result.leftovers) == (plain.episodes, plain.leftovers)
}

test "replaying the log from any line changes no outage" (seed: u32, skip: u8, as_status: Bool) {
  steps = noise(seed, true)
  replay = replay_of(steps, skip, as_status)
  expect condense_steps(steps + replay, limit: 21s).breakers
    == condense_steps(steps, limit: 21s).breakers
}
