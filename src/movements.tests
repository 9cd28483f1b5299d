import ./testing/fixtures { at, north_limits, readings_of }

// Gives each movement's kind and final position, in a log that ends at 5000 ms. North settles in
// 10 ms, travels in 100 ms, and may pause for 1 s in a spell of chatter.
fn described(script: Str) -> Text {
  readings = readings_of(script)
  movements = find_movements(readings, north_limits(), at(5000), proof_only(readings))
  movements.map(movement => "{movement.kind.name} {movement.position.name}").join(", ")
}

test "an operation takes both contacts, in either order" {
  expect described("0 A OFF; 40 B ON; 500 B OFF; 560 A ON") == "opening open, closing closed"
  expect described("0 B ON; 0 A OFF") == "opening open"
}

test "a bounce is part of its operation until the position has settled" {
  expect described("0 A OFF; 40 B ON; 49 B OFF; 52 B ON") == "opening open"
  expect described("0 A OFF; 40 B ON; 50 B OFF; 52 B ON") == "opening open, flicker open"
}

test "a position that's left in the same millisecond doesn't count, even with no time to settle" {
  limits = Limits { ..north_limits(), settle: 0s }
  readings = readings_of("0 B OFF STATUS; 900 A OFF; 900 A ON; 900 A OFF")
  expect find_movements(readings, limits, at(5000), proof_only(readings))
      .map(movement => movement.position)
    == [Position.closed, :unknown]
}

test "contacts that agree are moving for the travel time, and then unknown" {
  expect described("0 B OFF STATUS; 0 A ON STATUS; 4900 {each("A OFF", "B ON")}")
    == "first_status closed, under_way moving"
  expect described("0 B OFF STATUS; 0 A ON STATUS; 4899 {each("A OFF", "B ON")}")
    == "first_status closed, unclear unknown"
}

test "a contact that comes back is a flicker, unless it was away for long" {
  expect described("0 B OFF STATUS; 100 A OFF; 1100 A ON") == "first_status closed, flicker closed"
  expect described("0 B OFF STATUS; 100 A OFF; 1101 A ON") == "first_status closed, unclear closed"
}

test "two contacts that flutter together are a flicker" {
  expect described("0 A OFF; 1 B ON; 4 B OFF; 5 A ON") == "flicker closed"
}

test "two contacts that blink in turn are a flicker" {
  expect described("0 A OFF; 2 A ON; 6 B ON; 8 B OFF; 14 A OFF; 16 A ON") == "flicker closed"
  expect described("0 A OFF; 15 A ON; 20 B ON; 35 B OFF; 40 A OFF; 55 A ON") == "flicker closed"
}

test "a contact may be away along with the other only for less than the time to settle" {
  expect described("0 A OFF; 3 B ON; 5 B OFF; 9 A ON; 16 B ON; 18 B OFF") == "flicker closed"
  expect described("0 A OFF; 3 B ON; 5 B OFF; 10 A ON; 16 B ON; 18 B OFF") == "unclear closed"

  // The other may have left first, or come back last.
  expect described("0 B ON; 3 A OFF; 5 B OFF; 13 A ON") == "unclear closed"
  expect described("0 A OFF; 8 B ON; 10 A ON; 12 B OFF") == "unclear closed"
}

test "the log's order says whether two contacts were away together in one millisecond" {
  expect described("0 A OFF; 15 A ON; 15 B ON; 17 B OFF") == "flicker closed"
  expect described("0 A OFF; 15 B ON; 15 A ON; 17 B OFF") == "unclear closed"
}

test "a contact that holds while the other flutters is not passed off as a flicker" {
  expect described("0 A OFF; 1 B ON; 5 A ON; 9 A OFF; 13 A ON; 17 B OFF") == "unclear closed"
}

test "a change that only status lines show is no operation" {
  expect described("0 A OFF; 40 B ON; 900 A ON STATUS; 900 B OFF STATUS")
    == "opening open, unseen_change closed"
  expect described("0 A OFF; 40 B ON; 900 B OFF; 950 A ON STATUS")
    == "opening open, unseen_change closed"
}

test "a bad contact leaves the position unknown until it's trusted again" {
  expect described("0 A OFF; 40 B ON; 4999 B ON BAD") == "opening open, unclear unknown"
  expect described("0 A OFF; 40 B ON; 900 B ON BAD; 905 B ON") == "opening open, unclear open"
}

test "first status lines that agree, or that leave a contact out, give no position" {
  expect described("4999 A ON STATUS; 4999 B ON STATUS") == "unclear unknown"
  expect described("4999 A ON STATUS") == "unclear unknown"
  expect described("0 A ON STATUS; 0 B ON STATUS; 900 B OFF STATUS") == "unclear closed"
}

test "a contact can flicker in a log that hasn't mentioned the other" {
  expect described("0 A OFF; 20 A ON; 40 A OFF; 60 A ON; 900 B OFF STATUS")
    == "flicker unknown, flicker unknown, first_status closed"
}
