import random
import ./episodes { Outcome }
import ./leftovers { Reason }
import ./movements { Position }
import ./testing/fixtures { at, closes, condensed, log_of, opens, table_text }
import ./testing/noise { condense_steps, noise, replay_of }

fn named_outline(result: Condensed) -> List<(Text, Outcome, List<Int>)> {
  result.episodes.map(episode => (episode.breaker, episode.outcome, episode.lines))
}

test "an empty log has nothing in it" {
  expect condensed([]) == Condensed { episodes: [], leftovers: [] }
}

test "breakers are followed apart, each by its own limits" {
  script = "0 SA OFF; 1 A OFF; 40 SB ON; 41 B ON; 9000 B OFF; 9000 SB OFF; 9040 SA ON; 9040 A ON"
  expect named_outline(condensed(log_of("{script}; 99000 OTHER ON"))) == [
    ("South", :no_reclose, [1, 3]),
    ("North", :reclosed, [2, 4, 5, 8]),
    ("South", :closed, [6, 7]),
  ]
}

test "lines are taken in order of time, and the latest ends the log" {
  expect named_outline(condensed(log_of("99000 OTHER ON; 540 A ON; 40 B ON; 500 B OFF; 0 A OFF")))
    == [("North", :reclosed, [2, 3, 4, 5])]
}

test "a trip that's replayed after a reconnection is counted once" {
  trip = "0 A OFF; 40 B ON; 500 B OFF; 540 A ON"
  result = condensed(log_of("{trip}; {trip}; 99000 A ON STATUS; 99000 B OFF STATUS"))
  expect named_outline(result) == [("North", :reclosed, [1, 2, 3, 4])]
  expect result.leftovers == [5, 6, 7, 8, 9, 10].map(line => Leftover { line, reason: :repeat })
}

test "a contact ends a millisecond as its last line says" {
  script = "0 A ON STATUS; 0 B OFF STATUS; 1000 A OFF; 1000 A ON; 1000 A OFF"
  expect condensed(log_of(script), at(9000)).episodes.map(e => (e.outcome, e.position, e.lines))
    == [(Outcome.unknown, Position.unknown, [3, 4, 5])]
}

test "an opening that bounces within a millisecond is counted" {
  script = "0 A OFF; 0 A ON; 0 A OFF; 40 B ON; 40 B OFF; 40 B ON"
  expect named_outline(condensed(log_of(script), at(99_000)))
    == [("North", :no_reclose, [1, 2, 3, 4, 5, 6])]
}

test "a copy within one millisecond doesn't put both contacts away together" {
  script = "0 B ON; 0 B OFF; 0 B ON; 0 A OFF; 0 B OFF; 40 A ON"
  expect named_outline(condensed(log_of(script))) == [("North", :flicker, [1, 2, 4, 6])]
}

test "a pause that's within the travel time can still be too long for chatter" {
  log = log_of("0 A OFF; 90 A ON; 110 A OFF; 200 A ON; 220 A OFF; 310 A ON")
  (gap, outcome) = each(("90ms", Outcome.chatter), ("89ms", Outcome.flicker))
  result = condensed(log, table: table_text.replace("1s,6", "{gap},6"))
  expect named_outline(result) == [("North", outcome, [1, 2, 3, 4, 5, 6])]
}

test "each leftover has its reason" {
  script = "0 A ON STATUS; 0 B OFF STATUS; 5 A ON; 6 OTHER ON; 7 OPEN ON"
  result = condensed(log_of(script) + [" ", "LINK RESTORED"])
  expect result.episodes == []
  expect result.leftovers.map(leftover => leftover.reason) == [
    Reason.first_status,
    :first_status,
    :repeat,
    :unlisted_contact,
    :unused_command,
    :blank,
    :malformed,
  ]
}

test "a later end lets a verdict be given" {
  log = log_of(opens(0) + closes(500))
  expect named_outline(condensed(log)) == [("North", :unfinished, [1, 2, 3, 4])]
  expect named_outline(condensed(log, at(60_540))) == [("North", :reclosed, [1, 2, 3, 4])]
}

test "an earlier end sets the later lines aside" {
  result = condensed(log_of(opens(0) + closes(500)), at(500))
  expect named_outline(result) == [("North", :unfinished, [1, 2, 3])]
  expect result.leftovers == [Leftover { line: 4, reason: :after_end }]
}

test "every line is accounted for once" (seed: u32) {
  steps = noise(seed, true)
  result = condense_steps(steps)
  lines = result.episodes.flat_map(e => e.lines) + result.leftovers.map(leftover => leftover.line)
  expect lines.sorted() == List.filled_by(steps.size, index => index + 1)
}

test "replaying the log from any line changes no episode" (seed: u32, skip: u8, as_status: Bool) {
  steps = noise(seed, true)
  replay = replay_of(steps, skip, as_status)
  expect condense_steps(steps + replay).episodes == condense_steps(steps).episodes
}

test "the order in which lines arrive changes no verdict" (seed: u32) {
  steps = noise(seed, false)
  var shuffled = copy steps, rng = random.new(seed)
  rng.shuffle(edit shuffled)
  expect condense_steps(shuffled).episodes.map(e => (e.start, e.end, e.outcome, e.position))
    == condense_steps(steps).episodes.map(e => (e.start, e.end, e.outcome, e.position))
}
