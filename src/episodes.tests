import ./testing/fixtures { at, blinks, closes, episodes_of, opens, outcomes }
import ./testing/movement_model { moves_in, news_in, operations_in, position_at, rested, state_at }
import ./testing/noise { Step, condense_steps, noise, noise_for_models }

// North settles in 10 ms, travels in 100 ms, recloses within 20 s and reclaims in a minute. It
// chatters at 6 changes, with pauses of up to 1 s.

test "a reclosure at the second attempt is one episode" {
  expect episodes_of(opens(0) + closes(500) + opens(600) + closes(9000)) == [
    Episode {
      breaker: "North",
      start: at(0),
      end: at(9040),
      outcome: :reclosed,
      position: :closed,
      openings: 2,
      closings: 2,
      lines: [1, 2, 3, 4, 5, 6, 7, 8],
    },
  ]
}

test "an attempt has to begin within the wait" {
  expect outcomes(opens(0) + closes(20_040)) == [:reclosed]
  expect outcomes(opens(0) + closes(20_041)) == [:no_reclose, :closed]
}

test "an opening within the reclaim time undoes the attempt" {
  expect outcomes(opens(0) + closes(500) + opens(60_540)) == [:lockout]
  expect outcomes(opens(0) + closes(500) + opens(60_541)) == [:reclosed, :no_reclose]
}

test "a closing that no opening led to doesn't begin a sequence" {
  expect outcomes(closes(0) + opens(100)) == [:closed, :no_reclose]
}

test "no verdict is given before its time is up" {
  (script, due_ms, verdict) = each(
    (opens(0), 20_040, Outcome.no_reclose),
    (opens(0) + closes(500), 60_540, Outcome.reclosed),
    (opens(0) + closes(500) + opens(600), 20_640, Outcome.lockout),
  )
  expect outcomes(script, due_ms - 1) == [:unfinished]
  expect outcomes(script, due_ms) == [verdict]
}

test "a breaker that's caught between positions is moving, and then unknown until the log's end" {
  script = opens(0) + "500 B OFF"
  expect episodes_of(script, 600).map(e => (e.outcome, e.position, e.end))
    == [(Outcome.unfinished, Position.moving, at(600))]
  expect episodes_of(script, 601).map(e => (e.outcome, e.position, e.end))
    == [(Outcome.unknown, Position.unknown, at(601))]
}

test "a slow operation is counted, but makes the outcome unknown" {
  expect outcomes("0 A OFF; 100 B ON;" + closes(500)) == [:reclosed]
  expect episodes_of("0 A OFF; 101 B ON;" + closes(500))
      .map(e => (e.outcome, e.position, e.openings))
    == [(Outcome.unknown, Position.closed, 1)]
}

test "doubt before the verdict makes the outcome unknown" {
  doubt = each("9000 A ON BAD; 9001 A ON STATUS", "9000 A OFF STATUS; 9000 B ON STATUS")
  expect outcomes(opens(0) + closes(500) + doubt) == [:unknown]
}

test "doubt partway through a lockout doesn't break it into other outcomes" {
  script = each(
    // A bad line comes during the trip, after it, or after the attempt.
    "0 A OFF; 40 B ON; 45 B ON BAD; 60 B ON;" + closes(500) + opens(900),
    opens(0) + "200 B ON BAD; 210 B ON STATUS;" + closes(500) + opens(900),
    opens(0) + closes(500) + "700 A ON BAD; 710 A ON STATUS;" + opens(900),
    // The first attempt trips again before it has settled.
    opens(0) + closes(500) + opens(545) + closes(15_000) + opens(15_100),
  )
  expect outcomes(script) == [:unknown]
}

test "a closing soon after doubt may be an attempt" {
  doubt = "0 A ON STATUS; 0 B OFF STATUS; 5000 A OFF STATUS; 5000 B ON STATUS;"
  expect outcomes(doubt + closes(25_000)) == [:unknown]
  expect outcomes(doubt + closes(25_001)) == [:unseen_change, :closed]
  expect outcomes(doubt + "25000 A ON STATUS; 25000 B OFF STATUS") == [:unknown]
  expect outcomes(doubt + "25001 A ON STATUS; 25001 B OFF STATUS")
    == [:unseen_change, :unseen_change]
}

test "a closing soon after first status lines may be an attempt" {
  found_open = "0 A OFF STATUS; 1000 B ON STATUS;"
  expect episodes_of(found_open + closes(1300) + opens(1500))
      .map(e => (e.outcome, e.start, e.lines))
    == [(Outcome.unknown, at(1300), [3, 4, 5, 6])]
  expect outcomes(found_open + closes(21_000)) == [:unknown]
  expect outcomes(found_open + closes(21_001)) == [:closed]
  expect outcomes(found_open + "2000 A ON STATUS; 2000 B OFF STATUS") == [:unknown]

  // A flicker before the closing is no movement, and nor is one before the status lines.
  expect outcomes(found_open + "2000 A ON; 2020 A OFF;" + closes(3000)) == [:flicker, :unknown]
  expect outcomes("0 A ON; 20 A OFF; 1000 B ON STATUS;" + closes(3000)) == [:flicker, :unknown]
}

test "a sequence that begins after first status lines ends as any other does" {
  attempt = "0 A OFF STATUS; 0 B ON STATUS;" + closes(500)
  expect outcomes(attempt + opens(60_540) + closes(80_580)) == [:unknown]
  expect outcomes(attempt + opens(60_541)) == [:unknown, :no_reclose]
}

test "doubt in both the trip and the attempt leaves one episode" {
  trip = "0 A ON STATUS; 0 B OFF STATUS; 1000 A OFF BAD; 1020 A OFF; 1040 B ON;"
  attempt = "1500 B OFF BAD; 1520 B OFF; 1540 A ON;"
  expect episodes_of(trip + attempt + opens(1700)).map(e => (e.outcome, e.start, e.end))
    == [(Outcome.unknown, at(1000), at(1740))]
}

test "a lost link doesn't swallow a fault that comes after the reclaim time" {
  lost_link = opens(0) + "1000 A OFF BAD; 50000 A ON STATUS; 50000 B OFF STATUS;"
  expect outcomes(lost_link + opens(61_000)) == [:unknown]
  expect outcomes(lost_link + opens(61_001)) == [:unknown, :no_reclose]
}

test "a change while the link was down is reported, and isn't an operation" {
  script = closes(0) + "5000 A ON BAD; 90000 A OFF STATUS; 90000 B ON STATUS"
  expect episodes_of(script).map(e => (e.outcome, e.position, e.openings))
    == [(Outcome.closed, Position.closed, 0), (Outcome.unseen_change, Position.open, 0)]
}

test "chatter takes enough changes, close enough together" {
  expect outcomes(blinks(0) + blinks(100)) == [:flicker]
  expect outcomes(blinks(0) + blinks(100) + blinks(1140)) == [:chatter]
  expect outcomes(blinks(0) + blinks(100) + blinks(1141)) == [:flicker, :flicker]
}

test "a flicker that outlasts the travel time is unknown, unless it's part of chatter" {
  expect outcomes("0 A OFF; 101 A ON") == [:unknown]
  expect outcomes("0 A OFF; 101 A ON;" + blinks(200) + blinks(300)) == [:chatter]
}

test "chatter neither hides a reclosure nor holds it open" {
  chatter = blinks(60_000) + blinks(60_500) + blinks(61_000)
  expect outcomes(opens(0) + closes(500) + chatter + opens(61_500))
    == [:reclosed, :chatter, :no_reclose]
}

test "whatever leaves a breaker open, a closing within the wait is a possible attempt" (seed: u32) {
  // The noise has no commands, and is mirrored so that it begins with the breaker open.
  found_open = [("A", false), ("B", true)].map(((contact, is_on)) => {
    Step { ms: 0, contact, is_on, mark: "STATUS" }
  })

  steps = found_open
    + noise(seed, false)
      .filter(step => step.contact is "A" | "B")
      .map(step => Step { ..step, is_on: not step.is_on })
  episodes = condense_steps(steps).episodes
  moves = moves_in(steps, at(steps[steps.size - 1].ms))

  for index in 1..moves.size {
    (before, move) = (moves[index - 1], moves[index])
    if (before.after, move.after) != (:open, :closed) { continue }
    episode = episodes.first_where(e => e.lines.any(line => at(steps[line - 1].ms) == move.start))
      else panic("every movement after the first is in an episode")

    if move.start - before.end > 20s {
      expect (episode.start, episode.end) == (move.start, move.end)
      continue
    }

    if not (before.is_operation and move.is_operation) { expect episode.outcome == :unknown }
    if index == 1 and before.end == at(0) {
      expect episode.start == move.start  // The first status lines are leftovers.
    } else {
      expect episode.start <= before.start
    }

    if moves.get(index + 1) is some(next) {
      reclaim_from = if move.is_operation { move.end } else { move.start }
      expect (episode.end >= next.end) == (next.start - reclaim_from <= 1m)
    }
  }
}

test "status lines alone make no operation" (seed: u32) {
  steps = noise(seed, true).map(step => Step { ..step, mark: "STATUS" })
  expect condense_steps(steps).episodes.all(e => e.openings + e.closings == 0)
}

test "an episode's position is what the contacts say at its end" (seed: u32) {
  steps = noise(seed, true)
  for episode in condense_steps(steps).episodes {
    match position_at(steps, episode.end) {
      some(position) => expect episode.position == position
      none => expect episode.position is :moving | :unknown
    }
  }
}

test "a log that ends with the contacts agreeing says so" (seed: u32) {
  steps = noise(seed, true)
  end = at((steps.last() else return).ms)
  if state_at(steps, "A", end) is some(a) and state_at(steps, "B", end) == a {
    expect condense_steps(steps).episodes
      .any(e => e.end == end and e.position is :moving | :unknown)
  }
}

test "each operation is counted once, in the episode that it falls in" (seed: u32, has_ties: Bool) {
  steps = noise_for_models(seed, has_ties)
  operations = operations_in(steps)
  counted = condense_steps(steps).episodes.filter(e => e.openings + e.closings > 0)

  expect counted.sum(e => e.openings + e.closings) == operations.size
  for episode in counted {
    own = operations.filter(((time, _)) => episode.start <= time <= episode.end)
    expect episode.openings == own.count(((_, position)) => position == :open)
    expect episode.closings == own.count(((_, position)) => position == :closed)
  }
}

test "contacts that agree for longer than the travel time are never passed over" (seed: u32) {
  steps = noise(seed, true)
  (news, episodes) = (news_in(steps), condense_steps(steps).episodes)
  for index, step in news {
    (from, to) = (at(step.ms), at((news.get(index + 1) else steps[steps.size - 1]).ms))
    if to - from > 100ms
        and state_at(steps, "A", from) is some(a)
        and state_at(steps, "B", from) == a {
      expect episodes.any(
        e => e.start <= from and to <= e.end and e.outcome is :unknown | :chatter | :unseen_change
      )
    }
  }
}

test "an episode lasts from its first change to its last, or to the log's end" (seed: u32) {
  steps = noise(seed, true)
  for episode in condense_steps(steps).episodes {
    changes = episode.lines.map(line => steps[line - 1]).filter(step => step.contact is "A" | "B")
    expect episode.start == at(changes[0].ms)

    last = at(changes[changes.size - 1].ms)
    both_heard = ["A", "B"].all(contact => state_at(steps, contact, last) is not none)
    if episode.position is :open | :closed {
      expect episode.end == last
    } else if both_heard {
      expect episode.end == at(steps[steps.size - 1].ms)
    } else {
      expect episode.end == last or episode.end == at(steps[steps.size - 1].ms)
    }
  }
}

test "a reclosure stayed closed, and a lockout stayed open" (seed: u32) {
  // Few reclosures get past the noise's bad lines and commands, so it's also tried without them.
  drawn = noise(seed, true)
  trusted =
    drawn.filter(step => step.contact is "A" | "B").map(step => Step { ..step, mark: "GOOD" })
  steps = each(drawn, trusted)
  for episode in condense_steps(steps).episodes {
    if episode.outcome == :reclosed { expect not rested(steps, :open, episode.end, 1m) }
    if episode.outcome is :lockout | :no_reclose {
      expect not rested(steps, :closed, episode.end, 20s)
    }
  }
}

test "a closing that may have been an automatic attempt is never called anything else" (seed: u32) {
  // With no commands, only a whole wait spent open and trusted rules an attempt out.
  steps = noise(seed, false).filter(step => step.contact is "A" | "B")
  for episode in condense_steps(steps).episodes.filter(e => e.outcome == :closed) {
    since = episode.start - 20s
    expect not rested(steps, :closed, since, 20s)
    expect not steps.any(step => step.mark == "BAD" and since <= at(step.ms) <= episode.start)
  }
}
