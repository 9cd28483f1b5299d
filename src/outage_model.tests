// A slow model of North's outages, written from the ticket's words. It finds its own movements.
import ./fixtures { at }
import ./movements { Position }
import ./outages { Outage, OutageKind }
import ./storms { Step, condense_steps, news_in, noise, position_at, state_at }

pub data Move {
  start: Moment,
  end: Moment,
  before: Position?,
  after: Position?,
  first_mark: Text,
  is_operation: Bool,
}

// The step puts its contact back as it was at first, while nothing is known of the other.
fn returns_alone(steps: [Step], step: Step) -> Bool {
  other = if step.contact == "A" { "B" } else { "A" }
  state_at(steps, other, at(-1)) is none
    and not steps.any(s => s.contact == other and s.ms <= step.ms)
    and state_at(steps, step.contact, at(-1)) is some(first)
    and state_at(steps, step.contact, at(step.ms)) == first
}

fn has_pause_over(changes: [Step], ms: Int) -> Bool {
  List.filled_by(changes.size - 1, i => changes[i + 1].ms - changes[i].ms).any(pause => pause > ms)
}

// Where in the changes the contact left and came back, for each time that it was away.
fn absences(changes: [Step], contact: Str) -> List<(Int, Int)> {
  own = List.filled_by(changes.size, i => i).filter(i => changes[i].contact == contact)
  List.filled_by(own.size / 2, n => (own[2 * n], own[2 * n + 1]))
}

// Says whether good changes that came back to where they began are chatter or a flicker.
fn only_flutters(changes: [Step]) -> Bool {
  for (one, other) in [("A", "B"), ("B", "A")] {
    for (left, back) in absences(changes, one) {
      with_other = absences(changes, other).any(((from, to)) => from < back and left < to)
      if changes[back].ms - changes[left].ms >= 10 and with_other { return false }
    }
  }

  not has_pause_over(changes, 1000)
}

// A second step with the same time, contact and state is a repeat, unless the contact ends that
// millisecond in that state.
fn without_copies(steps: [Step]) -> List<Step> {
  var kept = List<Step>()
  for step in steps {
    is_copy = kept.any(s => (s.ms, s.contact, s.state()) == (step.ms, step.contact, step.state()))
    if not is_copy or step.state() == state_at(steps, step.contact, at(step.ms)) { kept.push(step) }
  }

  kept
}

pub fn moves_in(steps: [Step], log_end: Moment) -> List<Move> {
  news = news_in(without_copies(steps))
  var moves = List<Move>(), first = 0
  for index, step in news {
    after = position_at(steps, at(step.ms))
    is_still = after is not none or returns_alone(steps, step)
    if news.get(index + 1) is some(next) and (not is_still or next.ms - step.ms < 10) { continue }

    changes = news[first..index + 1]
    first = index + 1
    before = position_at(steps, at(changes[0].ms - 1))
    was_seen = is_still and changes.all(change => change.mark == "GOOD")
    if was_seen and before == after and only_flutters(changes) { continue }

    moves.push(Move {
      start: at(changes[0].ms),
      end: if is_still { at(step.ms) } else { log_end },
      before,
      after,
      first_mark: changes[0].mark,
      is_operation: was_seen and before is not none and before != after,
    })
  }

  moves
}

fn doubt_in(own: [Move], start: Moment) -> Duration {
  var doubt = 0s
  for index, move in own {
    if move.is_operation and move.end - move.start <= 100ms { continue }
    reaches_back = move.first_mark == "STATUS" or move.before == :closed
    doubt += move.end - if reaches_back { own.get(index - 1)?.end else start } else { move.start }
  }

  doubt
}

// The outage that starts then, and how many of the movements from then on are its own.
fn outage_from(
  start: Moment,
  moves: [Move],
  is_planned: Bool,
  log_end: Moment,
  limit: Duration,
) -> (Outage, Int) {
  ending = moves.find_where(move => {
    is_held = move.end + 1m <= log_end and not moves.any(m => move.end < m.start <= move.end + 1m)
    move.after == :closed and (is_planned or is_held)
  })

  own = if ending is some(last) { moves[..last + 1] } else { moves }
  until = if own.last() is some(last) and last.after == :closed { last.end } else { log_end }
  openings = own.filter(move => move.is_operation and move.after == :open)
  (doubt, has_ended) = (doubt_in(own, start), ending is not none)
  kind: OutageKind = if is_planned {
    :planned
  } else if until - start - doubt > limit {
    :sustained
  } else if openings.first()?.start == start and has_ended and until - start <= limit {
    :momentary
  } else {
    :unknown
  }

  (Outage { start, until, has_ended, kind, doubt, openings: openings.size }, own.size)
}

fn model(steps: [Step], planned: [Moment], limit: Duration) -> List<Outage> {
  first = news_in(steps).first() else return []
  log_end = at(steps[steps.size - 1].ms)
  moves = moves_in(steps, log_end)

  var outages = List<Outage>(), done = 0
  if position_at(steps, at(-1)) == :open {
    (outage, count) = outage_from(at(first.ms), moves, false, log_end, limit)
    outages.push(outage)
    done = count
  }

  while moves[done..].find_where(move => move.after == :open) is some(skipped) {
    rest = moves[done + skipped..]
    (outage, count) = outage_from(rest[0].start, rest, planned.has(rest[0].start), log_end, limit)
    outages.push(outage)
    done += skipped + count
  }

  outages
}

test "outages are those of the model" (seed: u32, has_ties: Bool, skip: u8) {
  // A status line with the time of a good one may be its copy, which news_in can't tell.
  drawn = noise(seed, has_ties).map(step => if has_ties and step.mark == "STATUS" {
    Step { ..step, mark: "GOOD" }
  } else {
    step
  })

  // Noise begins with the breaker closed, so the log is also joined partway through.
  steps = drawn[min(Int(skip) % 8, drawn.size)..]
  limit = each(0s, 80ms, 21s, 5m)
  result = condense_steps(steps, limit: limit)
  planned = result.episodes.filter(e => e.outcome == :planned_open).map(e => e.start)
  north = (result.breakers else panic("outages were asked for"))[0]
  expect north.outages == model(steps, planned, limit)

  match position_at(steps, at((steps.last() else return).ms)) {
    some(position) => expect north.position == position
    none => expect north.position is :moving | :unknown
  }
}

test "asking for outages changes no episode or leftover" (seed: u32) {
  steps = noise(seed, true)
  (plain, result) = (condense_steps(steps), condense_steps(steps, limit: 5m))
  expect (result.episodes, result.leftovers) == (plain.episodes, plain.leftovers)
}

test "replaying the log from any line changes no outage" (seed: u32, skip: u8, as_status: Bool) {
  steps = noise(seed, true)
  replay = steps[Int(skip) % (steps.size + 1)..].map(step => if as_status and step.mark == "GOOD" {
    Step { ..step, mark: "STATUS" }
  } else {
    step
  })

  expect condense_steps(steps + replay, limit: 21s).breakers
    == condense_steps(steps, limit: 21s).breakers
}
