// A slow model of what North's contacts say and how it moves. It calls none of the program's code.
import ../movements { Position }
import ./fixtures { at }
import ./noise { Step }

// What the log says of a contact at a time, or none if that can't be trusted.
pub fn state_at(steps: [Step], contact: Str, time: Moment) -> Bool? {
  own = steps.filter(step => step.contact == contact)
  if own.last_where(step => at(step.ms) <= time) is some(last) {
    return if last.mark == "BAD" { none } else { last.is_on }
  }

  first = try own.first()
  if first.mark == "GOOD" { not first.is_on } else { none }
}

pub fn position_at(steps: [Step], time: Moment) -> Position? {
  (a, b) = (try state_at(steps, "A", time), try state_at(steps, "B", time))
  if a == b { none } else if a { :closed } else { :open }
}

// What a step says of its contact, or none if that can't be trusted.
fn Step.state(self) -> Bool? {
  if @mark == "BAD" { none } else { @is_on }
}

// The steps of A and B that don't repeat their contact's step before.
pub fn news_in(steps: [Step]) -> List<Step> {
  var news = List<Step>()
  for step in steps.filter(step => step.contact is "A" | "B") {
    if news.last_where(earlier => earlier.contact == step.contact) is some(previous)
        and previous.state() == step.state() {
      continue
    }

    news.push(step)
  }

  news
}

// When good lines alone took the breaker from one settled position to the other, and to which.
pub fn operations_in(steps: [Step]) -> List<(Moment, Position)> {
  news = news_in(steps)
  var operations = List<(Moment, Position)>(), settled = position_at(steps, at(-1)), was_seen = true
  for index, step in news {
    if step.mark != "GOOD" { was_seen = false }
    position = position_at(steps, at(step.ms)) else continue
    if news.get(index + 1) is some(next) and next.ms - step.ms < 10 { continue }
    if was_seen and settled is not none and settled != position {
      operations.push((at(step.ms), position))
    }

    (settled, was_seen) = (position, true)
  }

  operations
}

// Says whether the breaker rested in that position, for long enough to settle, within the span.
pub fn rested(steps: [Step], position: Position, start: Moment, span: Duration) -> Bool {
  steps.any(step => {
    time = at(step.ms)
    start < time <= start + span
      and List.filled_by(10, ms => time + ms * 1ms).all(t => position_at(steps, t) == position)
  })
}

pub data Move {
  start: Moment,
  end: Moment,
  before: Position?,
  after: Position?,
  first_mark: Text,
  is_operation: Bool,
}

// The step puts its contact back as it was at first, while nothing is known of the other.
fn returns_alone(steps: [Step], step: Step) -> Bool {
  other = if step.contact == "A" { "B" } else { "A" }
  state_at(steps, other, at(-1)) is none
    and not steps.any(s => s.contact == other and s.ms <= step.ms)
    and state_at(steps, step.contact, at(-1)) is some(first)
    and state_at(steps, step.contact, at(step.ms)) == first
}

fn has_pause_over(changes: [Step], ms: Int) -> Bool {
  List.filled_by(changes.size - 1, i => changes[i + 1].ms - changes[i].ms).any(pause => pause > ms)
}

// Where in the changes the contact left and came back, for each time that it was away.
fn absences(changes: [Step], contact: Str) -> List<(Int, Int)> {
  own = List.filled_by(changes.size, i => i).filter(i => changes[i].contact == contact)
  List.filled_by(own.size / 2, n => (own[2 * n], own[2 * n + 1]))
}

// Says whether good changes that came back to where they began are chatter or a flicker.
fn only_flutters(changes: [Step]) -> Bool {
  for (one, other) in [("A", "B"), ("B", "A")] {
    for (left, back) in absences(changes, one) {
      with_other = absences(changes, other).any(((from, to)) => from < back and left < to)
      if changes[back].ms - changes[left].ms >= 10 and with_other { return false }
    }
  }

  not has_pause_over(changes, 1000)
}

// A second step with the same time, contact and state is a repeat, unless the contact ends that
// millisecond in that state.
fn without_copies(steps: [Step]) -> List<Step> {
  var kept = List<Step>()
  for step in steps {
    is_copy = kept.any(s => (s.ms, s.contact, s.state()) == (step.ms, step.contact, step.state()))
    if not is_copy or step.state() == state_at(steps, step.contact, at(step.ms)) { kept.push(step) }
  }

  kept
}

pub fn moves_in(steps: [Step], log_end: Moment) -> List<Move> {
  news = news_in(without_copies(steps))
  var moves = List<Move>(), first = 0
  for index, step in news {
    after = position_at(steps, at(step.ms))
    is_still = after is not none or returns_alone(steps, step)
    if news.get(index + 1) is some(next) and (not is_still or next.ms - step.ms < 10) { continue }

    changes = news[first..index + 1]
    first = index + 1
    before = position_at(steps, at(changes[0].ms - 1))
    was_seen = is_still and changes.all(change => change.mark == "GOOD")
    if was_seen and before == after and only_flutters(changes) { continue }

    moves.push(Move {
      start: at(changes[0].ms),
      end: if is_still { at(step.ms) } else { log_end },
      before,
      after,
      first_mark: changes[0].mark,
      is_operation: was_seen and before is not none and before != after,
    })
  }

  moves
}
