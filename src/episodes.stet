// Groups a breaker's movements into episodes, and decides how each one ended.
part proofs/episodes

import ./breakers { Breaker, Limits, Role }
import ./commands { has_true_command }
import ./leftovers { Leftover, in_leftovers, set_aside }
import ./movements { Kind, Movement, Position, in_movements, lines_of }
import ./movement_rules { ends_in_doubt, follow_log, is_borne_out, leads_to }
import ./readings { Reading }
import ./rules {
  has_lines_for_counts, is_left_in_doubt, is_true_to, seen_changes, starts_with_change,
}

pub type Outcome =
  | reclosed     // It opened, closed by itself and stayed closed.
  | lockout      // It tried to close, opened again and stayed open.
  | no_reclose   // It opened and stayed open, with no attempt to close.
  | interrupted  // An operator switched it before the sequence was over.
  | planned_open
  | planned_close
  | closed  // It closed with no command, and outside any reclosing sequence.
  | chatter
  | flicker        // A contact changed and came back, too few times to be chatter.
  | unseen_change  // It was found in the other position.
  | unfinished     // The log ends too soon to tell.
  | unknown        // Its contacts agreed too long or weren't trusted, or a trip may be missing.

pub data Episode {
  breaker: Text,
  start: Moment,
  end: Moment,
  outcome: Outcome,
  position: Position,  // at the episode's end
  openings: Int,
  closings: Int,
  lines: List<Int>,
}

// How many times these episodes list the line numbered n.
pub spec fn in_episodes(episodes: [Episode], n: Int) -> Int {
  episodes.sum(episode => episode.lines.count_of(n))
}

fn summarize(
  breaker: Breaker,
  run: [Movement],
  outcome: Outcome,
  log: ProofOnly<List<Reading>>,
) -> Episode {
  require run.size > 0
  proved require every movement in run { is_borne_out(movement, log, breaker.limits) }
  claim every n: Int { result.lines.count_of(n) == in_movements(run, n) }
  claim has_lines_for_counts(result, log) and starts_with_change(result, log)
  claim if run[0].command is some(command) { result.lines.has(command.line) }

  lines = run.flat_map(movement => movement.lines()).sorted()
  proof operations_have_lines(run, lines, log, breaker.limits)
  proof first_lines_are_listed(run, lines)

  last = run[run.size - 1]
  Episode {
    breaker: breaker.name,
    start: run[0].start(),
    end: last.end,
    outcome,
    position: last.position,
    openings: run.count(movement => movement.kind == :opening),
    closings: run.count(movement => movement.kind == :closing),
    lines,
  }
}

// A reclosing sequence begins with a trip, which is an opening with no command. It also begins with
// doubt or first status lines that leave the breaker open, if it's then closed in time to be an
// automatic attempt, since they may have hidden the trip. That sequence's outcome is `unknown`,
// because `sequence_outcome` gives a verdict only if every movement in it is an operation.
fn begins_sequence(first: Movement, next: Movement?, limits: Limits) -> Bool {
  if first.position != :open or first.command is not none { return false }
  if first.kind == :opening { return true }

  attempt = next else return false
  attempt.position == :closed and carries_on_sequence(first, attempt, limits)
}

// The last moment at which another movement would carry on the reclosing sequence that this one
// is in. It's none if nothing can.
fn deadline_after(movement: Movement, limits: Limits) -> Moment? {
  match movement.position {
    :open => movement.end + limits.reclose_wait
    :closed if movement.kind == :closing => movement.end + limits.reclaim
    // Time in doubt counts toward the reclaim, or a link that was lost for long would swallow the
    // next fault.
    :closed => movement.start() + limits.reclaim
    :moving | :unknown => none
  }
}

fn carries_on_sequence(last: Movement, next: Movement, limits: Limits) -> Bool {
  next.command is none
    and deadline_after(last, limits) is some(deadline)
    and next.start() <= deadline
}

// How many of these movements, from the first on, are judged together.
fn run_size(moves: [Movement], limits: Limits) -> Int {
  require moves.size > 0
  claim 1 <= result <= moves.size and is_sequence(moves[..result])

  if not begins_sequence(moves[0], moves.get(1), limits) { return 1 }

  var size = 1
  while size < moves.size and carries_on_sequence(moves[size - 1], moves[size], limits) {
    size += 1
  }

  size
}

// The log goes on for that long after the movement, and the next one doesn't begin in that time.
spec fn is_undisturbed(
  movement: Movement,
  span: Duration,
  next: Movement?,
  log_end: Moment,
) -> Bool {
  movement.end + span <= log_end
    and not (next is some(later) and later.start() <= movement.end + span)
}

// `next` is the movement that follows the run.
fn sequence_outcome(run: [Movement], next: Movement?, limits: Limits, log_end: Moment) -> Outcome {
  require run.size > 0

  spec ending = run[run.size - 1]
  claim if result == :reclosed {
    run[0].kind == :opening
      and ending.position == :closed
      and ending.command is none
      and is_undisturbed(ending, limits.reclaim, next, log_end)
  }

  claim if result == :lockout {
    run.any(movement => movement.kind == :closing)
      and ending.position == :open
      and ending.command is none
      and is_undisturbed(ending, limits.reclose_wait, next, log_end)
  }

  claim if result is :planned_open | :planned_close { ending.command is not none }
  claim if run.size > 1 and not run[0].is_operation() { result == :unknown }

  last = run[run.size - 1]
  if run.size == 1 and last.kind == :unseen_change { return :unseen_change }
  if run.any(movement => movement.is_slow) { return :unknown }
  if not run[..run.size - 1].all(movement => movement.is_operation()) { return :unknown }
  if last.kind == :under_way { return :unfinished }
  if not last.is_operation() { return :unknown }

  deadline = deadline_after(last, limits) else panic("an operation leaves the breaker at rest")
  is_open = last.kind == :opening
  if last.is_planned() {
    return if is_open { :planned_open } else { :planned_close }
  }

  if run[0].kind != :opening { return :closed }
  if next is some(switching) and switching.start() <= deadline { return :interrupted }
  if log_end < deadline { return :unfinished }
  if not is_open { return :reclosed }
  if run.any(movement => movement.kind == :closing) { :lockout } else { :no_reclose }
}

// First status lines are leftovers, even if they begin a sequence. So alone they make no episode.
fn sequence_episode(
  breaker: Breaker,
  run: [Movement],
  next: Movement?,
  log_end: Moment,
  edit leftovers: List<Leftover>,
  log: ProofOnly<List<Reading>>,
) -> Episode? {
  require run.size > 0
  proved require is_sequence(run) and are_followed_by(run, next, log, breaker.limits)
  proved require has_true_command(run[0], log, breaker.limits)
  claim every n: Int {
    (result?.lines.count_of(n) else 0) + in_leftovers(leftovers, n)
      == in_movements(run, n) + in_leftovers(old leftovers, n)
  }

  claim if result is some(episode) {
    episode.breaker == breaker.name and is_true_to(episode, log, breaker.limits, log_end)
  }

  claim if ends_in_doubt(run, log_end) {
    result is some(episode) and is_left_in_doubt(episode, log_end)
  }

  proof operations_alternate(run, log, breaker.limits)
  outcome = sequence_outcome(run, next, breaker.limits, log_end)
  if run[0].kind != :first_status { return summarize(breaker, run, outcome, log) }

  set_aside(run[0].lines(), :first_status, edit leftovers)
  if run.size > 1 { summarize(breaker, run[1..], outcome, log) } else { none }
}

fn sequence_episodes(
  breaker: Breaker,
  moves: [Movement],
  log_end: Moment,
  edit leftovers: List<Leftover>,
  log: ProofOnly<List<Reading>>,
) -> List<Episode> {
  proved require follow_log(moves, log, breaker.limits)
  proved require every movement in moves { has_true_command(movement, log, breaker.limits) }
  claim every n: Int {
    in_episodes(result, n) + in_leftovers(leftovers, n)
      == in_movements(moves, n) + in_leftovers(old leftovers, n)
  }

  claim every episode in result {
    episode.breaker == breaker.name and is_true_to(episode, log, breaker.limits, log_end)
  }

  claim if ends_in_doubt(moves, log_end) {
    result.last() is some(last) and is_left_in_doubt(last, log_end)
  }

  var episodes = List<Episode>(), first = 0
  while first < moves.size {
    end = first + run_size(moves[first..], breaker.limits)
    found =
      sequence_episode(breaker, moves[first..end], moves.get(end), log_end, edit leftovers, log)
    if take found is some(episode) { episodes.push(episode) }
    first = end
  }

  episodes
}

// The most changes that come in a row with no pause longer than the gap.
fn longest_burst(changes: [Reading], gap: Duration) -> Int {
  var longest = 0, first = 0
  for at, change in changes {
    if at > 0 and change.time - changes[at - 1].time > gap { first = at }
    longest = max(longest, at + 1 - first)
  }

  longest
}

fn chatter_outcome(spell: [Movement], limits: Limits) -> Outcome {
  changes = spell.flat_map(flicker => flicker.changes)
  if longest_burst(changes, limits.chatter_gap) >= limits.chatter_changes { return :chatter }
  if spell.any(flicker => flicker.is_slow) { :unknown } else { :flicker }
}

fn chatter_episodes(
  breaker: Breaker,
  flickers: [Movement],
  log: ProofOnly<List<Reading>>,
) -> List<Episode> {
  proved require every movement in flickers {
    movement.kind == :flicker and is_borne_out(movement, log, breaker.limits)
  }

  claim every n: Int { in_episodes(result, n) == in_movements(flickers, n) }
  claim every episode in result {
    episode.breaker == breaker.name
      and every log_end: Moment { is_true_to(episode, log, breaker.limits, log_end) }
  }

  var episodes = List<Episode>(), first = 0
  for at, flicker in flickers {
    invariant 0 <= first <= at and (at < flickers.size or first == at)
    invariant every n: Int {
      in_episodes(episodes, n) == in_movements(flickers[..first], n)
    }

    if flickers.get(at + 1) is some(next)
        and next.start() - flicker.end <= breaker.limits.chatter_gap {
      continue
    }

    spell = flickers[first..at + 1]
    episodes.push(summarize(breaker, spell, chatter_outcome(spell, breaker.limits), log))
    first = at + 1
  }

  episodes
}

// `log` is all of the breaker's readings, which the claims judge the episodes by.
pub fn find_episodes(
  breaker: Breaker,
  movements: [Movement],
  log_end: Moment,
  edit leftovers: List<Leftover>,
  log: ProofOnly<List<Reading>>,
) -> List<Episode> {
  proved require follow_log(movements, log, breaker.limits)
  proved require every movement in movements { has_true_command(movement, log, breaker.limits) }
  claim every n: Int {
    in_episodes(result, n) + in_leftovers(leftovers, n)
      == in_movements(movements, n) + in_leftovers(old leftovers, n)
  }

  claim every episode in result {
    episode.breaker == breaker.name and is_true_to(episode, log, breaker.limits, log_end)
  }

  claim if ends_in_doubt(movements, log_end) {
    any episode in result { is_left_in_doubt(episode, log_end) }
  }

  // Flickers are grouped apart from the rest, so that chatter can neither hold a reclosing sequence
  // open nor be lost inside one.
  var flickers = List<Movement>(), moves = List<Movement>()
  for at, movement in movements {
    invariant every n: Int {
      in_movements(flickers, n) + in_movements(moves, n) == in_movements(movements[..at], n)
    }

    invariant if ends_in_doubt(movements[..at], log_end) { ends_in_doubt(moves, log_end) }

    invariant are_followed_by(moves, movements.get(at), log, breaker.limits)

    if movement.kind == :flicker { flickers.push(movement) } else { moves.push(movement) }
  }

  sequence_episodes(breaker, moves, log_end, edit leftovers, log)
    + chatter_episodes(breaker, flickers, log)
}
