// Follows a breaker's two contacts from one settled position to the next.
part proofs/movements

import ./breakers { Limits, Role }
import ./movement_rules {
  ends_in_doubt, follow_log, holds_until, is_before, is_borne_out, leads_to, open_only_from_closed,
  span_log, start_at,
}
import ./readings { Level, Reading, in_readings }
import ./timeline {
  are_changes_of, changes_within, contacts_agree, is_heard_by, is_position_at, is_settled_open,
  last_level, level_at, level_at_first, level_by_end, level_by_has_line, level_by_prefix,
  longest_flicker_pause, stays_at, unmentioned,
}

pub type Position = open | closed | moving | unknown

data Contacts { a: Level, b: Level }

// The breaker is at rest only if its contacts are both trusted and disagree.
table position_at_rest(a: Level, b: Level) -> Position? {
  :on  | :off => :closed
  :off | :on  => :open
  _    | _    => none
}

fn Contacts.at_rest(self) -> Position? { position_at_rest(@a, @b) }

fn Contacts.agree(self) -> Bool { @a == @b and @a is :on | :off }

fn Contacts.unheard_count(self) -> Int { [@a, @b].count(level => level == :unheard) }

pub type Kind =
  | opening
  | closing
  | flicker        // A contact changed and came back, while the breaker stayed where it was.
  | first_status   // Status lines gave a position where none was known.
  | unseen_change  // It's in the other position, but the log didn't see it get there.
  | under_way      // The log ends before the travel time is up.
  | unclear

pub type Changes = List<Reading> where it.size > 0

// The changes from leaving one settled position to reaching the next, or else to the log's end.
type Span { before: Contacts, after: Contacts, changes: Changes, end: Moment }
  claim @before.a == @after.a
    or @changes.any(change => change.role == :a and change.level() == @after.a)
  claim @before.b == @after.b
    or @changes.any(change => change.role != :a and change.level() == @after.b)

fn Span.is_slow(self, limits: Limits) -> Bool { @end - @changes[0].time > limits.travel }

fn Span.was_seen(self) -> Bool { @changes.all(change => change.quality == :good) }

// Where the breaker is at the span's end.
fn Span.position(self, limits: Limits) -> Position {
  claim (result == :closed) == (@after.a == :on and @after.b == :off)
  claim (result == :open) == (@after.a == :off and @after.b == :on)

  // Contacts that agree are never shown as a position, and aren't "moving" for ever.
  claim if @after.a == @after.b { result is :moving | :unknown }
  claim if result == :moving { @end - @changes[0].time <= limits.travel }

  if @after.at_rest() is some(position) { return position }
  if @after.agree() and @was_seen() and not @is_slow(limits) { :moving } else { :unknown }
}

fn longest_pause(changes: [Reading]) -> Duration {
  claim every i in 1..changes.size { changes[i].time - changes[i - 1].time <= result }

  var longest = 0s
  for i in 1..changes.size {
    longest = max(longest, changes[i].time - changes[i - 1].time)
  }

  longest
}

// Says whether one contact stays away for the time to settle, and the other is also away at some
// point in that time. The changes are all good, so each contact's take it away and back in turn.
fn may_hide_operation(changes: [Reading], settle: Duration) -> Bool {
  var away_since = Map<Role, Moment>()
  for at, change in changes {
    if away_since.swap_remove(change.role) is some(left) {
      // The other contact may have left and come back meanwhile. This one has had no change since
      // it left, so any such return would be the change just before.
      was_alone = away_since.is_empty() and changes[at - 1].role == change.role
      if not was_alone and change.time - left >= settle { return true }
    } else {
      away_since[change.role] = change.time
    }
  }

  false
}

// Says whether a span that came back to where it began can be put down to its contacts alone.
fn Span.is_flicker(self, limits: Limits) -> Bool {
  pause = longest_pause(@changes)
  has_stuck = pause > max(limits.travel, limits.chatter_gap) and pause >= limits.settle
  not has_stuck and not may_hide_operation(@changes, limits.settle)
}

fn Span.is_first_status(self) -> Bool {
  @changes.size == @before.unheard_count() and @changes.all(change => change.quality == :status)
}

// A contact can chatter in a log that never mentions the other one, so its return to where it
// began ends a movement too.
fn can_end_movement(before: Contacts, after: Contacts) -> Bool {
  after.at_rest() is not none or (after == before and after.unheard_count() > 0)
}

fn Span.kind(self, limits: Limits) -> Kind {
  if not can_end_movement(@before, @after) {
    return if @position(limits) == :moving { :under_way } else { :unclear }
  }

  if @after == @before {
    return if @was_seen() and @is_flicker(limits) { :flicker } else { :unclear }
  }

  if @before.at_rest() is none {
    return if @is_first_status() { :first_status } else { :unclear }
  }

  if not @was_seen() { return :unseen_change }
  if @after.at_rest() == :open { :opening } else { :closing }
}

// A span, and what it amounts to.
pub type Movement {
  pub readonly changes: Changes,
  pub readonly end: Moment,
  pub readonly kind: Kind,
  pub readonly was_open: Bool,      // before its first change
  pub readonly position: Position,  // at its end
  pub readonly is_slow: Bool,       // whether it took longer than the travel time
  pub command: Reading? = none,     // the command that it answers, which `match_commands` sets
}
  // No status line or bad line is part of an operation, and one contact can't make one alone.
  claim if @kind is :opening | :closing {
    @changes.all(change => change.quality == :good)
      and @changes.any(change => change.role == :a and change.is_on == (@kind == :closing))
      and @changes.any(change => change.role != :a and change.is_on == (@kind == :opening))
  }
  claim if @kind == :opening { @position == :open }
  claim if @kind == :closing { @position == :closed }

fn Movement.of(take span: Span, limits: Limits) -> Movement {
  (kind, position, is_slow) = (span.kind(limits), span.position(limits), span.is_slow(limits))
  was_open = span.before.at_rest() == :open
  Movement { changes: take span.changes, end: span.end, kind, was_open, position, is_slow }
}

pub fn Movement.start(self) -> Moment { @changes[0].time }

pub fn Movement.is_operation(self) -> Bool { @kind is :opening | :closing }

// Says whether it's planned switching, both as an episode and as the start of an outage.
pub fn Movement.is_planned(self) -> Bool { @command is not none and not @is_slow }

pub spec fn Movement.is_same_motion(self, other: Movement) -> Bool {
  (@changes, @end, @kind, @was_open, @position, @is_slow)
    == (other.changes, other.end, other.kind, other.was_open, other.position, other.is_slow)
}

pub spec fn in_movement(movement: Movement, n: Int) -> Int {
  in_readings(movement.changes, n) + Int(movement.command is some(command) and command.line == n)
}

// How many times these movements hold the line numbered n.
pub spec fn in_movements(movements: [Movement], n: Int) -> Int {
  movements.sum(movement => in_movement(movement, n))
}

pub spec fn lines_of(movement: Movement) -> [Int] {
  movement.changes.map(change => change.line)
    + if movement.command is some(command) { [command.line] } else { [] }
}

pub fn Movement.lines(self) -> List<Int> {
  claim result == lines_of(self)
  claim every n: Int { result.count_of(n) == in_movement(self, n) }

  lines = @changes.map(change => change.line)
  if @command is some(command) { lines + [command.line] } else { lines }
}

// A good line says that its contact changed, so the first one also shows how the contact started.
fn starting_level(changes: [Reading], role: Role) -> Level {
  first = changes.first_where(change => change.role == role) else return :unheard
  if first.quality != :good { :unheard } else if first.is_on { :off } else { :on }
}

// A position that's left within the same millisecond was never held, even if `settle` is zero.
fn has_settled(pause: Duration, limits: Limits) -> Bool { pause > 0s and pause >= limits.settle }

// `changes` are those of one breaker's a and b contacts, in time order and without repeats. `log`
// is all of its readings, which the claims judge the movements by.
pub fn find_movements(
  changes: [Reading],
  limits: Limits,
  log_end: Moment,
  log: ProofOnly<List<Reading>>,
) -> List<Movement> {
  proved require are_changes_of(changes, log) and every change in changes { change.time <= log_end }
  proved require every time: Moment { is_heard_by(log, time) == is_heard_by(changes, time) }
  claim every n: Int { in_movements(result, n) == in_readings(changes, n) }
  claim every movement in result { movement.command is none }
  claim follow_log(result, log, limits)
  claim span_log(result, log, limits, log_end)
  claim if contacts_agree(log, log_end) { ends_in_doubt(result, log_end) }

  var before = Contacts { a: starting_level(changes, :a), b: starting_level(changes, :b) }
  var after = before, first = 0, movements = List<Movement>()

  for at, change in changes {
    invariant every n: Int {
      in_movements(movements, n) == in_readings(changes[..first], n)
    }

    invariant are_contacts_after(after, changes, at)
    invariant are_contacts_after(before, changes, first)
    invariant is_one_span(changes, first, at + 1, limits) or at == changes.size
    invariant account_for(movements, changes, first, log, limits)
    invariant span_changes(movements, changes, first, log, limits, log_end)
    invariant if at == changes.size and contacts_agree(log, log_end) {
      ends_in_doubt(movements, log_end)
    }

    if change.role == :a { after.a = change.level() } else { after.b = change.level() }

    can_end = can_end_movement(before, after)
    if changes.get(at + 1) is some(next) {
      if not can_end or not has_settled(next.time - change.time, limits) { continue }
    }

    end = if can_end { change.time } else { log_end }
    proof contacts_between(changes, log, at + 1, log_end)
    span = Span { before, after, changes: copy changes[first..at + 1], end }
    proof contacts_between(changes, log, at + 1, end)
    movement = Movement.of(span, limits)
    proof add_movement(movements, movement, changes, first, at + 1, log, limits)
    proof extend_span(movements, movement, changes, first, at + 1, log, limits, log_end)
    movements.push(movement)
    before = after
    first = at + 1
  }

  proof all_accounted_for(movements, changes, log, limits)
  proof all_spanned(movements, changes, log, limits, log_end)
  movements
}
