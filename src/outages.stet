// Pairs each loss of a breaker's supply with its restoration.
part proofs/outages

import ./breakers { Breaker, Limits }
import ./commands { has_true_command }
import ./movements { Movement, Position }
import ./movement_rules { follow_log, is_before, needs_closed, span_log, start_at }
import ./readings { Reading }
import ./rules { are_apart, has_true_outages, is_in_outage, is_true_outage, opens_on_command }
import ./timeline { is_heard_by, is_position_at, is_settled_open, stays_at, was_until }

pub type OutageKind =
  | planned    // It began with a planned_open.
  | sustained  // It lasted longer than the limit, even without its doubt.
  | momentary  // It was seen to begin, and it ended within the limit.
  | unknown

pub data Outage {
  start: Moment,
  until: Moment,  // its end, or else the time that it's measured to
  has_ended: Bool,
  kind: OutageKind,
  doubt: Duration,
  openings: Int,
}

pub fn Outage.length(self) -> Duration { @until - @start }

// The defaults are those of a breaker that the log never mentions.
pub data BreakerOutages {
  name: Text,
  position: Position = :unknown,  // at the log's end
  outages: List<Outage> = [],     // in order of their start
}

pub fn BreakerOutages.count(self, kind: OutageKind) -> Int {
  @outages.count(outage => outage.kind == kind)
}

// How long its sustained outages lasted, less their doubt.
pub fn BreakerOutages.sustained_time(self) -> Duration {
  var total = 0s
  for outage in @outages {
    if outage.kind == :sustained { total += outage.length() - outage.doubt }
  }

  total
}

// What an outage began with.
type Onset = planned_open | other_opening | no_opening

// An outage, as far as its latest movement.
data Ongoing {
  start: Moment,
  onset: Onset,
  moved_until: Moment,      // the end of that movement, or the start if there has been none
  is_closed: Bool = false,  // whether that movement left the breaker closed
  doubt: Duration = 0s,
  openings: Int = 0,
}

fn onset_of(movement: Movement) -> Onset {
  if movement.kind != :opening { return :no_opening }
  if movement.is_planned() { :planned_open } else { :other_opening }
}

fn Ongoing.doubt_from(self, movement: Movement) -> Duration {
  if movement.is_operation() and not movement.is_slow { return 0s }

  // A status line doesn't say when its contact changed, and a breaker that was closed may have been
  // back in service since it closed.
  reaches_back = movement.changes[0].quality == :status or @is_closed
  movement.end - if reaches_back { @moved_until } else { movement.start() }
}

fn Ongoing.add(edit self, movement: Movement) {
  @doubt += @doubt_from(movement)
  if movement.kind == :opening { @openings += 1 }
  @moved_until = movement.end
  @is_closed = movement.position == :closed
}

// Says whether it has ended, if no movement begins up to and including that time.
fn Ongoing.has_ended(self, quiet_until: Moment, reclaim: Duration) -> Bool {
  @is_closed and (@onset == :planned_open or quiet_until - @moved_until >= reclaim)
}

fn Ongoing.kind(self, length: Duration, has_ended: Bool, limit: Duration) -> OutageKind {
  if @onset == :planned_open { return :planned }
  if length - @doubt > limit { return :sustained }
  if @onset == :other_opening and has_ended and length <= limit { :momentary } else { :unknown }
}

fn Ongoing.outage(self, has_ended: Bool, log_end: Moment, limit: Duration) -> Outage {
  until = if @is_closed { @moved_until } else { log_end }
  kind = @kind(until - @start, has_ended, limit)
  Outage { start: @start, until, has_ended, kind, doubt: @doubt, openings: @openings }
}

// `movements` are all of the breaker's, with their commands. A momentary outage lasts at most
// `limit`. `log` is all of its readings, which the claims judge the outages by.
pub fn find_outages(
  breaker: Breaker,
  movements: [Movement],
  log_end: Moment,
  limit: Duration,
  log: ProofOnly<List<Reading>>,
) -> BreakerOutages {
  spec limits = breaker.limits
  proved require follow_log(movements, log, limits) and span_log(movements, log, limits, log_end)
  proved require every movement in movements { has_true_command(movement, log, limits) }
  claim result.name == breaker.name and has_true_outages(result, log, limits, log_end, limit)

  reclaim = breaker.limits.reclaim
  var outages = List<Outage>(), current: Ongoing? = none
  for at, movement in movements {
    invariant every outage in outages {
      is_true_outage(outage, log, limits, log_end, limit)
        and is_before(outage.until, current?.start else start_at(movements, at))
    }

    invariant are_apart(outages)
      and cover(outages, current?.start, start_at(movements, at), log, limits)
    invariant if current is some(ongoing) {
      is_true_so_far(ongoing, movements, at, log, limits, log_end)
    }

    // A movement that begins exactly `reclaim` after the closing keeps the outage going. So the
    // quiet lasts only until the moment before it, and times are counted in microseconds.
    if current is some(ongoing) and ongoing.has_ended(movement.start() - 1us, reclaim) {
      outages.push(ongoing.outage(true, log_end, limit))
      current = none
    }

    // Only the first movement can find the breaker open with no outage going on. Its lines then
    // show that it was open beforehand, even if they're a flicker's.
    if current is none and (movement.was_open or movement.position == :open) {
      start = movement.start()
      current = Ongoing { start, onset: onset_of(movement), moved_until: start }
    }

    if movement.kind == :flicker { continue }
    if edit current is some(ongoing) { ongoing.add(movement) }
  }

  if current is some(ongoing) {
    outages.push(ongoing.outage(ongoing.has_ended(log_end, reclaim), log_end, limit))
  }

  BreakerOutages { name: breaker.name, position: movements.last()?.position else :unknown, outages }
}
