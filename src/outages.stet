// Pairs each loss of a breaker's supply with its restoration.
import ./breakers { Breaker }
import ./episodes { Episode }
import ./movements { Movement, Position }

pub data Outage {
  start: Moment,
  until: Moment,  // its end, or else the time that it's measured to
  has_ended: Bool,
  openings: Int,
}

// The defaults are those of a breaker that the log never mentions.
pub data BreakerOutages {
  name: Text,
  position: Position = :unknown,  // at the log's end
  outages: List<Outage> = [],     // in order of their start
}

// An outage, as far as its latest movement.
data Ongoing {
  start: Moment,
  is_planned: Bool,
  moved_until: Moment,      // the end of that movement, or the start if there has been none
  is_closed: Bool = false,  // whether that movement left the breaker closed
  openings: Int = 0,
}

// `planned` has the start of each of the breaker's planned_open episodes.
fn Ongoing.starting_with(movement: Movement, planned: Set<Moment>) -> Ongoing {
  start = movement.start()
  Ongoing {
    start,
    is_planned: movement.kind == :opening and planned.has(start),
    moved_until: start,
  }
}

fn Ongoing.add(edit self, movement: Movement) {
  if movement.kind == :opening { @openings += 1 }
  @moved_until = movement.end
  @is_closed = movement.position == :closed
}

// Says whether it has ended, if no movement begins up to and including that time.
fn Ongoing.has_ended(self, quiet_until: Moment, reclaim: Duration) -> Bool {
  @is_closed and (@is_planned or quiet_until - @moved_until >= reclaim)
}

fn Ongoing.outage(self, has_ended: Bool, log_end: Moment) -> Outage {
  until = if @is_closed { @moved_until } else { log_end }
  Outage { start: @start, until, has_ended, openings: @openings }
}

// `movements` and `episodes` are all of the breaker's.
pub fn find_outages(
  breaker: Breaker,
  movements: [Movement],
  episodes: [Episode],
  log_end: Moment,
) -> BreakerOutages {
  reclaim = breaker.limits.reclaim
  var planned = Set<Moment>()
  for episode in episodes {
    if episode.outcome == :planned_open { planned.add(episode.start) }
  }

  var outages = List<Outage>(), current: Ongoing? = none
  for movement in movements {
    if current is some(ongoing) and ongoing.has_ended(movement.start() - 1us, reclaim) {
      outages.push(ongoing.outage(true, log_end))
      current = none
    }

    // Only the first movement can find the breaker open with no outage going on. Its lines then
    // show that it was open beforehand, even if they're a flicker's.
    if current is none and (movement.was_open or movement.position == :open) {
      current = Ongoing.starting_with(movement, planned)
    }

    if movement.kind == :flicker { continue }
    if edit current is some(ongoing) { ongoing.add(movement) }
  }

  if current is some(ongoing) {
    outages.push(ongoing.outage(ongoing.has_ended(log_end, reclaim), log_end))
  }

  BreakerOutages { name: breaker.name, position: movements.last()?.position else :unknown, outages }
}
