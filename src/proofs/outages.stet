// Why outages that are read off true movements are true to the log.
part of outages

// The breaker is closed at that time, and does no more than chatter until the next movement.
spec fn is_closed_from(
  from: Moment,
  movements: [Movement],
  at: Int,
  log: [Reading],
  limits: Limits,
) -> Bool {
  is_position_at(log, from, :closed)
    and not (movements.get(at) is some(next) and next.kind == :flicker and next.position != :closed)
    and every time: Moment {
      if from <= time and is_before(time, start_at(movements, at)) {
        stays_at(log, :closed, time, limits)
      }
    }
}

// The outage is true as far as the movements before `at`.
spec fn is_true_so_far(
  ongoing: Ongoing,
  movements: [Movement],
  at: Int,
  log: [Reading],
  limits: Limits,
  log_end: Moment,
) -> Bool {
  ongoing.start <= ongoing.moved_until <= log_end
    and is_before(ongoing.moved_until, start_at(movements, at))
    and 0s <= ongoing.doubt <= ongoing.moved_until - ongoing.start
    and (ongoing.onset == :no_opening or was_until(log, :closed, ongoing.start))
    and (ongoing.onset != :planned_open
      or (ongoing.openings == 1 and opens_on_command(log, ongoing.start, limits)))
    and if ongoing.is_closed {
      is_closed_from(ongoing.moved_until, movements, at, log, limits)
    } else {
      ongoing.onset != :planned_open or not (movements.get(at) is some(next) and needs_closed(next))
    }
}

// Before `bound`, the breaker is settled open only in one of these outages, or else from `since`
// on.
spec fn cover(
  outages: [Outage],
  since: Moment?,
  bound: Moment?,
  log: [Reading],
  limits: Limits,
) -> Bool {
  every time: Moment {
    if is_before(time, bound)
        and is_before(time, since)
        and is_heard_by(log, time)
        and is_settled_open(log, time, limits) {
      is_in_outage(outages, time)
    }
  }
}
