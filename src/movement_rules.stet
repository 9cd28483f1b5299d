// What a breaker's movements have to say about its lines. `find_movements` claims this, and the
// proofs of the episodes and the outages start from it. Nothing here refers to how they're found.
import ./breakers { Limits }
import ./movements { Movement, Position }
import ./readings { Reading }
import ./timeline {
  is_heard_by, is_news_in, is_position_at, is_settled_open, stays, stays_at, was_until,
}

// What the movement says is what the log's lines do.
pub spec fn is_borne_out(movement: Movement, log: [Reading], limits: Limits) -> Bool {
  is_position_at(log, movement.end, movement.position)
    and (every change in movement.changes { change.role is :a | :b and is_news_in(log, change) })
    and movement.is_slow == (movement.end - movement.start() > limits.travel)
    and match movement.kind {
      :opening => was_until(log, :closed, movement.start())
      :closing => was_until(log, :open, movement.start())
      :flicker => movement.position is :moving | :unknown
        or stays(log, movement.position, movement.start(), movement.end, limits)
      :first_status | :unseen_change | :under_way | :unclear => true
    }
}

spec fn can_follow(next: Movement, position: Position) -> Bool {
  match next.kind {
    :opening => position == :closed
    :closing => position == :open
    :flicker => position == next.position
    :first_status => false
    :unseen_change | :under_way | :unclear => true
  }
}

// A breaker that has come to rest stays there until its next movement, if it has one.
pub spec fn leads_to(movement: Movement, next: Movement?, log: [Reading], limits: Limits) -> Bool {
  movement.position is :moving | :unknown
    or ((not (next is some(later) and not can_follow(later, movement.position)))
      and every time: Moment {
        if movement.end <= time and not (next is some(later) and later.start() <= time) {
          stays_at(log, movement.position, time, limits)
        }
      })
}

// Each movement is true, and the breaker does no more than chatter between them.
pub spec fn follow_log(movements: [Movement], log: [Reading], limits: Limits) -> Bool {
  every at, movement in movements {
    is_borne_out(movement, log, limits) and leads_to(movement, movements.get(at + 1), log, limits)
  }
}

// The movement is over before the next one starts. From its own start until then, the breaker is
// never settled open unless the movement leaves it so.
pub spec fn holds_until(
  movement: Movement,
  next_start: Moment?,
  log: [Reading],
  limits: Limits,
) -> Bool {
  movement.start() <= movement.end
    and is_before(movement.end, next_start)
    and (movement.position == :open or every time: Moment {
      if movement.start() <= time and is_before(time, next_start) {
        not is_settled_open(log, time, limits)
      }
    })
}

// A `bound` of none is never reached.
pub spec fn is_before(time: Moment, bound: Moment?) -> Bool {
  not (bound is some(reached) and reached <= time)
}

pub spec fn start_at(movements: [Movement], at: Int) -> Moment? {
  movement = movements.get(at) else return none
  movement.start()
}

// The movement is one that can only begin with the breaker closed.
pub spec fn needs_closed(movement: Movement) -> Bool {
  movement.kind == :opening or (movement.kind == :flicker and movement.position == :closed)
}

pub spec fn open_only_from_closed(movements: [Movement]) -> Bool {
  every i in 1..movements.size {
    movements[i - 1].position == :closed or not needs_closed(movements[i])
  }
}

// The movements take up the log from its first a or b line to its end, and miss no time in which
// the breaker was settled open.
pub spec fn span_log(
  movements: [Movement],
  log: [Reading],
  limits: Limits,
  log_end: Moment,
) -> Bool {
  (every time: Moment {
    if is_heard_by(log, time) { not is_before(time, start_at(movements, 0)) }
  })
    and (every at, movement in movements {
      movement.end <= log_end and holds_until(movement, start_at(movements, at + 1), log, limits)
    })
    and open_only_from_closed(movements)
    and is_position_at(log, log_end, movements.last()?.position else :unknown)
}

// The last of these movements is still in doubt when the log ends.
pub spec fn ends_in_doubt(movements: [Movement], log_end: Moment) -> Bool {
  movements.last() is some(last)
    and last.kind is :under_way | :unclear
    and last.position is :moving | :unknown
    and last.end == log_end
}
