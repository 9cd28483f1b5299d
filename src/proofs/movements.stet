// Why following the changes gives what the log says.
part of movements

// The contact's level once `count` of the changes have been made.
spec fn level_after(changes: [Reading], count: Int, role: Role) -> Level {
  if not 0 <= count <= changes.size { return :unheard }
  last_level(changes[..count], role) else level_at_first(changes, role)
}

spec fn are_contacts_after(contacts: Contacts, changes: [Reading], count: Int) -> Bool {
  contacts.a == level_after(changes, count, :a) and contacts.b == level_after(changes, count, :b)
}

// Just `count` of the changes have been made by that time.
spec fn is_between(changes: [Reading], count: Int, time: Moment) -> Bool {
  0 <= count <= changes.size
    and (count == 0 or changes[count - 1].time <= time)
    and (count == changes.size or time < changes[count].time)
}

proof fn contacts_between(changes: [Reading], log: [Reading], count: Int, time: Moment) {
  require are_changes_of(changes, log)
  claim if is_between(changes, count, time) {
    level_at(log, :a, time) == level_after(changes, count, :a)
      and level_at(log, :b, time) == level_after(changes, count, :b)
  }

  if is_between(changes, count, time) {
    level_by_prefix(changes, count, :a, time)
    level_by_prefix(changes, count, :b, time)  // Later changes matter to neither contact.

    // Every change that has been made is at or before that time.
    level_by_end(changes[..count], :a, time)
    level_by_end(changes[..count], :b, time)  // The same goes for the other contact.
  }
}

spec fn rest_after(changes: [Reading], count: Int) -> Position? {
  match (level_after(changes, count, :a), level_after(changes, count, :b)) {
    (:on, :off) => :closed
    (:off, :on) => :open
    else => none
  }
}

// The changes from `first` up to `end` begin in a millisecond of their own, and the breaker doesn't
// settle before the last of them.
spec fn is_one_span(changes: [Reading], first: Int, end: Int, limits: Limits) -> Bool {
  0 <= first < end <= changes.size
    and (first == 0 or changes[first - 1].time < changes[first].time)
    and every next in first + 1..end {
      rest_after(changes, next) is none
        or changes[next].time == changes[next - 1].time
        or changes[next].time - changes[next - 1].time < limits.settle
    }
}

// The movement ends where the first `count` changes leave the breaker.
spec fn ends_before(movement: Movement, changes: [Reading], count: Int, log: [Reading]) -> Bool {
  is_between(changes, count, movement.end) and is_position_at(log, movement.end, movement.position)
}

proof fn good_changes_keep_trust(changes: [Reading], first: Int, count: Int, role: Role) {
  require 0 <= first <= count <= changes.size
  require level_after(changes, first, role) is :on | :off
  require every at in first..count { changes[at].quality == :good }
  claim level_after(changes, count, role) is :on | :off
  decreases count

  if first < count { good_changes_keep_trust(changes, first, count - 1, role) }
}

proof fn next_change_is_news(
  changes: [Reading],
  log: [Reading],
  count: Int,
  time: Moment,
  span: Duration,
) {
  require are_changes_of(changes, log), is_between(changes, count, time), count < changes.size
  claim if changes[count].time - time <= span { changes_within(log, time, span) }

  change = changes[count]
  contacts_between(changes, log, count, time)
  unmentioned(changes[..count], change.role)
}

spec fn is_brief(changes: [Reading], limits: Limits) -> Bool {
  (every change in changes { change.quality == :good }) and every i in 1..changes.size {
    changes[i].time - changes[i - 1].time <= longest_flicker_pause(limits)
  }
}

proof fn flicker_stays(
  changes: [Reading],
  first: Int,
  end: Int,
  log: [Reading],
  limits: Limits,
  position: Position,
  time: Moment,
) {
  require are_changes_of(changes, log), is_one_span(changes, first, end, limits)
  require rest_after(changes, first) == position, is_brief(changes[first..end], limits)
  require changes[first].time <= time < changes[end - 1].time
  claim stays_at(log, position, time, limits)

  count = changes.find_where(change => change.time > time) else changes.size

  contacts_between(changes, log, count, time)
  good_changes_keep_trust(changes, first, count, :a)
  good_changes_keep_trust(changes, first, count, :b)

  // At rest, the next change comes before the breaker has settled.
  next_change_is_news(changes, log, count, time, limits.settle - 1us)

  // Otherwise it comes within the longest pause that a flicker may have.
  next_change_is_news(changes, log, count, time, longest_flicker_pause(limits))
}

// What a movement's kind says about the position that it left.
spec fn leaves(movement: Movement, position: Position?, limits: Limits) -> Bool {
  match movement.kind {
    :opening => position == :closed
    :closing => position == :open
    :flicker => (position else :unknown) == movement.position and is_brief(movement.changes, limits)
    :first_status => position is none
    :unseen_change | :under_way | :unclear => true
  }
}

// The movement is made of the changes from `first` up to `end`.
spec fn is_made_of(
  movement: Movement,
  changes: [Reading],
  first: Int,
  end: Int,
  log: [Reading],
  limits: Limits,
) -> Bool {
  is_one_span(changes, first, end, limits)
    and movement.changes == changes[first..end]
    and ends_before(movement, changes, end, log)
    and leaves(movement, rest_after(changes, first), limits)
    and movement.is_slow == (movement.end - movement.start() > limits.travel)
    and (movement.kind != :flicker or movement.end == changes[end - 1].time)
}

proof fn span_is_borne_out(
  movement: Movement,
  changes: [Reading],
  first: Int,
  end: Int,
  log: [Reading],
  limits: Limits,
) {
  require are_changes_of(changes, log), is_made_of(movement, changes, first, end, log, limits)
  claim is_borne_out(movement, log, limits)

  if rest_after(changes, first) is some(position) {
    prove every time: Moment {
      if movement.start() - time == 1us { is_position_at(log, time, position) }
    } by {
      contacts_between(changes, log, first, time)
    }
  }

  if movement.kind == :flicker and movement.position is :open | :closed {
    prove every time: Moment {
      if movement.start() <= time < movement.end { stays_at(log, movement.position, time, limits) }
    } by {
      flicker_stays(changes, first, end, log, limits, movement.position, time)
    }
  }
}

proof fn nothing_between(
  movement: Movement,
  next: Movement?,
  changes: [Reading],
  count: Int,
  log: [Reading],
  limits: Limits,
) {
  require are_changes_of(changes, log), ends_before(movement, changes, count, log)
  require match next {
    some(later) => count < changes.size
      and later.start() == changes[count].time
      and leaves(later, rest_after(changes, count), limits)
    none => count == changes.size
  }

  claim leads_to(movement, next, log, limits)

  contacts_between(changes, log, count, movement.end)
  if movement.position is :open | :closed {
    prove every time: Moment {
      if is_between(changes, count, time) { stays_at(log, movement.position, time, limits) }
    } by {
      contacts_between(changes, log, count, time)
    }
  }
}

// These movements follow the log as far as the first `count` changes.
spec fn account_for(
  movements: [Movement],
  changes: [Reading],
  count: Int,
  log: [Reading],
  limits: Limits,
) -> Bool {
  (every movement in movements { is_borne_out(movement, log, limits) })
    and (every i in 1..movements.size { leads_to(movements[i - 1], movements[i], log, limits) })
    and if movements.last() is some(last) {
      ends_before(last, changes, count, log)
    } else {
      count == 0
    }
}

proof fn add_movement(
  movements: [Movement],
  movement: Movement,
  changes: [Reading],
  first: Int,
  end: Int,
  log: [Reading],
  limits: Limits,
) {
  require are_changes_of(changes, log), account_for(movements, changes, first, log, limits)
  require is_made_of(movement, changes, first, end, log, limits)
  claim account_for(movements + [movement], changes, end, log, limits)

  span_is_borne_out(movement, changes, first, end, log, limits)
  if movements.last() is some(last) { nothing_between(last, movement, changes, first, log, limits) }
}

proof fn all_accounted_for(
  movements: [Movement],
  changes: [Reading],
  log: [Reading],
  limits: Limits,
) {
  require are_changes_of(changes, log), account_for(movements, changes, changes.size, log, limits)
  claim follow_log(movements, log, limits)

  if movements.last() is some(last) {
    nothing_between(last, none, changes, changes.size, log, limits)
  }
}

spec fn time_at(changes: [Reading], at: Int) -> Moment? { changes.get(at)?.time }

// The breaker can't be settled open partway through a span, or the span would have ended there.
proof fn settles_at_end(
  movement: Movement,
  changes: [Reading],
  first: Int,
  end: Int,
  log: [Reading],
  limits: Limits,
  time: Moment,
) {
  require are_changes_of(changes, log), is_one_span(changes, first, end, limits)
  require ends_before(movement, changes, end, log)
  require changes[first].time <= time, is_before(time, time_at(changes, end))
  claim if is_settled_open(log, time, limits) { movement.position == :open }

  count = changes.find_where(change => change.time > time) else changes.size
  contacts_between(changes, log, count, time)
  contacts_between(changes, log, end, movement.end)
  if count < end {
    next_change_is_news(changes, log, count, time, limits.settle - 1us)
  }
}

// These movements span the log as far as the first `count` changes.
spec fn span_changes(
  movements: [Movement],
  changes: [Reading],
  count: Int,
  log: [Reading],
  limits: Limits,
  log_end: Moment,
) -> Bool {
  (every movement in movements { movement.end <= log_end })
    and open_only_from_closed(movements)
    and (every i in 1..movements.size {
      holds_until(movements[i - 1], movements[i].start(), log, limits)
    })
    and if movements.last() is some(last) {
      start_at(movements, 0) == time_at(changes, 0)
        and holds_until(last, time_at(changes, count), log, limits)
    } else {
      count == 0
    }
}

proof fn extend_span(
  movements: [Movement],
  movement: Movement,
  changes: [Reading],
  first: Int,
  end: Int,
  log: [Reading],
  limits: Limits,
  log_end: Moment,
) {
  require are_changes_of(changes, log),
    span_changes(movements, changes, first, log, limits, log_end)
  require is_made_of(movement, changes, first, end, log, limits), movement.end <= log_end
  require account_for(movements, changes, first, log, limits)
  claim span_changes(movements + [movement], changes, end, log, limits, log_end)

  if movements.last() is some(last) { contacts_between(changes, log, first, last.end) }
  prove every time: Moment {
    if changes[first].time <= time and is_before(time, time_at(changes, end)) {
      movement.position == :open or not is_settled_open(log, time, limits)
    }
  } by {
    settles_at_end(movement, changes, first, end, log, limits, time)
  }
}

proof fn all_spanned(
  movements: [Movement],
  changes: [Reading],
  log: [Reading],
  limits: Limits,
  log_end: Moment,
) {
  require are_changes_of(changes, log), every change in changes { change.time <= log_end }
  require every time: Moment { is_heard_by(log, time) == is_heard_by(changes, time) }
  require account_for(movements, changes, changes.size, log, limits)
  require span_changes(movements, changes, changes.size, log, limits, log_end)
  claim span_log(movements, log, limits, log_end)

  prove every time: Moment {
    if is_heard_by(log, time) { not is_before(time, start_at(movements, 0)) }
  } by {
    level_by_has_line(changes, :a, time)
    level_by_has_line(changes, :b, time)
  }

  contacts_between(changes, log, changes.size, log_end)
}
