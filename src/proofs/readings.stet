// Why dropping the repeats loses no change of a contact.
part of readings

// `next_of` has the first reading of each contact from `at` on.
spec fn finds_next(next_of: Map<Role, Size>, readings: [Reading], at: Int) -> Bool {
  (every role, next in next_of { at <= next < readings.size and readings[next].role == role })
    and every i, reading in readings {
      i < at or (next_of.get(reading.role) is some(next) and next <= i)
    }
}

// `changes` are some of the news before `at`, in order.
spec fn are_news_before(changes: [Reading], readings: [Reading], at: Int) -> Bool {
  in_time_order(changes)
    and (every change in changes {
      every i, later in readings { i < at or change.time <= later.time }
    })
    and (every change in changes { is_news_in(readings, change) })
    and every i in 0..changes.size { is_news_at(changes, i) }
}

// `changes` tell what the readings before `at` do, except in a millisecond that isn't over.
spec fn keeps_up(changes: [Reading], readings: [Reading], at: Int, role: Role) -> Bool {
  0 <= at <= readings.size
    and (last_level(changes, role) is none) == (last_level(readings[..at], role) is none)
    and level_at_first(changes, role) == level_at_first(readings[..at], role)
    and every time: Moment {
      level_by(changes, role, time) == level_by(readings[..at], role, time)
        or any i in at..readings.size { readings[i].role == role and readings[i].time <= time }
    }
}

// The contact's last line before `at` gave this level, in a millisecond that ends at another.
spec fn is_overruled(readings: [Reading], at: Int, role: Role, level: Level, time: Moment) -> Bool {
  0 <= at <= readings.size
    and level_by(readings, role, time) != level
    and level_by(readings[..at], role, time) == level
    and every i in at..readings.size { time <= readings[i].time }
}

// What the two maps of `find_repeats` hold for a contact, after the readings before `at`.
spec fn is_remembered(
  known: Level?,
  said_at: Map<(Role, Level), Moment>,
  readings: [Reading],
  at: Int,
  role: Role,
) -> Bool {
  0 <= at <= readings.size
    and (known is not none or every level: Level { not said_at.has((role, level)) })
    and if last_level(readings[..at], role) is some(level) and known != level {
      said_at.get((role, level)) is some(time) and is_overruled(readings, at, role, level, time)
    } else {
      true
    }
}

// What the order of time says about the reading at `at`.
proof fn next_reading(changes: [Reading], readings: [Reading], at: Int) {
  require 0 <= at < readings.size, in_time_order(readings), are_news_before(changes, readings, at)

  spec reading = readings[at]
  spec role = reading.role
  claim (last_level(changes, role) is none) == every change in changes { change.role != role }
  claim (last_level(readings[..at], role) is none)
    == every earlier in readings[..at] { earlier.role != role }
  claim every time: Moment {
    if reading.time <= time { level_by(changes, role, time) == last_level(changes, role) }
  }

  claim every time: Moment {
    if time < reading.time {
      level_by(readings, role, time) == level_by(readings[..at], role, time)
    }
  }

  claim level_by(readings, role, reading.time) == stated_level(reading)
    or any i in at + 1..readings.size {
      readings[i].role == role and readings[i].time <= reading.time
    }
}
