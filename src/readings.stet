// What the log's lines say about one breaker's contacts, and which of them are news.
part proofs/readings

import ./breakers { Role }
import ./event_log { Quality }
import ./leftovers { Leftover, in_leftovers }
import ./timeline {
  in_time_order, is_news_at, is_news_in, last_level, level_at, level_at_first, level_by,
  level_by_prefix, stated_level,
}

pub data Reading { line: Int, time: Moment, role: Role, is_on: Bool, quality: Quality }

// How many of these readings come from the line numbered n.
pub spec fn in_readings(readings: [Reading], n: Int) -> Int {
  readings.count(reading => reading.line == n)
}

// What's known of one contact.
pub type Level = on | off | untrusted | unheard

pub fn Reading.level(self) -> Level {
  if @quality == :bad { :untrusted } else if @is_on { :on } else { :off }
}

// For each reading, the level that its contact ends that millisecond at.
fn final_levels(readings: [Reading]) -> List<Level> {
  proved require in_time_order(readings)
  claim result.size == readings.size
  claim every i, reading in readings { level_by(readings, reading.role, reading.time) == result[i] }

  var levels = readings.map(reading => reading.level()), next_of = Map<Role, Size>()
  for at, reading in reverse readings {
    invariant every i in at..readings.size {
      level_by(readings, readings[i].role, readings[i].time) == levels[i]
    }

    invariant finds_next(next_of, readings, at)

    if next_of.get(reading.role) is some(next) and readings[next].time == reading.time {
      levels[at] = levels[next]
    } else {
      proof level_by_prefix(readings, at + 1, reading.role, reading.time)
    }

    next_of[reading.role] = at
  }

  levels
}

// Returns the readings that change what's known of their contact.
pub fn drop_repeats(readings: [Reading], edit leftovers: List<Leftover>) -> List<Reading> {
  proved require in_time_order(readings)
  claim every n: Int {
    in_readings(result, n) + in_leftovers(leftovers, n)
      == in_readings(readings, n) + in_leftovers(old leftovers, n)
  }

  // No change of a contact is lost, and no repeat is kept.
  claim every role: Role {
    every time: Moment {
      level_at(result, role, time) == level_at(readings, role, time)
        and level_by(result, role, time) == level_by(readings, role, time)
    }
  }

  claim every change in result { is_news_in(readings, change) }
  claim in_time_order(result) and every i in 0..result.size { is_news_at(result, i) }

  var changes = List<Reading>(), known = Map<Role, Level>()

  // A replayed line sorts beside its original. Comparing it with the known level isn't enough,
  // since the contact may have gone on and off again within that millisecond. But a line that takes
  // the contact to where it ends that millisecond is needed, even if it looks like a copy.
  var said_at = Map<(Role, Level), Moment>()
  ends_at = final_levels(readings)

  for at, reading in readings {
    invariant every n: Int {
      in_readings(changes, n) + in_leftovers(leftovers, n)
        == in_readings(readings[..at], n) + in_leftovers(old leftovers, n)
    }

    invariant are_news_before(changes, readings, at)
    invariant every contact: Role { known.get(contact) == last_level(changes, contact) }
    invariant every contact: Role { keeps_up(changes, readings, at, contact) }
    invariant every contact: Role {
      is_remembered(known.get(contact), said_at, readings, at, contact)
    }

    proof next_reading(changes, readings, at)

    (role, level) = (reading.role, reading.level())
    is_copy = said_at.get((role, level)) == reading.time and level != ends_at[at]
    if known.get(role) == level or is_copy {
      leftovers.push(Leftover { line: reading.line, reason: :repeat })
    } else {
      prove is_news_at(readings, at)
      known[role] = level
      changes.push(reading)
    }

    said_at[(role, level)] = reading.time
  }

  changes
}
