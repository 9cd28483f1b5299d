// What the log's lines say about one breaker's contacts, and which of them are news.
import ./breakers { Role }
import ./event_log { Quality }
import ./leftovers { Leftover, in_leftovers }

pub data Reading { line: Int, time: Moment, role: Role, is_on: Bool, quality: Quality }

// How many of these readings come from the line numbered n.
pub spec fn in_readings(readings: [Reading], n: Int) -> Int {
  readings.count(reading => reading.line == n)
}

// What's known of one contact.
pub type Level = on | off | untrusted | unheard

pub fn Reading.level(self) -> Level {
  if @quality == :bad { :untrusted } else if @is_on { :on } else { :off }
}

// For each reading, the level that its contact ends that millisecond at.
fn final_levels(readings: [Reading]) -> List<Level> {
  var levels = readings.map(reading => reading.level()), next_of = Map<Role, Size>()
  for at, reading in reverse readings {
    if next_of.get(reading.role) is some(next) and readings[next].time == reading.time {
      levels[at] = levels[next]
    }

    next_of[reading.role] = at
  }

  levels
}

// Returns the readings that change what's known of their contact. They have to be in time order.
pub fn drop_repeats(readings: [Reading], edit leftovers: List<Leftover>) -> List<Reading> {
  claim every n: Int {
    in_readings(result, n) + in_leftovers(leftovers, n)
      == in_readings(readings, n) + in_leftovers(old leftovers, n)
  }

  var changes = List<Reading>(), known = Map<Role, Level>()

  // A replayed line sorts beside its original. Comparing it with the known level isn't enough,
  // since the contact may have gone on and off again within that millisecond. But a line that takes
  // the contact to where it ends that millisecond is needed, even if it looks like a copy.
  var said_at = Map<(Role, Level), Moment>()
  ends_at = final_levels(readings)

  for at, reading in readings {
    (role, level) = (reading.role, reading.level())
    is_copy = said_at.get((role, level)) == reading.time and level != ends_at[at]
    if known.get(role) == level or is_copy {
      leftovers.push(Leftover { line: reading.line, reason: :repeat })
    } else {
      known[role] = level
      changes.push(reading)
    }

    said_at[(role, level)] = reading.time
  }

  changes
}
