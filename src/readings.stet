// What the log's lines say about one breaker's contacts, and which of them are news.
part proofs/readings

import ./breakers { Role }
import ./event_log { Quality }
import ./leftovers { Leftover, in_leftovers }
import ./timeline {
  are_changes_of, contact_lines, contact_lines_keep_levels, contact_lines_keep_order, in_time_order,
  is_heard_by, is_news_at, is_news_in, is_news_of, last_level, level_at, level_at_first, level_by,
  level_by_prefix, stated_level,
}

pub data Reading { line: Int, time: Moment, role: Role, is_on: Bool, quality: Quality }

// How many of these readings come from the line numbered n.
pub spec fn in_readings(readings: [Reading], n: Int) -> Int {
  readings.count(reading => reading.line == n)
}

// What's known of one contact.
pub type Level = on | off | untrusted | unheard

pub fn Reading.level(self) -> Level {
  if @quality == :bad { :untrusted } else if @is_on { :on } else { :off }
}

// For each reading, the level that its contact ends that millisecond at.
fn final_levels(readings: [Reading]) -> List<Level> {
  proved require in_time_order(readings)
  claim result.size == readings.size
  claim every i, reading in readings { level_by(readings, reading.role, reading.time) == result[i] }

  var levels = readings.map(reading => reading.level()), next_of = Map<Role, Size>()
  for at, reading in reverse readings {
    invariant every i in at..readings.size {
      level_by(readings, readings[i].role, readings[i].time) == levels[i]
    }

    invariant finds_next(next_of, readings, at)

    if next_of.get(reading.role) is some(next) and readings[next].time == reading.time {
      levels[at] = levels[next]
    } else {
      proof level_by_prefix(readings, at + 1, reading.role, reading.time)
    }

    next_of[reading.role] = at
  }

  levels
}

// The readings that `is_repeat` doesn't mark, as far as it goes.
pub spec fn without_repeats(readings: [Reading], is_repeat: [Bool]) -> [Reading] {
  decreases is_repeat.size

  at = is_repeat.size - 1
  reading = readings.get(at) else return []
  earlier = without_repeats(readings, is_repeat[..at])
  if is_repeat[at] { earlier } else { earlier + [reading] }
}

// Says of each reading whether it's a repeat, which doesn't change what's known of its contact.
pub fn find_repeats(readings: [Reading]) -> List<Bool> {
  proved require in_time_order(readings)
  claim result.size == readings.size
  claim is_news_of(without_repeats(readings, result), readings)

  var is_repeat = List<Bool>(), known = Map<Role, Level>()

  // A replayed line sorts beside its original. Comparing it with the known level isn't enough,
  // since the contact may have gone on and off again within that millisecond. But a line that takes
  // the contact to where it ends that millisecond is needed, even if it looks like a copy.
  var said_at = Map<(Role, Level), Moment>()
  ends_at = final_levels(readings)

  spec var news = List<Reading>()
  for at, reading in readings {
    invariant is_repeat.size == at and news == without_repeats(readings, is_repeat)
    invariant are_news_before(news, readings, at)
    invariant every contact: Role { known.get(contact) == last_level(news, contact) }
    invariant every contact: Role { keeps_up(news, readings, at, contact) }
    invariant every contact: Role {
      is_remembered(known.get(contact), said_at, readings, at, contact)
    }

    proof next_reading(news, readings, at)

    (role, level) = (reading.role, reading.level())
    is_copy = said_at.get((role, level)) == reading.time and level != ends_at[at]
    if known.get(role) == level or is_copy {
      is_repeat.push(true)
    } else {
      prove is_news_at(readings, at)
      known[role] = level
      is_repeat.push(false)
      spec news = news + [reading]
    }

    said_at[(role, level)] = reading.time
  }

  is_repeat
}

// Returns the lines of the a and b contacts that are news, and sets their repeats aside.
pub fn find_changes(
  log: [Reading],
  is_repeat: [Bool],
  edit leftovers: List<Leftover>,
) -> List<Reading> {
  proved require is_repeat.size == log.size and is_news_of(without_repeats(log, is_repeat), log)
  claim every n: Int {
    in_readings(result, n) + in_leftovers(leftovers, n)
      == in_readings(contact_lines(log), n) + in_leftovers(old leftovers, n)
  }

  claim are_changes_of(result, log)
  claim every time: Moment { is_heard_by(log, time) == is_heard_by(result, time) }

  var changes = List<Reading>()
  for at, reading in log {
    invariant every n: Int {
      in_readings(changes, n) + in_leftovers(leftovers, n)
        == in_readings(contact_lines(log[..at]), n) + in_leftovers(old leftovers, n)
    }

    invariant changes == contact_lines(without_repeats(log, is_repeat[..at]))

    if reading.role is :open_command | :close_command { continue }
    if is_repeat[at] {
      leftovers.push(Leftover { line: reading.line, reason: :repeat })
    } else {
      changes.push(reading)
    }
  }

  spec news = without_repeats(log, is_repeat)
  proof contact_lines_keep_order(news)
  proof contact_lines_keep_levels(news, :a)
  proof contact_lines_keep_levels(news, :b)
  changes
}
