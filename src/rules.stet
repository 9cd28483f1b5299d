// What a report has to say about the log's lines. These are the terms of the claims on `condense`
// and on a shift, with the main ones first. Nothing here refers to how a report is made.
import ./breakers { Limits, Role, Table }
import ./condense { Condensed }
import ./episodes { Episode, in_episodes }
import ./event_log { parse_line }
import ./leftovers { in_leftovers }
import ./movements { Position }
import ./outages { BreakerOutages, Outage }
import ./readings { Reading }
import ./timeline {
  contacts_agree, gives_command, is_heard_by, is_news_at, is_position_at, is_settled_open, stays,
  stays_at, was_until,
}

// Every line of the log is listed exactly once, and no other number is listed.
pub spec fn lists_each_line_once(report: Condensed, lines: [List<u8>]) -> Bool {
  every n: Int {
    in_episodes(report.episodes, n) + in_leftovers(report.leftovers, n) == Int(1 <= n <= lines.size)
  }
}

// Each episode is true to its own breaker's lines.
pub spec fn has_true_episodes(
  report: Condensed,
  table: Table,
  lines: [List<u8>],
  until: Moment?,
) -> Bool {
  end = end_of_log(lines, until) else return report.episodes.is_empty()
  every episode in report.episodes {
    any index, breaker in table.breakers {
      episode.breaker == breaker.name
        and is_true_to(episode, breaker_log(table, index, lines, until), breaker.limits, end)
    }
  }
}

// A breaker whose contacts agree when the log ends is reported as moving or unknown.
pub spec fn shows_contacts_that_agree(
  report: Condensed,
  table: Table,
  lines: [List<u8>],
  until: Moment?,
) -> Bool {
  end = end_of_log(lines, until) else return true
  every index, breaker in table.breakers {
    if contacts_agree(breaker_log(table, index, lines, until), end) {
      any episode in report.episodes {
        episode.breaker == breaker.name and is_left_in_doubt(episode, end)
      }
    }
  }
}

// Every breaker has a row of outages, which is true to its own lines.
pub spec fn has_true_rows(
  report: Condensed,
  table: Table,
  lines: [List<u8>],
  until: Moment?,
  limit: Duration,
) -> Bool {
  rows = report.breakers else return false
  rows.size == table.breakers.size and every index, breaker in table.breakers {
    (row, log) = (rows[index], breaker_log(table, index, lines, until))
    row.name == breaker.name and match end_of_log(lines, until) {
      some(end) => has_true_outages(row, log, breaker.limits, end, limit)
      none => row.position == :unknown and row.outages.is_empty()
    }
  }
}

// In a shift's report, a breaker is in exactly one outage whenever it's settled open, from the
// shift's start on or at the log's end.
pub spec fn shows_open_breakers(
  shift: Condensed,
  table: Table,
  lines: [List<u8>],
  from: Moment,
  until: Moment?,
) -> Bool {
  end = end_of_log(lines, until) else return true
  rows = shift.breakers else return true
  rows.size == table.breakers.size and every index, breaker in table.breakers {
    log = breaker_log(table, index, lines, until)
    are_apart(rows[index].outages) and every time: Moment {
      if min(from, end) <= time <= end
          and is_heard_by(log, time)
          and is_settled_open(log, time, breaker.limits) {
        is_in_outage(rows[index].outages, time)
      }
    }
  }
}

// The shift has each episode that the `earlier` report left unfinished, as the `whole` one has it.
pub spec fn hands_on_episodes(earlier: Condensed, whole: Condensed, shift: Condensed) -> Bool {
  every undecided in earlier.episodes {
    every episode in whole.episodes {
      if undecided.outcome == :unfinished
          and (undecided.breaker, undecided.start) == (episode.breaker, episode.start) {
        any kept in shift.episodes { is_rest_of(kept, episode) }
      }
    }
  }
}

// The same goes for each outage to which the `earlier` report gave no end.
pub spec fn hands_on_outages(earlier: Condensed, whole: Condensed, shift: Condensed) -> Bool {
  if earlier.breakers is some(before)
      and whole.breakers is some(rows)
      and shift.breakers is some(kept) {
    before.size == rows.size == kept.size and every index, row in rows {
      every undecided in before[index].outages {
        every outage in row.outages {
          if not undecided.has_ended and undecided.start == outage.start {
            kept[index].outages.has(outage)
          }
        }
      }
    }
  } else {
    true
  }
}

// When the log ends. It's none if that wasn't given and no line has a time.
pub spec fn end_of_log(lines: [List<u8>], until: Moment?) -> Moment? {
  until else latest_time(lines)
}

// What the lines say about the breaker at this index of the table, in order of time.
pub spec fn breaker_log(table: Table, index: Int, lines: [List<u8>], until: Moment?) -> [Reading] {
  by_time(readings_for(table, index, lines, lines.size, until))
}

// What the first `count` lines say about the breaker at this index of the table.
pub spec fn readings_for(
  table: Table,
  index: Int,
  lines: [List<u8>],
  count: Size,
  until: Moment?,
) -> [Reading] {
  decreases count
  claim result.size <= count

  text = lines.get(count - 1) else return []
  earlier = readings_for(table, index, lines, count - 1, until)
  entry = parse_line(text) else return earlier
  contact = table.contacts.get(entry.contact) else return earlier
  if contact.breaker != index or (until is some(end) and entry.time > end) { return earlier }
  earlier + [
    Reading {
      line: count,
      time: entry.time,
      role: contact.role,
      is_on: entry.is_on,
      quality: entry.quality,
    },
  ]
}

// The latest time on any line that can be read.
pub spec fn latest_time(lines: [List<u8>]) -> Moment? {
  text = lines.last() else return none
  earlier = latest_time(lines[..lines.size - 1])
  entry = parse_line(text) else return earlier
  if earlier is some(time) and time > entry.time { time } else { entry.time }
}

// Lines with the same time keep the log's order.
pub spec fn by_time(readings: [Reading]) -> [Reading] {
  readings.sorted_by(reading => reading.time)
}

// The line with this number is marked good, and turns the contact on or off. It doesn't repeat the
// contact's line before it.
pub spec fn is_seen_change(log: [Reading], line: Int, role: Role, is_on: Bool) -> Bool {
  any at, reading in log {
    (reading.line, reading.role, reading.is_on, reading.quality) == (line, role, is_on, :good)
      and is_news_at(log, at)
  }
}

pub spec fn seen_changes(log: [Reading], lines: [Int], role: Role, is_on: Bool) -> Int {
  lines.count(line => is_seen_change(log, line, role, is_on))
}

// For each operation that's counted, the episode lists a line in which each contact moved that way.
pub spec fn has_lines_for_counts(episode: Episode, log: [Reading]) -> Bool {
  0 <= episode.openings <= seen_changes(log, episode.lines, :a, false)
    and episode.openings <= seen_changes(log, episode.lines, :b, true)
    and 0 <= episode.closings <= seen_changes(log, episode.lines, :a, true)
    and episode.closings <= seen_changes(log, episode.lines, :b, false)
}

// The breaker ends the episode in that position and stays there for the whole wait, which is over
// before the log is.
pub spec fn is_held(
  episode: Episode,
  position: Position,
  wait: Duration,
  log: [Reading],
  limits: Limits,
  log_end: Moment,
) -> Bool {
  episode.position == position
    and episode.end + wait <= log_end
    and stays(log, position, episode.end, episode.end + wait, limits)
}

// The episode starts at the time of one of its lines for the a or b contact.
pub spec fn starts_with_change(episode: Episode, log: [Reading]) -> Bool {
  any reading in log {
    reading.role is :a | :b and reading.time == episode.start and episode.lines.has(reading.line)
  }
}

// The episode lists a line in which that command was given, just before the breaker began to move,
// and the movement was over within the travel time.
pub spec fn answers_command(
  episode: Episode,
  command: Role,
  log: [Reading],
  limits: Limits,
) -> Bool {
  episode.end - episode.start <= limits.travel and any reading in log {
    reading.role == command
      and gives_command(log, reading)
      and 0s <= episode.start - reading.time <= limits.command_wait
      and episode.lines.has(reading.line)
  }
}

pub spec fn has_true_outcome(
  episode: Episode,
  log: [Reading],
  limits: Limits,
  log_end: Moment,
) -> Bool {
  (openings, closings) = (episode.openings, episode.closings)
  was_closed = was_until(log, :closed, episode.start)
  only_opened = was_closed and (openings, closings) == (1, 0) and episode.position == :open
  only_closed = was_until(log, :open, episode.start)
    and (openings, closings) == (0, 1)
    and episode.position == :closed

  match episode.outcome {
    :reclosed => was_closed
      and closings >= 1
      and openings == closings
      and is_held(episode, :closed, limits.reclaim, log, limits, log_end)
    :lockout => was_closed
      and closings >= 1
      and openings == closings + 1
      and is_held(episode, :open, limits.reclose_wait, log, limits, log_end)
    :no_reclose =>
      only_opened and is_held(episode, :open, limits.reclose_wait, log, limits, log_end)
    :interrupted => was_closed and openings >= 1
    :planned_open => only_opened and answers_command(episode, :open_command, log, limits)
    :planned_close => only_closed and answers_command(episode, :close_command, log, limits)
    :closed => only_closed
    :chatter | :flicker | :unseen_change => (openings, closings) == (0, 0)
    :unfinished | :unknown => true
  }
}

// `log` is all the lines of the episode's breaker.
pub spec fn is_true_to(episode: Episode, log: [Reading], limits: Limits, log_end: Moment) -> Bool {
  is_position_at(log, episode.end, episode.position)
    and starts_with_change(episode, log)
    and has_lines_for_counts(episode, log)
    and has_true_outcome(episode, log, limits, log_end)
}

// The breaker is still moving or unknown when the log ends.
pub spec fn is_left_in_doubt(episode: Episode, log_end: Moment) -> Bool {
  episode.end == log_end
    and episode.position is :moving | :unknown
    and episode.outcome is :unfinished | :unknown
}

// The breaker left the closed position at that time, just after a command to open.
pub spec fn opens_on_command(log: [Reading], time: Moment, limits: Limits) -> Bool {
  was_until(log, :closed, time) and any reading in log {
    reading.role == :open_command
      and gives_command(log, reading)
      and 0s <= time - reading.time <= limits.command_wait
  }
}

// An outage stops short of the log's end only with the breaker closed. Unless it's planned, it has
// ended only if the breaker then stayed closed for the whole reclaim time.
pub spec fn has_true_end(outage: Outage, log: [Reading], limits: Limits, log_end: Moment) -> Bool {
  is_closed = is_position_at(log, outage.until, :closed)
  if not outage.has_ended { return is_closed or outage.until == log_end }
  is_closed
    and (outage.kind == :planned
      or (log_end - outage.until >= limits.reclaim and every time: Moment {
        if 0s <= time - outage.until <= limits.reclaim { stays_at(log, :closed, time, limits) }
      }))
}

pub spec fn has_true_kind(outage: Outage, log: [Reading], limits: Limits, limit: Duration) -> Bool {
  length = outage.until - outage.start
  match outage.kind {
    :planned => outage.openings == 1 and opens_on_command(log, outage.start, limits)
    :sustained => length - outage.doubt > limit
    :momentary => outage.has_ended and length <= limit and was_until(log, :closed, outage.start)
    :unknown => true
  }
}

pub spec fn is_true_outage(
  outage: Outage,
  log: [Reading],
  limits: Limits,
  log_end: Moment,
  limit: Duration,
) -> Bool {
  outage.start <= outage.until <= log_end
    and 0s <= outage.doubt <= outage.until - outage.start
    and has_true_end(outage, log, limits, log_end)
    and has_true_kind(outage, log, limits, limit)
}

pub spec fn is_in_outage(outages: [Outage], time: Moment) -> Bool {
  any outage in outages { outage.start <= time <= outage.until }
}

// Each is over before the next starts, so no moment is in two.
pub spec fn are_apart(outages: [Outage]) -> Bool {
  every later in 0..outages.size {
    every earlier in 0..later { outages[earlier].until < outages[later].start }
  }
}

// `log` is all the lines of the breaker.
pub spec fn has_true_outages(
  breaker: BreakerOutages,
  log: [Reading],
  limits: Limits,
  log_end: Moment,
  limit: Duration,
) -> Bool {
  is_position_at(log, log_end, breaker.position)
    and (every outage in breaker.outages { is_true_outage(outage, log, limits, log_end, limit) })
    and are_apart(breaker.outages)
    and every time: Moment {
      if time <= log_end and is_heard_by(log, time) and is_settled_open(log, time, limits) {
        is_in_outage(breaker.outages, time)
      }
    }
}

// The line with this number can be read, and its time is before `from`.
pub spec fn is_old_line(lines: [List<u8>], n: Int, from: Moment) -> Bool {
  lines.get(n - 1) is some(text) and parse_line(text) is some(entry) and entry.time < from
}

pub spec fn has_old_line(lines: [List<u8>], from: Moment) -> Bool {
  any n in 1..=lines.size { is_old_line(lines, n, from) }
}

// `kept` is that episode, though it may list fewer lines.
pub spec fn is_rest_of(kept: Episode, episode: Episode) -> Bool {
  Episode { ..kept, lines: episode.lines } == episode
    and every line in kept.lines { episode.lines.has(line) }
}

// `kept` is that breaker's row, less just the outages that ended before `from` and aren't awaited.
// Those that are awaited are given by their breaker and their start.
pub spec fn has_later_outages(
  kept: BreakerOutages,
  row: BreakerOutages,
  from: Moment,
  awaited: Set<(Text, Moment)>,
) -> Bool {
  (kept.name, kept.position) == (row.name, row.position)
    and (not are_apart(row.outages) or are_apart(kept.outages))
    and every outage: Outage {
      is_over =
        outage.has_ended and outage.until < from and not awaited.has((row.name, outage.start))
      kept.outages.has(outage) == (row.outages.has(outage) and not is_over)
    }
}
