// Turns a whole log into episodes and leftovers.
import ./breakers { Breaker, Table }
import ./episodes { Episode, find_episodes }
import ./event_log
import ./leftovers { Leftover }
import ./movements { find_movements }
import ./readings { Reading, drop_repeats }

// Episodes are in order of their start, and leftovers in order of their line.
pub data Condensed { episodes: List<Episode>, leftovers: List<Leftover> }

// `by_breaker` is in the table's order. `latest` is the latest time on any line.
data SortedLog { by_breaker: List<List<Reading>>, leftovers: List<Leftover>, latest: Moment? }

fn sort_by_breaker(table: Table, lines: [List<u8>], until: Moment?) -> SortedLog {
  var by_breaker = List.filled(table.breakers.size, List<Reading>())
  var leftovers = List<Leftover>(), latest: Moment? = none

  for index, text in lines {
    line = index + 1
    entry = event_log.parse_line(text) else {
      leftovers.push(Leftover {
        line,
        reason: if text.trim().is_empty() { :blank } else { :malformed },
      })

      continue
    }

    if until is some(end) and entry.time > end {
      leftovers.push(Leftover { line, reason: :after_end })
      continue
    }

    latest = max(latest else entry.time, entry.time)
    contact = table.contacts.get(entry.contact) else {
      leftovers.push(Leftover { line, reason: :unlisted_contact })
      continue
    }

    by_breaker[contact.breaker].push(Reading {
      line,
      time: entry.time,
      role: contact.role,
      is_on: entry.is_on,
      quality: entry.quality,
    })
  }

  SortedLog { by_breaker, leftovers, latest }
}

fn breaker_episodes(
  breaker: Breaker,
  readings: [Reading],
  log_end: Moment,
  edit leftovers: List<Leftover>,
) -> List<Episode> {
  // Lines that were held up arrive late. The sort is stable, so ties keep the log's order.
  news = drop_repeats(readings.sorted_by(reading => reading.time), edit leftovers)

  var changes = List<Reading>(), commands = List<Reading>()
  for reading in news {
    match reading.role {
      :a | :b => changes.push(reading)
      :open_command | :close_command => commands.push(reading)
    }
  }

  movements = find_movements(changes, breaker.limits, log_end)
  find_episodes(breaker, movements, commands, log_end, edit leftovers)
}

// The log is taken to be complete up to `until`, or else up to the latest time in it.
pub fn condense(table: Table, lines: [List<u8>], until: Moment?) -> Condensed {
  log = sort_by_breaker(table, lines, until)
  var episodes = List<Episode>(), leftovers = log.leftovers
  if (until else log.latest) is some(log_end) {
    for index, readings in log.by_breaker {
      episodes.append(breaker_episodes(table.breakers[index], readings, log_end, edit leftovers))
    }
  }

  episodes.sort_by(episode => episode.start)
  leftovers.sort_by(leftover => leftover.line)
  Condensed { episodes, leftovers }
}
