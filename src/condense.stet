// Turns a whole log into episodes, leftovers and outages.
import ./breakers { Breaker, Table }
import ./commands { find_commands, has_true_command, match_commands }
import ./episodes { Episode, find_episodes, in_episodes }
import ./event_log
import ./leftovers { Leftover, in_leftovers }
import ./movements { Movement, find_movements }
import ./movement_rules { follow_log, span_log }
import ./outages { BreakerOutages, find_outages }
import ./readings { Reading, find_changes, find_repeats, in_readings }
import ./rules {
  by_time, end_of_log, has_true_episodes, has_true_rows, is_left_in_doubt, is_true_to, latest_time,
  lists_each_line_once, readings_for, shows_contacts_that_agree,
}
import ./timeline { contacts_agree }

pub data Condensed {
  episodes: List<Episode>,                 // in order of their start
  leftovers: List<Leftover>,               // in order of their line
  breakers: List<BreakerOutages>? = none,  // in the table's order, if outages were asked for
  log_end: Moment? = none,                 // unless it wasn't given and no line has a time
}

// `by_breaker` is in the table's order. `latest` is the latest time on any line.
data SortedLog { by_breaker: List<List<Reading>>, latest: Moment? }

fn sort_by_breaker(
  table: Table,
  lines: [List<u8>],
  until: Moment?,
  edit leftovers: List<Leftover>,
) -> SortedLog {
  claim every n: Int {
    result.by_breaker.sum(readings => in_readings(readings, n)) + in_leftovers(leftovers, n)
      == Int(1 <= n <= lines.size) + in_leftovers(old leftovers, n)
  }

  claim every readings in result.by_breaker {
    every reading in readings {
      (until else result.latest) is some(log_end) and reading.time <= log_end
    }
  }

  claim result.by_breaker.size == table.breakers.size
  claim every index, readings in result.by_breaker {
    readings == readings_for(table, index, lines, lines.size, until)
  }

  claim if until is none { result.latest == latest_time(lines) }
  claim if result.latest is none {
    every readings in result.by_breaker { readings.is_empty() }
  }

  var by_breaker = List.filled(table.breakers.size, List<Reading>())
  var latest: Moment? = none

  for index, text in lines {
    // Each line so far is in one place. Without this, the proof needs a long search.
    invariant every n: Int {
      by_breaker.sum(readings => in_readings(readings, n)) + in_leftovers(leftovers, n)
        == Int(1 <= n <= index) + in_leftovers(old leftovers, n)
    }

    invariant every i, readings in by_breaker {
      readings == readings_for(table, i, lines, index, until)
    }

    invariant if until is none { latest == latest_time(lines[..index]) }

    line = index + 1
    entry = event_log.parse_line(text) else {
      leftovers.push(Leftover {
        line,
        reason: if text.trim().is_empty() { :blank } else { :malformed },
      })

      continue
    }

    if until is some(end) and entry.time > end {
      leftovers.push(Leftover { line, reason: :after_end })
      continue
    }

    latest = max(latest else entry.time, entry.time)
    contact = table.contacts.get(entry.contact) else {
      leftovers.push(Leftover { line, reason: :unlisted_contact })
      continue
    }

    by_breaker[contact.breaker].push(Reading {
      line,
      time: entry.time,
      role: contact.role,
      is_on: entry.is_on,
      quality: entry.quality,
    })
  }

  SortedLog { by_breaker, latest }
}

// What one breaker did.
data History { movements: List<Movement>, episodes: List<Episode> }

fn follow_breaker(
  breaker: Breaker,
  readings: [Reading],
  log_end: Moment,
  edit leftovers: List<Leftover>,
) -> History {
  proved require every reading in readings { reading.time <= log_end }
  claim every n: Int {
    in_episodes(result.episodes, n) + in_leftovers(leftovers, n)
      == in_readings(readings, n) + in_leftovers(old leftovers, n)
  }

  claim every episode in result.episodes {
    episode.breaker == breaker.name
      and is_true_to(episode, by_time(readings), breaker.limits, log_end)
  }

  claim if contacts_agree(by_time(readings), log_end) {
    any episode in result.episodes { is_left_in_doubt(episode, log_end) }
  }

  claim follow_log(result.movements, by_time(readings), breaker.limits)
  claim span_log(result.movements, by_time(readings), breaker.limits, log_end)
  claim every movement in result.movements {
    has_true_command(movement, by_time(readings), breaker.limits)
  }

  // Lines that were held up arrive late. The sort is stable, so ties keep the log's order.
  in_order = readings.sorted_by(reading => reading.time)
  prove in_order == by_time(readings)
  is_repeat = find_repeats(in_order)
  changes = find_changes(in_order, is_repeat, edit leftovers)
  commands = find_commands(in_order, is_repeat, edit leftovers)

  var movements = find_movements(changes, breaker.limits, log_end, proof_only(in_order))
  match_commands(edit movements, commands, breaker.limits, edit leftovers)
  episodes = find_episodes(breaker, movements, log_end, edit leftovers, proof_only(in_order))
  History { movements, episodes }
}

// The log is taken to be complete up to `until`, or else up to the latest time in it. Outages
// are found only if there's an `outage_limit`, which is the longest that a momentary one may last.
pub fn condense(
  table: Table,
  lines: [List<u8>],
  until: Moment?,
  outage_limit: Duration? = none,
) -> Condensed {
  claim lists_each_line_once(result, lines)
  claim result.log_end == end_of_log(lines, until)
  claim has_true_episodes(result, table, lines, until)
  claim shows_contacts_that_agree(result, table, lines, until)
  claim match outage_limit {
    some(limit) => has_true_rows(result, table, lines, until, limit)
    none => result.breakers is none
  }

  var episodes = List<Episode>(), leftovers = List<Leftover>()
  var breakers = table.breakers.map(breaker => BreakerOutages { name: breaker.name })
  log = sort_by_breaker(table, lines, until, edit leftovers)
  spec unassigned = leftovers
  if (until else log.latest) is some(log_end) {
    for index, readings in log.by_breaker {
      invariant every n: Int {
        in_episodes(episodes, n) + in_leftovers(leftovers, n)
          == log.by_breaker[..index].sum(done => in_readings(done, n)) + in_leftovers(unassigned, n)
      }

      // Without these two, the proof needs a long search.
      invariant every episode in episodes {
        any i, done in table.breakers {
          episode.breaker == done.name
            and is_true_to(episode, by_time(log.by_breaker[i]), done.limits, log_end)
        }
      }

      invariant every i in 0..index {
        not contacts_agree(by_time(log.by_breaker[i]), log_end) or any episode in episodes {
          episode.breaker == table.breakers[i].name and is_left_in_doubt(episode, log_end)
        }
      }

      breaker = table.breakers[index]
      history = follow_breaker(breaker, readings, log_end, edit leftovers)
      if outage_limit is some(limit) {
        breakers[index] =
          find_outages(breaker, history.movements, log_end, limit, proof_only(by_time(readings)))
      }

      episodes.append(take history.episodes)
    }
  }

  episodes.sort_by(episode => episode.start)
  leftovers.sort_by(leftover => leftover.line)
  Condensed {
    episodes,
    leftovers,
    breakers: if outage_limit is none { none } else { breakers },
    log_end: until else log.latest,
  }
}
