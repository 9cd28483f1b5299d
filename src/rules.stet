// What each episode has to say about the log's lines. `condense` claims this of all that it
// returns. Nothing here refers to how episodes are found.
import ./breakers { Table }
import ./episodes { Episode }
import ./event_log { parse_line }
import ./readings { Reading }
import ./timeline { is_position_at }

// What the first `count` lines say about the breaker at this index of the table.
pub spec fn readings_for(
  table: Table,
  index: Int,
  lines: [List<u8>],
  count: Size,
  until: Moment?,
) -> [Reading] {
  decreases count

  text = lines.get(count - 1) else return []
  earlier = readings_for(table, index, lines, count - 1, until)
  entry = parse_line(text) else return earlier
  contact = table.contacts.get(entry.contact) else return earlier
  if contact.breaker != index or (until is some(end) and entry.time > end) { return earlier }
  earlier + [
    Reading {
      line: count,
      time: entry.time,
      role: contact.role,
      is_on: entry.is_on,
      quality: entry.quality,
    },
  ]
}

// The latest time on any line that can be read.
pub spec fn latest_time(lines: [List<u8>]) -> Moment? {
  text = lines.last() else return none
  earlier = latest_time(lines[..lines.size - 1])
  entry = parse_line(text) else return earlier
  if earlier is some(time) and time > entry.time { time } else { entry.time }
}

// Lines with the same time keep the log's order.
pub spec fn by_time(readings: [Reading]) -> [Reading] {
  readings.sorted_by(reading => reading.time)
}

// `log` is all the lines of the episode's breaker.
pub spec fn is_true_to(episode: Episode, log: [Reading]) -> Bool {
  is_position_at(log, episode.end, episode.position)
}

// The breaker is still moving or unknown when the log ends.
pub spec fn is_left_in_doubt(episode: Episode, log_end: Moment) -> Bool {
  episode.end == log_end
    and episode.position is :moving | :unknown
    and episode.outcome is :unfinished | :unknown
}
