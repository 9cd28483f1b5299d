// Cuts the report of a whole log down to one shift. The old lines can't just be skipped, as those
// after `--until` are, since they say where each breaker was and what it was in the middle of.
import ./condense { Condensed }
import ./episodes { Episode }
import ./event_log { parse_line }
import ./leftovers { Leftover }
import ./outages { BreakerOutages }

// The log's end stops such an episode before its breaker has come to rest.
fn is_cut_off(episode: Episode, log_end: Moment?) -> Bool {
  episode.end == log_end
    and episode.position is :moving | :unknown
    and episode.outcome is :unfinished | :unknown
}

fn drop_earlier_outages(breaker: BreakerOutages, from: Moment) -> BreakerOutages {
  outages = breaker.outages.filter(outage => not outage.has_ended or outage.until >= from)
  BreakerOutages { ..breaker, outages }
}

// `whole` is what `condense` made of these lines. What's still going on at `from` is kept as it is,
// except that an episode gives up its old lines.
pub fn cut_to_shift(take whole: Condensed, lines: [List<u8>], from: Moment) -> Condensed {
  is_old = lines.map(text => parse_line(text) is some(entry) and entry.time < from)

  var episodes = List<Episode>()
  for episode in whole.episodes {
    own = episode.lines.filter(line => not is_old[line - 1])
    if own.is_empty() and episode.end < from and not is_cut_off(episode, whole.log_end) { continue }
    episodes.push(Episode { ..episode, lines: own })
  }

  var leftovers = whole.leftovers.filter(leftover => not is_old[leftover.line - 1])
  for index in 0..lines.size {
    if is_old[index] {
      leftovers.push(Leftover { line: index + 1, reason: :before_start })
    }
  }

  leftovers.sort_by(leftover => leftover.line)
  breakers = whole.breakers.map(rows => rows.map(row => drop_earlier_outages(row, from)))
  Condensed { episodes, leftovers, breakers, log_end: whole.log_end }
}
