// Cuts the report of a whole log down to one shift. The old lines can't just be skipped, as those
// after `--until` are, since they say where each breaker was and what it was in the middle of.
import ./breakers { Table }
import ./condense { Condensed, condense }
import ./episodes { Episode, in_episodes }
import ./event_log { parse_line }
import ./leftovers { Leftover, in_leftovers }
import ./outages { BreakerOutages, Outage }
import ./rules {
  hands_on_episodes, hands_on_outages, has_later_outages, has_old_line, is_left_in_doubt,
  is_old_line, is_rest_of, lists_each_line_once, shows_contacts_that_agree, shows_open_breakers,
}

// What the shift before left undecided. Each is known by its breaker and its start, which later
// lines don't change.
data Awaited { episodes: Set<(Text, Moment)>, outages: Set<(Text, Moment)> }

fn Awaited.has_episode(self, episode: Episode) -> Bool {
  @episodes.has((episode.breaker, episode.start))
}

fn Awaited.has_outage(self, breaker: Text, outage: Outage) -> Bool {
  @outages.has((breaker, outage.start))
}

// `earlier` is the report that ends at the handover. An episode's own times can't stand in for it,
// since a flicker across the handover keeps a verdict awaited even after its wait has run out.
fn awaited_after(earlier: Condensed) -> Awaited {
  claim every episode in earlier.episodes {
    episode.outcome != :unfinished or result.has_episode(episode)
  }

  claim if earlier.breakers is some(rows) {
    every row in rows {
      every outage in row.outages { outage.has_ended or result.has_outage(row.name, outage) }
    }
  }

  var episodes = Set<(Text, Moment)>(), outages = Set<(Text, Moment)>()
  for episode in earlier.episodes {
    if episode.outcome == :unfinished { episodes.add((episode.breaker, episode.start)) }
  }

  if earlier.breakers is some(rows) {
    for row in rows {
      for outage in row.outages {
        if not outage.has_ended { outages.add((row.name, outage.start)) }
      }
    }
  }

  Awaited { episodes, outages }
}

// The log's end stops such an episode before its breaker has come to rest.
fn is_cut_off(episode: Episode, log_end: Moment?) -> Bool {
  episode.end == log_end
    and episode.position is :moving | :unknown
    and episode.outcome is :unfinished | :unknown
}

// `is_old` has an item for each line of the log.
fn is_marked(is_old: [Bool], line: Int) -> Bool { 1 <= line <= is_old.size and is_old[line - 1] }

fn later_episodes(
  episodes: [Episode],
  is_old: [Bool],
  from: Moment,
  log_end: Moment?,
  awaited: Awaited,
) -> List<Episode> {
  claim every n: Int {
    in_episodes(result, n) == if is_marked(is_old, n) { 0 } else { in_episodes(episodes, n) }
  }

  claim every kept in result {
    any episode in episodes { is_rest_of(kept, episode) }
  }

  claim every episode in episodes {
    if episode.end >= from or is_cut_off(episode, log_end) or awaited.has_episode(episode) {
      any kept in result { is_rest_of(kept, episode) }
    }
  }

  var later = List<Episode>()
  for at, episode in episodes {
    invariant every n: Int {
      in_episodes(later, n) == if is_marked(is_old, n) { 0 } else { in_episodes(episodes[..at], n) }
    }

    lines = episode.lines.filter(line => not is_marked(is_old, line))
    is_over = lines.is_empty() and episode.end < from and not is_cut_off(episode, log_end)
    if is_over and not awaited.has_episode(episode) { continue }
    later.push(Episode { ..episode, lines })
  }

  later
}

fn with_old_lines(leftovers: [Leftover], is_old: [Bool]) -> List<Leftover> {
  claim every n: Int {
    in_leftovers(result, n) == if is_marked(is_old, n) { 1 } else { in_leftovers(leftovers, n) }
  }

  claim every leftover in result {
    if is_marked(is_old, leftover.line) {
      leftover.reason == :before_start
    } else {
      leftovers.has(leftover)
    }
  }

  var listed = leftovers.filter(leftover => not is_marked(is_old, leftover.line))
  for index in 0..is_old.size {
    invariant every n: Int {
      in_leftovers(listed, n)
        == if is_marked(is_old, n) { Int(n <= index) } else { in_leftovers(leftovers, n) }
    }

    if is_old[index] {
      listed.push(Leftover { line: index + 1, reason: :before_start })
    }
  }

  listed.sort_by(leftover => leftover.line)
  listed
}

fn drop_earlier_outages(breaker: BreakerOutages, from: Moment, awaited: Awaited) -> BreakerOutages {
  outages = breaker.outages.filter(outage => {
    not outage.has_ended or outage.until >= from or awaited.has_outage(breaker.name, outage)
  })

  BreakerOutages { ..breaker, outages }
}

// `whole` is what `condense` made of these lines. What's still going on or awaited at `from` is
// kept as it is, except that an episode gives up its old lines.
fn cut_to_shift(
  take whole: Condensed,
  lines: [List<u8>],
  from: Moment,
  awaited: Awaited,
) -> Condensed {
  proved require lists_each_line_once(whole, lines)
  claim lists_each_line_once(result, lines)

  // Every old line is `before_start`, and the other leftovers are as they were.
  claim every n: Int {
    if is_old_line(lines, n, from) {
      result.leftovers.has(Leftover { line: n, reason: :before_start })
    }
  }

  claim every leftover in result.leftovers {
    is_old_line(lines, leftover.line, from) or (old whole).leftovers.has(leftover)
  }

  // No episode is made up or judged anew, and none that reaches the shift is lost.
  claim every kept in result.episodes {
    any episode in (old whole).episodes { is_rest_of(kept, episode) }
  }

  claim every episode in (old whole).episodes {
    if episode.end >= from
        or awaited.has_episode(episode)
        or ((old whole).log_end is some(end) and is_left_in_doubt(episode, end)) {
      any kept in result.episodes { is_rest_of(kept, episode) }
    }
  }

  // The outages that were known to have ended earlier are left out, and no others.
  claim (result.breakers is none) == ((old whole).breakers is none)
  claim if has_old_line(lines, from)
      and result.breakers is some(kept)
      and (old whole).breakers is some(rows) {
    kept.size == rows.size
      and every index, row in rows { has_later_outages(kept[index], row, from, awaited.outages) }
  }

  // A start at or before the earliest line changes nothing.
  claim if not has_old_line(lines, from) { identical(result, old whole) }

  is_old = lines.map(text => parse_line(text) is some(entry) and entry.time < from)
  if not is_old.has(true) { return whole }

  episodes = later_episodes(whole.episodes, is_old, from, whole.log_end, awaited)
  leftovers = with_old_lines(whole.leftovers, is_old)
  breakers = whole.breakers.map(rows => rows.map(row => drop_earlier_outages(row, from, awaited)))
  Condensed { episodes, leftovers, breakers, log_end: whole.log_end }
}

// Like `condense`, but the report starts at `from`.
pub fn condense_shift(
  table: Table,
  lines: [List<u8>],
  from: Moment,
  until: Moment?,
  outage_limit: Duration?,
) -> Condensed {
  claim lists_each_line_once(result, lines)

  // Whenever the shift starts, even after the log's end, it hides no breaker that's in doubt or
  // out.
  claim shows_contacts_that_agree(result, table, lines, until)
  claim shows_open_breakers(result, table, lines, from, until)

  // What the shift before left undecided is printed, as the whole log decides it.
  spec earlier = condense(table, lines, from, outage_limit)
  spec whole = condense(table, lines, until, outage_limit)
  claim hands_on_episodes(earlier, whole, result)
  claim hands_on_outages(earlier, whole, result)

  awaited = awaited_after(condense(table, lines, from, outage_limit))
  cut_to_shift(condense(table, lines, until, outage_limit), lines, from, awaited)
}
