// The terms of the claims on a shift's report.
part of shift

// The line with this number can be read, and its time is before `from`.
spec fn is_old_line(lines: [List<u8>], n: Int, from: Moment) -> Bool {
  lines.get(n - 1) is some(text) and parse_line(text) is some(entry) and entry.time < from
}

spec fn has_old_line(lines: [List<u8>], from: Moment) -> Bool {
  any n in 1..=lines.size { is_old_line(lines, n, from) }
}

// `kept` is that episode, though it may list fewer lines.
spec fn is_rest_of(kept: Episode, episode: Episode) -> Bool {
  Episode { ..kept, lines: episode.lines } == episode
    and every line in kept.lines { episode.lines.has(line) }
}

// `kept` is that breaker's row, less just the outages that ended before `from` and aren't awaited.
spec fn has_later_outages(
  kept: BreakerOutages,
  row: BreakerOutages,
  from: Moment,
  awaited: Awaited,
) -> Bool {
  (kept.name, kept.position) == (row.name, row.position)
    and (not are_apart(row.outages) or are_apart(kept.outages))
    and every outage: Outage {
      is_over =
        outage.has_ended and outage.until < from and not awaited.has_outage(row.name, outage)
      kept.outages.has(outage) == (row.outages.has(outage) and not is_over)
    }
}

// `awaited` has each episode that's unfinished in the report, and each outage that has no end.
spec fn is_left_by(awaited: Awaited, report: Condensed) -> Bool {
  (every episode in report.episodes {
    episode.outcome != :unfinished or awaited.has_episode(episode)
  })
    and if report.breakers is some(rows) {
      every row in rows {
        every outage in row.outages { outage.has_ended or awaited.has_outage(row.name, outage) }
      }
    }
}
