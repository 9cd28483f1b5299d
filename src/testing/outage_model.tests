// A slow model of North's outages, written from the rules that README.md gives for them.
import ../outages { Outage, OutageKind }
import ./fixtures { at }
import ./movement_model { Move, moves_in, news_in, position_at }
import ./noise { Step }

fn doubt_in(own: [Move], start: Moment) -> Duration {
  var doubt = 0s
  for index, move in own {
    if move.is_operation and move.end - move.start <= 100ms { continue }
    reaches_back = move.first_mark == "STATUS" or move.before == :closed
    doubt += move.end - if reaches_back { own.get(index - 1)?.end else start } else { move.start }
  }

  doubt
}

// The outage that starts then, and how many of the movements from then on are its own.
fn outage_from(
  start: Moment,
  moves: [Move],
  is_planned: Bool,
  log_end: Moment,
  limit: Duration,
) -> (Outage, Int) {
  ending = moves.find_where(move => {
    stays_closed =
      move.end + 1m <= log_end and not moves.any(m => move.end < m.start <= move.end + 1m)
    move.after == :closed and (is_planned or stays_closed)
  })

  own = if ending is some(last) { moves[..last + 1] } else { moves }
  until = if own.last() is some(last) and last.after == :closed { last.end } else { log_end }
  openings = own.filter(move => move.is_operation and move.after == :open)
  (doubt, has_ended) = (doubt_in(own, start), ending is not none)
  kind: OutageKind = if is_planned {
    :planned
  } else if until - start - doubt > limit {
    :sustained
  } else if openings.first()?.start == start and has_ended and until - start <= limit {
    :momentary
  } else {
    :unknown
  }

  (Outage { start, until, has_ended, kind, doubt, openings: openings.size }, own.size)
}

// `planned` has the start of each planned_open episode.
pub fn model_outages(steps: [Step], planned: [Moment], limit: Duration) -> List<Outage> {
  first = news_in(steps).first() else return []
  log_end = at(steps[steps.size - 1].ms)
  moves = moves_in(steps, log_end)

  var outages = List<Outage>(), done = 0
  if position_at(steps, at(-1)) == :open {
    (outage, count) = outage_from(at(first.ms), moves, false, log_end, limit)
    outages.push(outage)
    done = count
  }

  while moves[done..].find_where(move => move.after == :open) is some(skipped) {
    rest = moves[done + skipped..]
    (outage, count) = outage_from(rest[0].start, rest, planned.has(rest[0].start), log_end, limit)
    outages.push(outage)
    done += skipped + count
  }

  outages
}
