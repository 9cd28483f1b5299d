// Writes out a condensed log.
import json { Json }
import unicode
import ./condense { Condensed }
import ./episodes { Episode }
import ./event_log { format_time }
import ./leftovers { Leftover, Reason }
import ./outages { BreakerOutages, Outage }

type Seconds = Decimal(3)

fn in_seconds(length: Duration) -> Seconds { Seconds.units(length.ms()) }

fn duration(episode: Episode) -> Seconds { in_seconds(episode.end - episode.start) }

// Writes rising line numbers as "1-4,9".
fn line_ranges(lines: [Int]) -> Text {
  if lines.is_empty() { return "-" }

  var ranges = List<Text>(), first = 0
  for at, line in lines {
    if lines.get(at + 1) == line + 1 { continue }
    ranges.push(if first == at { "{line}" } else { "{lines[first]}-{line}" })
    first = at + 1
  }

  ranges.join(",")
}

fn episode_table(episodes: [Episode]) -> Text {
  if episodes.is_empty() { return "No episodes.\n" }

  var rows: List<List<Text>> = [
    ["START", "BREAKER", "OUTCOME", "SECONDS", "OPENINGS", "CLOSINGS", "POSITION", "LINES"],
  ]
  for episode in episodes {
    rows.push([
      format_time(episode.start),
      episode.breaker,
      episode.outcome.name,
      "{duration(episode)}",
      "{episode.openings}",
      "{episode.closings}",
      episode.position.name,
      line_ranges(episode.lines),
    ])
  }

  unicode.format_table(rows, [:left, :left, :left, :right, :right, :right])
}

fn leftover_table(leftovers: [Leftover]) -> Text {
  if leftovers.is_empty() { return "No leftovers.\n" }

  var rows: List<List<Text>> = [["LEFTOVER", "COUNT", "LINES"]]
  for reason in Reason.all {
    lines = leftovers.filter(leftover => leftover.reason == reason).map(leftover => leftover.line)
    if not lines.is_empty() { rows.push([reason.name, "{lines.size}", line_ranges(lines)]) }
  }

  unicode.format_table(rows, [:left, :right])
}

// Each outage with its breaker's name, in order of start and then in the table's order.
fn outages_by_start(breakers: [BreakerOutages]) -> List<(Str, Outage)> {
  var outages = List<(Str, Outage)>()
  for breaker in breakers {
    for outage in breaker.outages { outages.push((breaker.name, outage)) }
  }

  outages.sort_by(((_, outage)) => outage.start)
  outages
}

fn end_time(outage: Outage) -> Text? {
  if outage.has_ended { format_time(outage.until) } else { none }
}

fn outage_table(breakers: [BreakerOutages]) -> Text {
  outages = outages_by_start(breakers)
  if outages.is_empty() { return "No outages.\n" }

  var rows: List<List<Text>> = [["BREAKER", "START", "END", "KIND", "SECONDS", "DOUBT", "OPENINGS"]]
  for (name, outage) in outages {
    rows.push([
      name,
      format_time(outage.start),
      end_time(outage) else "-",
      outage.kind.name,
      "{in_seconds(outage.length())}",
      "{in_seconds(outage.doubt)}",
      "{outage.openings}",
    ])
  }

  unicode.format_table(rows, [:left, :left, :left, :left, :right, :right, :right])
}

fn breaker_table(breakers: [BreakerOutages]) -> Text {
  if breakers.is_empty() { return "No breakers.\n" }

  var rows: List<List<Text>> = [
    ["BREAKER", "POSITION", "MOMENTARY", "SUSTAINED", "UNKNOWN", "SECONDS"],
  ]
  for breaker in breakers {
    rows.push([
      breaker.name,
      breaker.position.name,
      "{breaker.count(:momentary)}",
      "{breaker.count(:sustained)}",
      "{breaker.count(:unknown)}",
      "{in_seconds(breaker.sustained_time())}",
    ])
  }

  unicode.format_table(rows, [:left, :left, :right, :right, :right, :right])
}

pub fn as_tables(condensed: Condensed) -> Text {
  var output = "{episode_table(condensed.episodes)}\n{leftover_table(condensed.leftovers)}"
  if condensed.breakers is some(breakers) {
    output.add("\n{outage_table(breakers)}\n{breaker_table(breakers)}")
  }

  output
}

data EpisodeRecord is Json {
  record: Text = "episode",
  breaker: Text,
  start: Text,
  end: Text,
  seconds: Seconds,
  outcome: Text,
  position: Text,
  openings: Int,
  closings: Int,
  lines: List<Int>,
}

data LeftoverRecord is Json { record: Text = "leftover", line: Int, reason: Text }

data OutageRecord {
  record: Text = "outage",
  breaker: Text,
  start: Text,
  end: Text?,
  kind: Text,
  seconds: Seconds,
  doubt: Seconds,
  openings: Int,
}

OutageRecord is Json { writes_null = true }

data BreakerRecord is Json {
  record: Text = "breaker",
  breaker: Text,
  position: Text,
  momentary: Int,
  sustained: Int,
  unknown: Int,
  seconds: Seconds,
}

fn add_outage_records(breakers: [BreakerOutages], edit output: Text) {
  for (name, outage) in outages_by_start(breakers) {
    record = OutageRecord {
      breaker: name,
      start: format_time(outage.start),
      end: end_time(outage),
      kind: outage.kind.name,
      seconds: in_seconds(outage.length()),
      doubt: in_seconds(outage.doubt),
      openings: outage.openings,
    }

    output.add("{json.encode(record)}\n")
  }

  for breaker in breakers {
    record = BreakerRecord {
      breaker: breaker.name,
      position: breaker.position.name,
      momentary: breaker.count(:momentary),
      sustained: breaker.count(:sustained),
      unknown: breaker.count(:unknown),
      seconds: in_seconds(breaker.sustained_time()),
    }

    output.add("{json.encode(record)}\n")
  }
}

// One JSON object on each line: the episodes, the leftovers, and then any outages and breakers.
pub fn as_json_lines(condensed: Condensed) -> Text {
  var output = ""
  for episode in condensed.episodes {
    record = EpisodeRecord {
      breaker: episode.breaker,
      start: format_time(episode.start),
      end: format_time(episode.end),
      seconds: duration(episode),
      outcome: episode.outcome.name,
      position: episode.position.name,
      openings: episode.openings,
      closings: episode.closings,
      lines: episode.lines,
    }

    output.add("{json.encode(record)}\n")
  }

  for leftover in condensed.leftovers {
    record = LeftoverRecord { line: leftover.line, reason: leftover.reason.name }
    output.add("{json.encode(record)}\n")
  }

  if condensed.breakers is some(breakers) { add_outage_records(breakers, edit output) }
  output
}

test line_ranges {
  []                 => "-"
  [7]                => "7"
  [1, 2, 3, 4, 9]    => "1-4,9"
  [1, 3, 5, 6, 8, 9] => "1,3,5-6,8-9"
}
