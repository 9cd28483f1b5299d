// The proofs stop at what `condense` returns, so these read each printed report back.
import ./event_log { parse_time }
import ./testing/fixtures { north_row }
import ./testing/noise { condense_steps, noise }

fn number(text: Str) -> Int { text.to_int() else panic("{text} is a number") }

fn listed_lines(ranges: Str) -> List<Int> {
  var lines = List<Int>()
  for range in ranges.split(',') {
    (first, last) = range.cut('-')
    for line in number(first)..=number(last else first) { lines.push(line) }
  }

  lines
}

// The words of each row below a table's heading.
fn rows_of(table: Str) -> List<List<Text>> {
  table.lines()[1..].map(row => row.words().map(word => "{word}"))
}

test "the tables show each episode and each leftover" (seed: u32) {
  result = condense_steps(noise(seed, true))
  output = as_tables(result)
  (episode_text, some(leftover_text)) = output.cut_text("\n\n") else panic("there are two tables")

  rows = rows_of(episode_text)
  expect rows.size == result.episodes.size
  for index, e in result.episodes {
    [date, time, breaker, outcome, seconds, openings, closings, position, lines] =
      rows[index] else panic("a row has nine words")
    expect parse_time("{date} {time}") == e.start
    expect number(seconds.replace(".", "")) * 1ms == e.end - e.start
    expect (breaker, outcome, position) == (e.breaker, e.outcome.name, e.position.name)
    expect (number(openings), number(closings), listed_lines(lines))
      == (e.openings, e.closings, e.lines)
  }

  var leftovers = List<Leftover>()
  for row in rows_of(leftover_text) {
    reason = Reason.from_name(row[0]) else panic("a row begins with its reason")
    lines = listed_lines(row[2])
    expect number(row[1]) == lines.size
    leftovers.append(lines.map(line => Leftover { line, reason }))
  }

  expect leftovers.sorted_by(leftover => leftover.line) == result.leftovers
}

test "the JSON lines show each episode and each leftover" (seed: u32) {
  result = condense_steps(noise(seed, true))
  output = as_json_lines(result)
  records = output.lines()
  expect records.size == result.episodes.size + result.leftovers.size

  for index, e in result.episodes {
    record = json.decode<EpisodeRecord>(records[index])
    expect parse_time(record.start) == e.start and parse_time(record.end) == e.end
    expect number("{record.seconds}".replace(".", "")) * 1ms == e.end - e.start
    expect (record.breaker, record.outcome, record.position)
      == (e.breaker, e.outcome.name, e.position.name)
    expect (record.openings, record.closings, record.lines) == (e.openings, e.closings, e.lines)
  }

  for index, leftover in result.leftovers {
    record = json.decode<LeftoverRecord>(records[result.episodes.size + index])
    expect (record.line, record.reason) == (leftover.line, leftover.reason.name)
  }
}

fn length_of(seconds: Str) -> Duration { number(seconds.replace(".", "")) * 1ms }

test "both reports show each outage, and each breaker's row adds them up" (seed: u32) {
  result = condense_steps(noise(seed, true), limit: 21s)
  north = north_row(result)
  (text, json_text) = (as_tables(result), as_json_lines(result))
  [_, _, outage_text, breaker_text] = text.split_text("\n\n").list() else panic("there are four")
  rows = rows_of(outage_text)
  records = json_text.lines()[result.episodes.size + result.leftovers.size..]
  expect rows.size == north.outages.size and records.size == rows.size + 2

  var total = 0s
  for index, o in north.outages {
    r = json.decode<OutageRecord>(records[index])
    expect (r.breaker, r.kind, r.openings) == ("North", o.kind.name, o.openings)
    expect parse_time(r.start) == o.start
    expect if r.end is some(end) {
      o.has_ended and parse_time(end) == o.until
    } else {
      not o.has_ended
    }

    expect (length_of("{r.seconds}"), length_of("{r.doubt}")) == (o.until - o.start, o.doubt)
    expect rows[index].join(" ")
      == "North {r.start} {r.end else "-"} {r.kind} {r.seconds} {r.doubt} {r.openings}"
    if r.kind == "sustained" { total += length_of("{r.seconds}") - length_of("{r.doubt}") }
  }

  r = json.decode<BreakerRecord>(records[rows.size])
  expect (r.breaker, r.position, length_of("{r.seconds}")) == ("North", north.position.name, total)
  for (kind, count) in [
    ("momentary", r.momentary),
    ("sustained", r.sustained),
    ("unknown", r.unknown),
  ] {
    expect count == rows.count(row => row.has(kind))
  }

  expect rows_of(breaker_text).map(row => row.join(" ")) == [
    "North {r.position} {r.momentary} {r.sustained} {r.unknown} {r.seconds}",
    "South unknown 0 0 0 0.000",
  ]
}
