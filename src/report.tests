// The proofs stop at what `condense` returns, so these read each printed report back.
import ./event_log { parse_time }
import ./storms { condense_steps, noise }

fn number(text: Str) -> Int { text.to_int() else panic("{text} is a number") }

fn listed_lines(ranges: Str) -> List<Int> {
  var lines = List<Int>()
  for range in ranges.split(',') {
    (first, last) = range.cut('-')
    for line in number(first)..=number(last else first) { lines.push(line) }
  }

  lines
}

// The words of each row below a table's heading.
fn rows_of(table: Str) -> List<List<Text>> {
  table.lines()[1..].map(row => row.words().map(word => "{word}"))
}

test "the tables show each episode and each leftover" (seed: u32) {
  result = condense_steps(noise(seed, true))
  output = as_tables(result)
  (episode_text, some(leftover_text)) = output.cut_text("\n\n") else panic("there are two tables")

  rows = rows_of(episode_text)
  expect rows.size == result.episodes.size
  for index, e in result.episodes {
    [date, time, breaker, outcome, seconds, openings, closings, position, lines] =
      rows[index] else panic("a row has nine words")
    expect parse_time("{date} {time}") == e.start
    expect number(seconds.replace(".", "")) * 1ms == e.end - e.start
    expect (breaker, outcome, position) == (e.breaker, e.outcome.name, e.position.name)
    expect (number(openings), number(closings), listed_lines(lines))
      == (e.openings, e.closings, e.lines)
  }

  var leftovers = List<Leftover>()
  for row in rows_of(leftover_text) {
    reason = Reason.from_name(row[0]) else panic("a row begins with its reason")
    lines = listed_lines(row[2])
    expect number(row[1]) == lines.size
    leftovers.append(lines.map(line => Leftover { line, reason }))
  }

  expect leftovers.sorted_by(leftover => leftover.line) == result.leftovers
}

test "the JSON lines show each episode and each leftover" (seed: u32) {
  result = condense_steps(noise(seed, true))
  output = as_json_lines(result)
  records = output.lines()
  expect records.size == result.episodes.size + result.leftovers.size

  for index, e in result.episodes {
    record = json.decode<EpisodeRecord>(records[index])
    expect parse_time(record.start) == e.start and parse_time(record.end) == e.end
    expect number("{record.seconds}".replace(".", "")) * 1ms == e.end - e.start
    expect (record.breaker, record.outcome, record.position)
      == (e.breaker, e.outcome.name, e.position.name)
    expect (record.openings, record.closings, record.lines) == (e.openings, e.closings, e.lines)
  }

  for index, leftover in result.leftovers {
    record = json.decode<LeftoverRecord>(records[result.episodes.size + index])
    expect (record.line, record.reason) == (leftover.line, leftover.reason.name)
  }
}
