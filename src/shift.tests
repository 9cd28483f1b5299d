import random
import ./episodes { Outcome }
import ./leftovers { Reason }
import ./outages { OutageKind }
import ./testing/fixtures {
  at, blinks, closes, condensed, log_of, north_row, opens, outline, table_text,
}
import ./testing/movement_model { position_at, state_at }
import ./testing/noise { Step, log_of_steps, noise }

fn shift_of(log: [Text], from_ms: Int, until: Moment?) -> Condensed {
  condense_shift(Table.parse(table_text), log.map(line => copy line.bytes), at(from_ms), until, 5m)
}

fn shift(script: Str, from_ms: Int, until: Moment? = at(900_000)) -> Condensed {
  shift_of(log_of(script), from_ms, until)
}

fn lines_left(result: Condensed, reason: Reason) -> List<Int> {
  result.leftovers.filter(leftover => leftover.reason == reason).map(leftover => leftover.line)
}

test "an episode is left out only if its last change is before the shift" {
  script = opens(0) + closes(500)
  expect outline(shift(script, 0)) == [(:reclosed, [1, 2, 3, 4])]
  expect outline(shift(script, 540)) == [(:reclosed, [4])]
  expect outline(shift(script, 541)) == [(:reclosed, [])]
  expect lines_left(shift(script, 541), :before_start) == [1, 2, 3, 4]

  // This one has no verdict to wait for.
  expect outline(shift(closes(500), 540)) == [(:closed, [2])]
  expect outline(shift(closes(500), 541)) == []
}

test "a lockout that the handover falls in keeps its start, its verdict and its counts" {
  result = shift(opens(0) + closes(500) + opens(600), 590)
  expect result.episodes.map(e => (e.start, e.outcome, e.openings, e.closings, e.lines))
    == [(at(0), Outcome.lockout, 2, 1, [5, 6])]
  expect lines_left(result, :before_start) == [1, 2, 3, 4]
}

test "a command just before the shift still makes its switching planned" {
  result = shift("900 OPEN ON; {opens(1000)}", 1000)
  expect outline(result) == [(:planned_open, [2, 3])]
  expect lines_left(result, :before_start) == [1]
}

test "lines that repeat old ones are no operation, and no command" {
  result = shift("{opens(0)} 50 CLOSE ON; {opens(90_000)} 91000 CLOSE ON; {closes(91_100)}", 60_000)
  expect outline(result) == [(:closed, [7, 8])]
  expect lines_left(result, :repeat) == [4, 5, 6]
}

test "contacts that have agreed since before the shift are still reported" {
  script = "0 A ON STATUS; 0 B OFF STATUS; 1000 A OFF; 5000 OTHER ON"
  result = shift(script, each(1001, 5000, 5001), each(none, at(900_000)))
  expect outline(result) == [(:unknown, [])]
  expect lines_left(result, :before_start).has(3)
}

test "what a lone contact did before the shift is left out, though the position is unknown" {
  expect outline(shift("0 A OFF; 500 A ON; 5000 OTHER ON", 6000, none)) == []
  expect outline(shift(blinks(0), 6000, none)) == []
}

test "a start after the last line doesn't move the log's end" {
  expect shift(opens(0), 99_000, none).log_end == at(40)
}

test "an outage is left out only if it ended before the shift" {
  script = opens(0) + closes(500)
  expect north_row(shift(script, each(540, 541, 60_539))).count(:momentary) == 1
  expect north_row(shift(script, 60_540)) == BreakerOutages { name: "North", position: :closed }

  // A planned one has no reclaim time to wait for.
  work = "0 OPEN ON; {script}"
  expect north_row(shift(work, 540)).count(:planned) == 1
  expect north_row(shift(work, 541)).outages == []
}

test "an outage that the shift inherits keeps its start, its kind and its length" {
  result = north_row(shift(opens(0) + closes(400_000), 399_000))
  expect result.outages.map(o => (o.start, o.kind)) == [(at(0), OutageKind.sustained)]
  expect result.sustained_time() == 400_040ms
}

test "a breaker that's still out is reported, though the shift has no line at all" {
  result = shift(opens(0) + closes(500) + opens(600), 800_000, each(none, at(900_000)))
  expect result.episodes == []
  expect north_row(result).position == :open
  expect north_row(result).outages.map(o => (o.start, o.has_ended)) == [(at(0), false)]
}

test "an outage isn't left out until its reclaim time is up" {
  script = opens(0) + closes(500)
  expect north_row(shift(script, 60_000, at(60_539))).count(:unknown) == 1
  expect north_row(shift(script, 60_000, at(60_540))).count(:momentary) == 1
  expect north_row(shift(script, 60_540, at(60_540))).outages == []
}

test "a verdict that's awaited at the handover is in the next shift's report" {
  (script, due_ms, verdict) = each(
    (opens(0), 20_040, Outcome.no_reclose),
    (opens(0) + closes(500), 60_540, Outcome.reclosed),
    (opens(0) + closes(500) + opens(600), 20_640, Outcome.lockout),
  )
  expect outline(shift(script, due_ms - 1)) == [(verdict, [])]
  expect outline(shift(script, due_ms)) == []
}

test "a flicker across the handover keeps a verdict awaited, though its wait has run out" {
  result = shift(opens(0) + closes(500) + blinks(60_530), 60_550)
  expect outline(result) == [(:reclosed, []), (:flicker, [6])]
  expect north_row(result).count(:momentary) == 1
}

// The shift starts at one of the noise's lines, or a millisecond to either side.
fn handover(steps: [Step], pick: u8) -> Int {
  (steps.get(Int(pick) % (steps.size + 1))?.ms else 0) + each(-1, 0, 1)
}

test "a shift has what the whole report has from then on, and what's awaited" (
  seed: u32,
  pick: u8,
) {
  var steps = noise(seed, true), rng = random.new(seed)
  rng.shuffle(edit steps[..steps.size / 2])
  (log, from) = (log_of_steps(steps), handover(steps, pick))
  until = at(from + each(0, 30_000, 9_000_000))
  (whole, result) = (condensed(log, until, outage_limit: 5m), shift_of(log, from, until))
  earlier = condensed(log, at(from), outage_limit: 5m)

  unfinished = earlier.episodes.filter(e => e.outcome == :unfinished).flat_map(e => e.lines)
  expect result.episodes
    == whole.episodes
      .filter(e => e.end >= at(from) or e.lines.any(line => unfinished.has(line)))
      .map(e => Episode { ..e, lines: e.lines.filter(line => steps[line - 1].ms >= from) })

  var leftovers = List<Leftover>()
  for index, step in steps {
    if step.ms < from {
      leftovers.push(Leftover { line: index + 1, reason: :before_start })
    } else {
      leftovers.append(whole.leftovers.filter(leftover => leftover.line == index + 1))
    }
  }

  expect result.leftovers == leftovers

  over = north_row(earlier).outages.count(o => o.has_ended and o.until < at(from))
  expect north_row(result).outages == north_row(whole).outages[over..]
}

test "what one shift leaves undecided, the next one prints" (seed: u32, pick: u8) {
  steps = noise(seed, true)
  (log, from) = (log_of_steps(steps), handover(steps, pick) + each(0, 20_000, 60_000))
  until = each(none, at(from + 9_000_000))
  earlier = condensed(log, at(from), outage_limit: 5m)
  (whole, result) = (condensed(log, until, outage_limit: 5m), shift_of(log, from, until))

  // Whatever became of its lines is printed, even if they went to several episodes.
  for line in earlier.episodes.filter(e => e.outcome == :unfinished).flat_map(e => e.lines) {
    decided = whole.episodes.first_where(e => e.lines.has(line)) else panic("it's no leftover")
    expect result.episodes.any(kept => Episode { ..kept, lines: decided.lines } == decided)
  }

  for undecided in north_row(earlier).outages.filter(o => not o.has_ended) {
    since = north_row(whole).outages.filter(o => o.until >= undecided.start)
    expect since.all(outage => north_row(result).outages.has(outage))
  }
}

test "a handover loses no line, and hides no breaker that's out or in doubt" (seed: u32, pick: u8) {
  steps = noise(seed, true)
  from = each(handover(steps, pick), 9_000_000)
  result = shift_of(log_of_steps(steps), from, none)
  lines = result.episodes.flat_map(e => e.lines) + result.leftovers.map(leftover => leftover.line)
  expect lines.sorted() == List.filled_by(steps.size, index => index + 1)

  end = at((steps.last() else return).ms)
  if position_at(steps, end) == :open { expect north_row(result).outages.last()?.until == end }
  if state_at(steps, "A", end) is some(a) and state_at(steps, "B", end) == a {
    expect result.episodes.any(e => e.end == end and e.position is :moving | :unknown)
  }
}

test "a start at or before the earliest line changes nothing" (seed: u32) {
  steps = noise(seed, true)
  log = log_of_steps(steps) + ["", "LINK RESTORED"]
  from = (steps.first()?.ms else 0) - each(0, 1)
  expect shift_of(log, from, none) == condensed(log, outage_limit: 5m)
}
