// Generated logs. Some are written from a story whose outcomes are known, and some are noise, of
// which the rules still have to hold.
import random
import ./episodes { Outcome }
import ./testing/fixtures { at, condensed, log_of, table_text }
import ./testing/movement_model { news_in, operations_in, position_at, rested, state_at }
import ./testing/noise { Step, condense_steps, log_of_steps, noise }

type Attempts = Int where 1 <= it <= 4

// Ways for a contact to put the position in doubt, while the breaker stays where it is.
type Doubt = bad_line | stale_status | sticks

// Each of these begins and ends with North closed.
type Incident =
  | passing_fault(Attempts, Doubt?)
  | lasting_fault(Attempts, Doubt?)
  | interrupted_fault(Attempts, while_open: Bool)
  | maintenance
  | loose_contact(is_a: Bool)
  | stuck_contact
  | reconnection

// An episode's outcome, openings, closings and duration.
type Verdict = (Outcome, Int, Int, Duration)

type Story { rng: random.Rng, now: Int = 0, script: Text = "", verdicts: List<Verdict> = [] }

// Writes a line after a pause of `least` to `most` milliseconds.
fn Story.write(edit self, least: Int, most: Int, line: Str) {
  @now += least + @rng.below(most - least + 1)
  @script.add("{@now} {line};")
}

// Moves the breaker after such a pause, perhaps with a bounce, and returns when it began to move.
fn Story.operate(edit self, least: Int, most: Int, is_opening: Bool) -> Int {
  (breaks, makes) = if is_opening { ("A", "B") } else { ("B", "A") }
  @write(least, most, "{breaks} OFF")
  start = @now
  @write(0, 80, "{makes} ON")
  if @rng.below(2) == 0 {
    @write(1, 9, "{makes} OFF")
    @write(1, 9, "{makes} ON")
  }

  start
}

fn Story.conclude(edit self, outcome: Outcome, openings: Int, closings: Int, start: Int) {
  @verdicts.push((outcome, openings, closings, Duration.from_ms(@now - start)))
}

// An operator gives a command after a pause, by default one that outlasts the wait to reclose.
fn Story.switch(edit self, is_opening: Bool, least: Int = 21_000, most: Int = 90_000) {
  command = if is_opening { "OPEN" } else { "CLOSE" }
  @write(least, most, "{command} ON")
  start = @operate(0, 2000, is_opening)
  outcome: Outcome = if is_opening { :planned_open } else { :planned_close }
  @conclude(outcome, Int(is_opening), Int(not is_opening), start)
  @write(1, 500, "{command} OFF")
}

// Returns when the doubt began.
fn Story.cast_doubt(edit self, doubt: Doubt, is_open: Bool) -> Int {
  contact = if @rng.below(2) == 0 { "A" } else { "B" }
  (away, back) = if (contact == "B") == is_open { ("OFF", "ON") } else { ("ON", "OFF") }
  (mark, least) = match doubt {
    :bad_line => ("BAD", 1)
    :stale_status => ("STATUS", 1)
    :sticks => ("GOOD", 1001)
  }

  @write(10, 20_000, "{contact} {away} {mark}")
  start = @now
  @write(least, if @rng.below(2) == 0 { least + 99 } else { 50_000 }, "{contact} {back}")
  start
}

fn Story.fault(edit self, attempts: Int, lasts: Bool, doubt: Doubt?) {
  operations = 2 * attempts + Int(lasts)
  doubt_after = 1 + @rng.below(operations)
  start = @operate(1, 1000, true)
  for done in 1..=operations {
    is_open = done % 2 == 1
    var wait = if is_open { 20_000 } else { 60_000 }
    if done == doubt_after and doubt is some(kind) {
      began = @cast_doubt(kind, is_open)
      if not is_open { wait -= @now - began }
    }

    if done < operations { _ = @operate(10, wait, not is_open) }
  }

  outcome: Outcome = if doubt is not none { :unknown } else if lasts { :lockout } else { :reclosed }
  @conclude(outcome, attempts + Int(lasts), attempts, start)
}

// An operator closes the breaker in place of its last attempt, or opens it just after that attempt.
fn Story.interrupted_fault(edit self, attempts: Int, while_open: Bool) {
  closings = attempts - Int(while_open)
  start = @operate(1, 1000, true)
  for done in 1..attempts + closings { _ = @operate(10, 20_000, done % 2 == 0) }
  @conclude(:interrupted, attempts, closings, start)

  if not while_open { @switch(true, 10, 58_000) }
  @switch(false, 10, 18_000)
}

fn Story.tell(edit self, incident: Incident) {
  @now += 61_000
  match incident {
    :passing_fault(attempts, doubt) => @fault(attempts, false, doubt)
    :lasting_fault(attempts, doubt) => {
      @fault(attempts, true, doubt)
      @switch(false)
    }
    :interrupted_fault(attempts, while_open) => @interrupted_fault(attempts, while_open)
    :maintenance => {
      @switch(true)
      @switch(false)
    }
    :loose_contact(is_a) => {
      (away, back) = if is_a { ("A OFF", "A ON") } else { ("B ON", "B OFF") }
      start = @now
      @write(0, 0, away)
      for change in 1..6 + 2 * @rng.below(20) {
        @write(
          1,
          if @rng.below(2) == 0 { 12 } else { 1000 },
          if change % 2 == 1 { back } else { away },
        )
      }

      @conclude(:chatter, 0, 0, start)
    }
    :stuck_contact => {
      start = @now
      @write(0, 0, "A OFF")
      @write(101, 900_000, "A ON")
      @conclude(:unknown, 0, 0, start)
    }
    :reconnection => for line in ["A ON STATUS", "B OFF STATUS", "A ON", "B OFF"] {
      @write(0, 50, line)
    }
  }
}

test "a storm's story is told back" (incidents: List<Incident>, seed: u32) {
  var story = Story { rng: random.new(seed), script: "0 A ON STATUS; 0 B OFF STATUS;" }
  for incident in incidents { story.tell(incident) }

  result = condensed(log_of(story.script), at(story.now + 60_000))
  expect result.episodes.map(e => (e.outcome, e.openings, e.closings, e.end - e.start))
    == story.verdicts
}

test "every line is accounted for once" (seed: u32) {
  steps = noise(seed, true)
  result = condense_steps(steps)
  lines = result.episodes.flat_map(e => e.lines) + result.leftovers.map(leftover => leftover.line)
  expect lines.sorted() == List.filled_by(steps.size, index => index + 1)
}

test "replaying the log from any line changes no episode" (seed: u32, skip: u8, as_status: Bool) {
  steps = noise(seed, true)
  replay = steps[Int(skip) % (steps.size + 1)..].map(step => if as_status and step.mark == "GOOD" {
    Step { ..step, mark: "STATUS" }
  } else {
    step
  })

  expect condense_steps(steps + replay).episodes == condense_steps(steps).episodes
}

test "an outage of a command's contact changes no episode" (seed: u32, is_marked: Bool) {
  // At each line of A or B, both command contacts go bad, and are then repeated as they were.
  steps = noise(seed, false)
  var outages = List<Step>()
  for index, step in steps {
    if step.contact is "OPEN" | "CLOSE" { continue }
    for contact in ["OPEN", "CLOSE"] {
      own = steps[..index].filter(s => s.contact == contact)
      last = own.last_where(s => s.is_on or s.mark != "BAD") else continue
      outages.push(Step { ..last, ms: step.ms, mark: "BAD" })
      outages.push(Step { ..last, ms: step.ms, mark: if is_marked { "STATUS" } else { "GOOD" } })
    }
  }

  expect condense_steps(steps + outages).episodes == condense_steps(steps).episodes
}

test "a line that only repeats a command's state makes no switching planned" (seed: u32) {
  // Many lines are bad, and at each line of A or B, both command contacts repeat their last state.
  var rng = random.new(seed), steps = List<Step>(), repeats = List<Step>()
  for step in noise(seed, false) {
    is_command = step.contact is "OPEN" | "CLOSE"
    steps.push(if is_command and rng.below(2) == 0 { Step { ..step, mark: "BAD" } } else { step })
    if is_command { continue }
    for contact in ["OPEN", "CLOSE"] {
      last = steps.last_where(s => s.contact == contact) else continue
      if last.is_on { repeats.push(Step { ..last, ms: step.ms, mark: "GOOD" }) }
    }
  }

  expect condense_steps(steps + repeats).episodes == condense_steps(steps).episodes
}

test "status lines alone make no operation" (seed: u32) {
  steps = noise(seed, true).map(step => Step { ..step, mark: "STATUS" })
  expect condense_steps(steps).episodes.all(e => e.openings + e.closings == 0)
}

test "one contact alone makes no operation" (seed: u32, other_is_on: Bool) {
  other = Step { ms: 0, contact: "B", is_on: other_is_on, mark: "STATUS" }
  steps = noise(seed, true).filter(step => step.contact != "B")
  expect condense_steps([other] + steps).episodes.all(e => e.openings + e.closings == 0)
}

test "the order in which lines arrive changes no verdict" (seed: u32) {
  steps = noise(seed, false)
  var shuffled = copy steps, rng = random.new(seed)
  rng.shuffle(edit shuffled)
  expect condense_steps(shuffled).episodes.map(e => (e.start, e.end, e.outcome, e.position))
    == condense_steps(steps).episodes.map(e => (e.start, e.end, e.outcome, e.position))
}

test "an episode's position is what the contacts say at its end" (seed: u32) {
  steps = noise(seed, true)
  for episode in condense_steps(steps).episodes {
    match position_at(steps, episode.end) {
      some(position) => expect episode.position == position
      none => expect episode.position is :moving | :unknown
    }
  }
}

test "a log that ends with the contacts agreeing says so" (seed: u32) {
  steps = noise(seed, true)
  end = at((steps.last() else return).ms)
  if state_at(steps, "A", end) is some(a) and state_at(steps, "B", end) == a {
    expect condense_steps(steps).episodes
      .any(e => e.end == end and e.position is :moving | :unknown)
  }
}

test "each operation is counted once, in the episode that it falls in" (seed: u32, has_ties: Bool) {
  // A status line with the time of a good one may be its copy, which operations_in can't tell.
  steps = noise(seed, has_ties).map(step => if has_ties and step.mark == "STATUS" {
    Step { ..step, mark: "GOOD" }
  } else {
    step
  })

  operations = operations_in(steps)
  counted = condense_steps(steps).episodes.filter(e => e.openings + e.closings > 0)

  expect counted.sum(e => e.openings + e.closings) == operations.size
  for episode in counted {
    own = operations.filter(((time, _)) => episode.start <= time <= episode.end)
    expect episode.openings == own.count(((_, position)) => position == :open)
    expect episode.closings == own.count(((_, position)) => position == :closed)
  }
}

test "contacts that agree for longer than the travel time are never passed over" (seed: u32) {
  steps = noise(seed, true)
  (news, episodes) = (news_in(steps), condense_steps(steps).episodes)
  for index, step in news {
    (from, to) = (at(step.ms), at((news.get(index + 1) else steps[steps.size - 1]).ms))
    if to - from > 100ms
        and state_at(steps, "A", from) is some(a)
        and state_at(steps, "B", from) == a {
      expect episodes.any(
        e => e.start <= from and to <= e.end and e.outcome is :unknown | :chatter | :unseen_change
      )
    }
  }
}

test "an episode lasts from its first change to its last, or to the log's end" (seed: u32) {
  steps = noise(seed, true)
  for episode in condense_steps(steps).episodes {
    changes = episode.lines.map(line => steps[line - 1]).filter(step => step.contact is "A" | "B")
    expect episode.start == at(changes[0].ms)

    last = at(changes[changes.size - 1].ms)
    both_heard = ["A", "B"].all(contact => state_at(steps, contact, last) is not none)
    if episode.position is :open | :closed {
      expect episode.end == last
    } else if both_heard {
      expect episode.end == at(steps[steps.size - 1].ms)
    } else {
      expect episode.end == last or episode.end == at(steps[steps.size - 1].ms)
    }
  }
}

test "a reclosure stayed closed, and a lockout stayed open" (seed: u32) {
  // Few reclosures get past the noise's bad lines and commands, so it's also tried without them.
  drawn = noise(seed, true)
  trusted =
    drawn.filter(step => step.contact is "A" | "B").map(step => Step { ..step, mark: "GOOD" })
  steps = each(drawn, trusted)
  for episode in condense_steps(steps).episodes {
    if episode.outcome == :reclosed { expect not rested(steps, :open, episode.end, 1m) }
    if episode.outcome is :lockout | :no_reclose {
      expect not rested(steps, :closed, episode.end, 20s)
    }
  }
}

test "a closing that may have been an automatic attempt is never called anything else" (seed: u32) {
  // With no commands, only a whole wait spent open and trusted rules an attempt out.
  steps = noise(seed, false).filter(step => step.contact is "A" | "B")
  for episode in condense_steps(steps).episodes.filter(e => e.outcome == :closed) {
    since = episode.start - 20s
    expect not rested(steps, :closed, since, 20s)
    expect not steps.any(step => step.mark == "BAD" and since <= at(step.ms) <= episode.start)
  }
}

// These reach from below North's time to settle to above its travel time.
type GapMs = Int where 0 <= it <= 200
type ChatterChanges = Int where 2 <= it <= 8

test "chatter is told by the table's own limits" (seed: u32, gap: GapMs, least: ChatterChanges) {
  var rng = random.new(seed), steps = List<Step>(), ms = 1000
  for change in 0..40 {
    ms += max(1, [5, gap / 2, gap, gap + 1, 100][rng.below(5)])
    steps.push(Step { ms, contact: "A", is_on: change % 2 == 1, mark: "GOOD" })
  }

  steps.push(Step { ms: 0, contact: "B", is_on: false, mark: "STATUS" })
  for episode in condense_steps(steps, table_text.replace("1s,6", "{gap}ms,{least}")).episodes {
    times = episode.lines.map(line => steps[line - 1].ms)
    waits = List.filled_by(times.size - 1, i => times[i + 1] - times[i])
    has_burst = waits.split_where(wait => wait > gap).any(burst => burst.size + 1 >= least)
    if waits.any(wait => wait > max(gap, 100)) {
      expect episode.outcome == :unknown  // The contact stuck, for longer than the travel time too.
    } else {
      expect (episode.outcome == :chatter) == has_burst
    }
  }
}

// Each contact blinks up to four times, in any rhythm, for less than `settle_ms` each time. It's
// all over within 12 times that.
fn blinks_at_rest(edit rng: random.Rng, start: Int, is_open: Bool, settle_ms: Int) -> List<Step> {
  var blinks = List<Step>()
  for (contact, rests_on) in [("A", not is_open), ("B", is_open)] {
    var ms = start
    for _ in 0..rng.below(5) {
      ms += rng.below(2 * settle_ms)
      blinks.push(Step { ms, contact, is_on: not rests_on, mark: "GOOD" })
      ms += rng.below(settle_ms)
      blinks.push(Step { ms, contact, is_on: rests_on, mark: "GOOD" })
    }
  }

  blinks
}

test "blinks on a breaker that's at rest change no verdict and no outage" (seed: u32) {
  // In the second table, a position takes longer to settle than a flicker may otherwise pause.
  (table, settle_ms) = each(
    (table_text, 10),
    (table_text.replace("10ms,100ms,20s,1m,2s,1s", "60ms,40ms,20s,1m,2s,20ms"), 60),
  )
  steps = [("A", true), ("B", false)].map(((contact, is_on)) => {
    Step { ms: -1000, contact, is_on, mark: "STATUS" }
  }) + noise(seed, true)

  (news, end_ms) = (news_in(steps), steps[steps.size - 1].ms + 90_000)

  var rng = random.new(seed), blinks = List<Step>()
  for index, step in news {
    position = position_at(steps, at(step.ms)) else continue
    room = (news.get(index + 1)?.ms else end_ms) - step.ms - 14 * settle_ms
    if room <= 0 { continue }
    start = step.ms + settle_ms + rng.below(room)
    blinks.append(blinks_at_rest(edit rng, start, position == :open, settle_ms))
  }

  [quiet, shaken] = [steps, steps + blinks].map(lines => {
    result = condensed(log_of_steps(lines), at(end_ms), table, 5m)
    verdicts =
      result.episodes.filter(e => e.openings + e.closings > 0 or e.outcome == :unseen_change)
    (verdicts, result.breakers)
  }) else panic("there are two logs")

  expect shaken == quiet
}
