// Storms that are generated from a story, so that the outcome of each episode is known.
import random
import ./episodes { Outcome }
import ./testing/fixtures { at, condensed, log_of }

type Attempts = Int where 1 <= it <= 4

// Ways for a contact to put the position in doubt, while the breaker stays where it is.
type Doubt = bad_line | stale_status | sticks

// Each of these begins and ends with North closed.
type Incident =
  | passing_fault(Attempts, Doubt?)
  | lasting_fault(Attempts, Doubt?)
  | interrupted_fault(Attempts, while_open: Bool)
  | maintenance
  | loose_contact(is_a: Bool)
  | stuck_contact
  | reconnection

// An episode's outcome, openings, closings and duration.
type Verdict = (Outcome, Int, Int, Duration)

type Story { rng: random.Rng, now: Int = 0, script: Text = "", verdicts: List<Verdict> = [] }

// Writes a line after a pause of `least` to `most` milliseconds.
fn Story.write(edit self, least: Int, most: Int, line: Str) {
  @now += least + @rng.below(most - least + 1)
  @script.add("{@now} {line};")
}

// Moves the breaker after such a pause, perhaps with a bounce, and returns when it began to move.
fn Story.operate(edit self, least: Int, most: Int, is_opening: Bool) -> Int {
  (breaks, makes) = if is_opening { ("A", "B") } else { ("B", "A") }
  @write(least, most, "{breaks} OFF")
  start = @now
  @write(0, 80, "{makes} ON")
  if @rng.below(2) == 0 {
    @write(1, 9, "{makes} OFF")
    @write(1, 9, "{makes} ON")
  }

  start
}

fn Story.conclude(edit self, outcome: Outcome, openings: Int, closings: Int, start: Int) {
  @verdicts.push((outcome, openings, closings, Duration.from_ms(@now - start)))
}

// An operator gives a command after a pause, by default one that outlasts the wait to reclose.
fn Story.switch(edit self, is_opening: Bool, least: Int = 21_000, most: Int = 90_000) {
  command = if is_opening { "OPEN" } else { "CLOSE" }
  @write(least, most, "{command} ON")
  start = @operate(0, 2000, is_opening)
  outcome: Outcome = if is_opening { :planned_open } else { :planned_close }
  @conclude(outcome, Int(is_opening), Int(not is_opening), start)
  @write(1, 500, "{command} OFF")
}

// Returns when the doubt began.
fn Story.cast_doubt(edit self, doubt: Doubt, is_open: Bool) -> Int {
  contact = if @rng.below(2) == 0 { "A" } else { "B" }
  (away, back) = if (contact == "B") == is_open { ("OFF", "ON") } else { ("ON", "OFF") }
  (mark, least) = match doubt {
    :bad_line => ("BAD", 1)
    :stale_status => ("STATUS", 1)
    :sticks => ("GOOD", 1001)
  }

  @write(10, 20_000, "{contact} {away} {mark}")
  start = @now
  @write(least, if @rng.below(2) == 0 { least + 99 } else { 50_000 }, "{contact} {back}")
  start
}

fn Story.fault(edit self, attempts: Int, lasts: Bool, doubt: Doubt?) {
  operations = 2 * attempts + Int(lasts)
  doubt_after = 1 + @rng.below(operations)
  start = @operate(1, 1000, true)
  for done in 1..=operations {
    is_open = done % 2 == 1
    var wait = if is_open { 20_000 } else { 60_000 }
    if done == doubt_after and doubt is some(kind) {
      began = @cast_doubt(kind, is_open)
      if not is_open { wait -= @now - began }
    }

    if done < operations { _ = @operate(10, wait, not is_open) }
  }

  outcome: Outcome = if doubt is not none { :unknown } else if lasts { :lockout } else { :reclosed }
  @conclude(outcome, attempts + Int(lasts), attempts, start)
}

// An operator closes the breaker in place of its last attempt, or opens it just after that attempt.
fn Story.interrupted_fault(edit self, attempts: Int, while_open: Bool) {
  closings = attempts - Int(while_open)
  start = @operate(1, 1000, true)
  for done in 1..attempts + closings { _ = @operate(10, 20_000, done % 2 == 0) }
  @conclude(:interrupted, attempts, closings, start)

  if not while_open { @switch(true, 10, 58_000) }
  @switch(false, 10, 18_000)
}

fn Story.tell(edit self, incident: Incident) {
  @now += 61_000
  match incident {
    :passing_fault(attempts, doubt) => @fault(attempts, false, doubt)
    :lasting_fault(attempts, doubt) => {
      @fault(attempts, true, doubt)
      @switch(false)
    }
    :interrupted_fault(attempts, while_open) => @interrupted_fault(attempts, while_open)
    :maintenance => {
      @switch(true)
      @switch(false)
    }
    :loose_contact(is_a) => {
      (away, back) = if is_a { ("A OFF", "A ON") } else { ("B ON", "B OFF") }
      start = @now
      @write(0, 0, away)
      for change in 1..6 + 2 * @rng.below(20) {
        @write(
          1,
          if @rng.below(2) == 0 { 12 } else { 1000 },
          if change % 2 == 1 { back } else { away },
        )
      }

      @conclude(:chatter, 0, 0, start)
    }
    :stuck_contact => {
      start = @now
      @write(0, 0, "A OFF")
      @write(101, 900_000, "A ON")
      @conclude(:unknown, 0, 0, start)
    }
    :reconnection => for line in ["A ON STATUS", "B OFF STATUS", "A ON", "B OFF"] {
      @write(0, 50, line)
    }
  }
}

test "a storm's story is told back" (incidents: List<Incident>, seed: u32) {
  var story = Story { rng: random.new(seed), script: "0 A ON STATUS; 0 B OFF STATUS;" }
  for incident in incidents { story.tell(incident) }

  result = condensed(log_of(story.script), at(story.now + 60_000))
  expect result.episodes.map(e => (e.outcome, e.openings, e.closings, e.end - e.start))
    == story.verdicts
}
